// All the gene models, and the commands and queries that the engine runs on them. A restart replays
// the commands, so they depend on nothing but the state.
import bytes { Bytes }
import server/state_machine
import ./edit_rules
import ./gene { Gene, Name, Outline }
import ./layout { ExonId, Revision, Revisions }
import ./past { Entry, Past }
import ./past_rules
import ./refusal { Refusal }
import ./rules
import ./steps { Steps }
import ./undo_rules

const max_listed = 500
const no_past = Past.new()

pub type Genome {
  genes: Map<Name, Gene> = Map(),
  names_by_chromosome: Map<Name, List<Name>> = Map(),  // oldest first, so that pages don't shift
  pasts: Map<Name, Past> = Map(),  // for the genes that have earlier revisions kept
}
  claim every chromosome, names in @names_by_chromosome {
    every name in names { @genes.get(name)?.chromosome == chromosome }
  }
  claim every name, past in @pasts { past.size() < (@genes.get(name)?.revision else 0) }

pub Genome is Bytes

pub type Command =
  | create(name: Name, outline: Outline)
  | revise(name: Name, base: Revision, steps: Steps)
  | undo(name: Name, range: Revisions)

pub Command is Bytes

pub type Query =
  | get(name: Name)
  | get_at(name: Name, revision: Revision)
  | history(name: Name, after: Revision?)
  | list(chromosome: Name, skip: Size)

// A model as it was when a command or a query ran.
pub data Model { name: Name, gene: Gene }

pub type Found =
  | model(Model)
  | history(List<Entry>)
  | revisions(List<(Name, Revision)>)
  | refused(Refusal)

pub type Request = state_machine.Call<Command, Query>
pub type Reply = state_machine.Reply<Model, Refusal, Found>

pub shared port Engine = state_machine.Machine<Genome, Command, Query, Model, Refusal, Found>

pub fn Genome.new() -> Genome {
  claim result.genes.is_empty() and result.names_by_chromosome.is_empty()

  Genome {}
}

spec fn Genome.names_on(self, chromosome: Name) -> [Name] {
  if @names_by_chromosome.get(chromosome) is some(names) { names } else { [] }
}

// These are the gene's models as they were answered, from the oldest that's kept up to the latest.
spec fn Genome.remembers(self, name: Name, models: [Gene]) -> Bool {
  @genes.get(name) is some(latest) and @past_of(name).keeps(models, latest)
}

pub fn Genome.execute(edit self, command: Command) -> Model fails Refusal {
  claim if fails { identical(self, old self) }

  // The answer is the model as it's saved, one revision on, and no other gene changes.
  claim if succeeds { @genes.get(result.name) == result.gene }
  claim if succeeds {
    result.gene.revision == ((old @genes).get(result.name)?.revision else 0) + 1
  }

  claim if succeeds {
    every other: Name {
      other == result.name or @genes.get(other) == (old @genes).get(other)
    }
  }

  // A CREATE saves the model that it describes, exactly if that's valid and its name is free.
  claim if command is :create(name, _) and (old @genes).has(name) { fails :exists }
  claim if command is :create(name, outline) and not (old @genes).has(name) {
    draft = rules.first_draft(outline)
    succeeds == rules.can_be_saved(draft, revision: 1)
      and (if succeeds {
        result.name == name and rules.is_created_from(result.gene, outline)
      })
      and (if fails refusal { rules.is_flaw(refusal, draft, revision: 1) })
  }

  // An EDIT goes to the gene that it names, and keeps every rule with its own base and steps.
  claim if command is :revise(name, _, _) and not (old @genes).has(name) { fails :no_gene }
  claim if command is :revise(name, base, steps) and (old @genes).get(name) is some(was) {
    succeeds == edit_rules.is_fair(was, base, steps)
      and (if succeeds {
        result.name == name
          and edit_rules.follows_steps(was, steps, result.gene)
          and edit_rules.does_no_harm(was, base, steps, result.gene)
      })
      and (if fails refusal { edit_rules.is_reason(refusal, was, base, steps) })
  }

  // An UNDO is judged by the models on each side of the revisions that it names.
  claim if command is :undo(name, _) and not (old @genes).has(name) { fails :no_gene }
  claim every models: List<Gene> {
    if command is :undo(name, range) and (old self).remembers(name, models) {
      if past_rules.can_be_undone(models, range) {
        was = models[models.size - 1]
        undo = past_rules.undo_of(models, range)
        (if succeeds {
          result.name == name and undo_rules.is_outcome(was, undo, result.gene)
        }) and (if fails refusal { undo_rules.is_reason(refusal, was, undo) })
      } else {
        fails refusal and past_rules.is_range_flaw(refusal, models, range)
      }
    }
  }

  // A rejection names only ids that the gene has given out, or that the request named.
  claim every id: ExonId {
    if fails refusal and rules.mentions(refusal, id) {
      match command {
        :create(_, outline) => Int(id) <= outline.exons.size
        :revise(name, _, steps) => Int(id) <= ((old @genes).get(name)?.layout.ids_used else 0)
          or any step in steps { edit_rules.names(step, id) }
        :undo(name, _) => every models: List<Gene> {
          if (old self).remembers(name, models) {
            any model in models { Int(id) <= model.layout.ids_used }
          }
        }
      }
    }
  }

  // The past never changes. An answer is added to its gene's models, and that's all.
  claim if succeeds and command is :create(name, _) { @remembers(name, [result.gene]) }
  claim every name: Name, models: List<Gene> {
    if (old self).remembers(name, models) {
      if succeeds and result.name == name {
        @remembers(name, models + [result.gene])
      } else {
        @remembers(name, models)
      }
    }
  }

  // A new gene goes at the end of its chromosome's listing, and nothing else changes a listing.
  claim every chromosome: Name {
    was = (old self).names_on(chromosome)
    if succeeds and command is :create(name, outline) and outline.chromosome == chromosome {
      @names_on(chromosome) == was + [name]
    } else {
      @names_on(chromosome) == was
    }
  }

  match command {
    :create(name, outline) => @create(name, outline)
    :revise(name, base, steps) => @update(name, gene => gene.apply(base, steps))
    :undo(name, range) => {
      undo = @past_of(name).undo_of(@latest(name), range)
      @update(name, gene => gene.undo(undo))
    }
  }
}

fn Genome.create(edit self, name: Name, outline: Outline) -> Model {
  if @genes.has(name) { fail Refusal.exists }
  gene = Gene.new(outline)
  @genes[name] = gene
  @names_by_chromosome.get_or_insert(gene.chromosome, []).push(name)
  Model { name, gene }
}

// Has `change` make the gene's next revision, and adds the one that it replaces to the past.
fn Genome.update(edit self, name: Name, change: fn(edit Gene) fails Refusal) -> Model {
  edit gene = @genes.get(name) else fail Refusal.no_gene
  before = copy gene
  change(edit gene)
  @pasts.get_or_insert(name, Past.new()).record(before, gene)
  Model { name, gene }
}

pub fn Genome.look_up(self, query: Query) -> Found {
  claim never panics  // whatever history was loaded

  claim if query is :get(name) {
    if @genes.get(name) is some(gene) {
      result == :model(Model { name, gene })
    } else {
      result is :refused(:no_gene)
    }
  }

  claim if query is :get_at(name, _) | :history(name, _) and not @genes.has(name) {
    result is :refused(:no_gene)
  }

  claim every models: List<Gene> {
    if query is :get_at(name, revision) and @remembers(name, models) {
      if past_rules.is_kept(models, revision) {
        result == :model(Model { name, gene: past_rules.model_at(models, revision) })
      } else {
        result is :refused(refusal) and past_rules.is_reason(refusal, models, revision)
      }
    }
  }

  claim every models: List<Gene> {
    if query is :history(name, after) and @remembers(name, models) {
      from = after else models[0].revision
      if past_rules.is_kept(models, from) {
        result is :history(page) and past_rules.is_page(page, models, from)
      } else {
        result is :refused(refusal) and past_rules.is_reason(refusal, models, from)
      }
    }
  }

  claim if query is :list(chromosome, skip) {
    names = @names_on(chromosome)
    result is :revisions(page)
      and page.size == min(max(names.size - skip, 0), 500)
      and every at, row in page {
        row.0 == names[skip + at] and @genes.get(row.0)?.revision == row.1
      }
  }

  @find(query) catch refusal { :refused(refusal) }
}

fn Genome.find(self, query: Query) -> Found {
  match query {
    :get(name) => :model(Model { name, gene: @latest(name) })
    :get_at(name, revision) =>
      :model(Model { name, gene: @past_of(name).gene_at(@latest(name), revision) })
    :history(name, after) => :history(@past_of(name).entries(@latest(name), after))
    :list(chromosome, skip) => {
      names = @names_by_chromosome.get(chromosome) else return :revisions([])
      page = names[min(skip, names.size)..].first_items(max_listed)
      :revisions(page.map(name => (name, @genes[name].revision)))
    }
  }
}

fn Genome.latest(self, name: Name) -> read Gene { @genes.get(name) else fail Refusal.no_gene }

fn Genome.past_of(self, name: Name) -> read Past { @pasts.get(name) else no_past }

// A gene that was saved with no history starts one at the revision that it has.
pub proof fn history_starts_at_the_latest(genome: Genome, name: Name) {
  require genome.pasts.is_empty()
  claim if genome.genes.get(name) is some(gene) { genome.remembers(name, [gene]) }
}
