// All the gene models, and the commands and queries that the engine runs on them. A restart replays
// the commands, so they depend on nothing but the state.
import bytes { Bytes }
import server/state_machine
import ./gene { Gene, Name, Outline }
import ./genome_rules
import ./layout { ExonId, Revision, Revisions }
import ./past { Entry, Past }
import ./refusal { Refusal }
import ./rules
import ./steps { Steps }

const genes_per_page = 500
const no_past = Past.new()

pub type Genome {
  genes: Map<Name, Gene> = Map(),
  names_by_chromosome: Map<Name, List<Name>> = Map(),  // oldest first, so that pages don't shift
  pasts: Map<Name, Past> = Map(),  // for the genes that have earlier revisions kept
}
  claim every chromosome, names in @names_by_chromosome {
    every name in names { @genes.get(name)?.chromosome == chromosome }
  }
  claim every name, past in @pasts { past.size() < (@genes.get(name)?.revision else 0) }

pub Genome is Bytes

pub type Command =
  | create(name: Name, outline: Outline)
  | revise(name: Name, base: Revision, steps: Steps)
  | undo(name: Name, range: Revisions)

pub Command is Bytes

pub type Query =
  | get(name: Name)
  | get_at(name: Name, revision: Revision)
  | history(name: Name, after: Revision?)
  | list(chromosome: Name, skip: Size)

// A model as it was when a command or a query ran.
pub data Model { name: Name, gene: Gene }

pub type Found =
  | model(Model)
  | history(List<Entry>)
  | revisions(List<(Name, Revision)>)
  | refused(Refusal)

pub type Request = state_machine.Call<Command, Query>
pub type Reply = state_machine.Reply<Model, Refusal, Found>

pub shared port Engine = state_machine.Machine<Genome, Command, Query, Model, Refusal, Found>

pub fn Genome.new() -> Genome {
  claim result.genes.is_empty() and result.names_by_chromosome.is_empty()

  Genome {}
}

pub spec fn Genome.gene(self, name: Name) -> Gene? { @genes.get(name) }

pub spec fn Genome.names_on(self, chromosome: Name) -> [Name] {
  if @names_by_chromosome.get(chromosome) is some(names) { names } else { [] }
}

// These are the gene's models as they were answered, from the oldest that's kept up to the latest.
pub spec fn Genome.remembers(self, name: Name, models: [Gene]) -> Bool {
  @genes.get(name) is some(latest) and @past_of(name).keeps(models, latest)
}

pub fn Genome.execute(edit self, command: Command) -> Model fails Refusal {
  claim if succeeds { genome_rules.is_outcome(old self, command, result) }
  claim if succeeds { genome_rules.saves_just_the_answer(old self, result, self) }
  claim if succeeds {
    genome_rules.extends_the_past(old self, command, result, self)
  }

  claim if succeeds { genome_rules.lists_just_a_new_gene(old self, command, self) }
  claim if fails { identical(self, old self) }
  claim if fails refusal { genome_rules.is_reason(refusal, old self, command) }
  claim every id: ExonId {
    if fails refusal and rules.mentions(refusal, id) {
      genome_rules.is_known(id, old self, command)
    }
  }

  match command {
    :create(name, outline) => @create(name, outline)
    :revise(name, base, steps) => @update(name, gene => gene.apply(base, steps))
    :undo(name, range) => {
      undo = @past_of(name).undo_of(@latest(name), range)
      @update(name, gene => gene.undo(undo))
    }
  }
}

fn Genome.create(edit self, name: Name, outline: Outline) -> Model {
  if @genes.has(name) { fail Refusal.exists }
  gene = Gene.new(outline)
  @genes[name] = gene
  @names_by_chromosome.get_or_insert(gene.chromosome, []).push(name)
  Model { name, gene }
}

// Has `change` make the gene's next revision, and adds the one that it replaces to the past.
fn Genome.update(edit self, name: Name, change: fn(edit Gene) fails Refusal) -> Model {
  edit gene = @genes.get(name) else fail Refusal.no_gene
  before = copy gene
  change(edit gene)
  @pasts.get_or_insert(name, Past.new()).record(before, gene)
  Model { name, gene }
}

pub fn Genome.look_up(self, query: Query) -> Found {
  claim never panics  // whatever history was loaded
  claim genome_rules.is_answer(result, self, query)

  @find(query) catch refusal { :refused(refusal) }
}

fn Genome.find(self, query: Query) -> Found {
  match query {
    :get(name) => :model(Model { name, gene: @latest(name) })
    :get_at(name, revision) =>
      :model(Model { name, gene: @past_of(name).gene_at(@latest(name), revision) })
    :history(name, after) => :history(@past_of(name).entries(@latest(name), after))
    :list(chromosome, skip) => {
      names = @names_by_chromosome.get(chromosome) else return :revisions([])
      page = names[min(skip, names.size)..].first_items(genes_per_page)
      :revisions(page.map(name => (name, @genes[name].revision)))
    }
  }
}

fn Genome.latest(self, name: Name) -> read Gene { @genes.get(name) else fail Refusal.no_gene }

fn Genome.past_of(self, name: Name) -> read Past { @pasts.get(name) else no_past }

// A gene that was saved with no history starts one at the revision that it has.
pub proof fn history_starts_at_the_latest(genome: Genome, name: Name) {
  require genome.pasts.is_empty()
  claim if genome.genes.get(name) is some(gene) { genome.remembers(name, [gene]) }
}
