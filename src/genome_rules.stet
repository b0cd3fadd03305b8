// The rules for a whole request, in the terms that claims use. They say which gene it goes to, and
// leave the rest to the other rules. Nothing here calls the code that it judges.
import ./edit_rules
import ./gene { Gene, Name }
import ./genome { Command, Found, Genome, Model, Query }
import ./layout { ExonId, Revision }
import ./past_rules
import ./refusal { Refusal }
import ./rules
import ./undo_rules

// ## A command that's accepted

// The command broke no rule, and the answer is what it asked for.
pub spec fn is_outcome(genome: Genome, command: Command, answer: Model) -> Bool {
  match command {
    :create(name, outline) => genome.gene(name) is none
      and rules.can_be_saved(rules.first_draft(outline), revision: 1)
      and answer.name == name
      and rules.is_created_from(answer.gene, outline)
    :revise(name, base, steps) => genome.gene(name) is some(was)
      and edit_rules.is_fair(was, base, steps)
      and answer.name == name
      and edit_rules.follows_steps(was, steps, answer.gene)
      and edit_rules.does_no_harm(was, base, steps, answer.gene)
    // An UNDO is judged by the models on each side of the revisions that it names.
    :undo(name, range) => genome.gene(name) is not none and every models: List<Gene> {
      if genome.remembers(name, models) {
        was = models[models.size - 1]
        past_rules.can_be_undone(models, range)
          and answer.name == name
          and undo_rules.is_outcome(was, past_rules.undo_of(models, range), answer.gene)
      }
    }
  }
}

// The answer is the model as it's saved, one revision on, and no other gene changes.
pub spec fn saves_just_the_answer(before: Genome, answer: Model, after: Genome) -> Bool {
  after.gene(answer.name) == answer.gene
    and answer.gene.revision == (before.gene(answer.name)?.revision else 0) + 1
    and every other: Name {
      other == answer.name or after.gene(other) == before.gene(other)
    }
}

// The past never changes. The answer is added to its gene's models, and that's all.
pub spec fn extends_the_past(
  before: Genome,
  command: Command,
  answer: Model,
  after: Genome,
) -> Bool {
  (if command is :create(name, _) { after.remembers(name, [answer.gene]) })
    and every name: Name, models: List<Gene> {
      if before.remembers(name, models) {
        if answer.name == name {
          after.remembers(name, models + [answer.gene])
        } else {
          after.remembers(name, models)
        }
      }
    }
}

// A new gene goes at the end of its chromosome's listing, and nothing else changes a listing.
pub spec fn lists_just_a_new_gene(before: Genome, command: Command, after: Genome) -> Bool {
  every chromosome: Name {
    if command is :create(name, outline) and outline.chromosome == chromosome {
      after.names_on(chromosome) == before.names_on(chromosome) + [name]
    } else {
      after.names_on(chromosome) == before.names_on(chromosome)
    }
  }
}

// ## A command that's refused

// The command broke a rule, and what the refusal says is true.
pub spec fn is_reason(refusal: Refusal, genome: Genome, command: Command) -> Bool {
  match command {
    :create(name, _) if genome.gene(name) is not none => refusal is :exists
    :create(_, outline) => {
      draft = rules.first_draft(outline)
      not rules.can_be_saved(draft, revision: 1) and rules.is_flaw(refusal, draft, revision: 1)
    }
    :revise(name, base, steps) => {
      was = genome.gene(name) else return refusal is :no_gene
      not edit_rules.is_fair(was, base, steps) and edit_rules.is_reason(refusal, was, base, steps)
    }
    :undo(name, _) if genome.gene(name) is none => refusal is :no_gene
    :undo(name, range) => every models: List<Gene> {
      if genome.remembers(name, models) {
        if past_rules.can_be_undone(models, range) {
          undo_rules.is_reason(refusal, models[models.size - 1], past_rules.undo_of(models, range))
        } else {
          past_rules.is_range_flaw(refusal, models, range)
        }
      }
    }
  }
}

// The gene has given out this id, or the command names it.
pub spec fn is_known(id: ExonId, genome: Genome, command: Command) -> Bool {
  match command {
    :create(_, outline) => Int(id) <= outline.exons.size
    :revise(name, _, steps) => Int(id) <= (genome.gene(name)?.layout.ids_used else 0)
      or any step in steps { edit_rules.names(step, id) }
    :undo(name, _) => every models: List<Gene> {
      if genome.remembers(name, models) {
        any model in models { Int(id) <= model.layout.ids_used }
      }
    }
  }
}

// ## A query

pub spec fn is_answer(found: Found, genome: Genome, query: Query) -> Bool {
  match query {
    :get(name) => {
      gene = genome.gene(name) else return found is :refused(:no_gene)
      found == :model(Model { name, gene })
    }
    :get_at(name, _) | :history(name, _) if genome.gene(name) is none => found is :refused(:no_gene)
    :get_at(name, revision) => every models: List<Gene> {
      if genome.remembers(name, models) { is_model_at(found, name, models, revision) }
    }
    :history(name, after) => every models: List<Gene> {
      if genome.remembers(name, models) {
        is_history_after(found, models, after else models[0].revision)
      }
    }
    :list(chromosome, skip) => is_listing(found, genome, chromosome, skip)
  }
}

spec fn is_model_at(found: Found, name: Name, models: [Gene], revision: Revision) -> Bool {
  if past_rules.has_revision(models, revision) {
    found == :model(Model { name, gene: past_rules.model_at(models, revision) })
  } else {
    found is :refused(refusal) and past_rules.is_reason(refusal, models, revision)
  }
}

spec fn is_history_after(found: Found, models: [Gene], revision: Revision) -> Bool {
  if past_rules.has_revision(models, revision) {
    found is :history(page) and past_rules.is_page(page, models, revision)
  } else {
    found is :refused(refusal) and past_rules.is_reason(refusal, models, revision)
  }
}

spec fn is_listing(found: Found, genome: Genome, chromosome: Name, skip: Size) -> Bool {
  names = genome.names_on(chromosome)
  found is :revisions(page)
    and page.size == min(max(names.size - skip, 0), 500)
    and every at, row in page {
      row.0 == names[skip + at] and genome.gene(row.0)?.revision == row.1
    }
}
