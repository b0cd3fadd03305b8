// Why a request was refused. A refused request changes nothing.
import ./layout { ExonId, Layout, Phase, Revision }
import ./rules

pub type Refusal =
  | exists  // A gene already has that name.
  | no_gene
  | no_exon(ExonId)
  | future_revision(current: Revision)
  | first_revision                         // It created the gene, so it can't be undone.
  | no_history                             // That revision wasn't kept, or can't be rebuilt.
  | conflict(ExonId, edited_at: Revision)  // The exon was edited after the edit's base.
  | span_conflict(edited_at: Revision)     // So was the gene's span.
  | merged_away(ExonId)                    // An accepted edit merged it into another, or undid it.
  | merged_by_own_step(ExonId)             // It's in the model, but an earlier step merges it away.
  | intron_not_inside(ExonId)              // A split has to leave some of the exon on each side.
  | not_neighbors(ExonId, ExonId)
  | too_many_exons
  | outside(ExonId)  // The exon isn't within the gene.
  // The second doesn't begin after the first ends. They may be parts of one.
  | overlap(ExonId, ExonId)
  | start_not_in_exon
  | stop_not_in_exon
  | stop_before_start
  | frameshift(ExonId, from: Phase, to: Phase)  // The edit doesn't touch this exon.
  | partial_codon(ExonId, extra_bases: Phase)   // The coding region ends in this exon, mid-codon.

// The flaw in a draft, as its curator is told of it. The ids after `ids_used` won't be given out
// now, so their exons go by those in `origins`, in order.
pub fn Refusal.with_known_ids(self, ids_used: Size, origins: [ExonId]) -> Refusal {
  claim every draft: Layout, revision: Int {
    if rules.is_flaw(self, draft, revision) {
      rules.is_flaw(result, rules.as_known(draft, ids_used, origins), revision)
    }
  } by {
    rules.ids_dont_affect_flaws(draft, revision, ids_used, origins)
  }

  match self {
    :outside(id) => :outside(known_id(id, ids_used, origins))
    :overlap(first, second) =>
      :overlap(known_id(first, ids_used, origins), known_id(second, ids_used, origins))
    :partial_codon(id, bases) => :partial_codon(known_id(id, ids_used, origins), bases)
    :frameshift(id, from, to) => :frameshift(known_id(id, ids_used, origins), from, to)
    else => self
  }
}

fn known_id(id: ExonId, ids_used: Size, origins: [ExonId]) -> ExonId {
  origins.get(Int(id) - ids_used - 1) else id
}
