// Why a request was refused. A refused request changes nothing.
import ./layout { ExonId, Layout, Phase, Revision }
import ./rules

pub type Refusal =
  | exists  // A gene already has that name.
  | no_gene
  | no_exon(ExonId)
  | future_revision(current: Revision)
  | first_revision                         // It created the gene, so it can't be undone.
  | no_history                             // That revision wasn't kept, or can't be rebuilt.
  | conflict(ExonId, edited_at: Revision)  // The exon was edited after the edit's base.
  | span_conflict(edited_at: Revision)     // So was the gene's span.
  | gone(ExonId)                           // An edit merged it away, or an undo removed it.
  | merged_by_own_step(ExonId)             // It's in the model, but an earlier step merges it away.
  | intron_not_inside(ExonId)              // A split has to leave some of the exon on each side.
  | not_neighbors(ExonId, ExonId)
  | too_many_exons
  | outside(ExonId)  // The exon isn't within the gene.
  // The second doesn't begin after the first ends. They may be parts of one.
  | overlap(ExonId, ExonId)
  | start_not_in_exon
  | stop_not_in_exon
  | stop_before_start
  | frameshift(ExonId, from: Phase, to: Phase)  // The edit doesn't touch this exon.
  | partial_codon(ExonId, extra_bases: Phase)   // The coding region ends in this exon, mid-codon.

// A rejected request gives out no ids, so an exon that it would create goes by an alias, which is
// an id that its curator knows. This renames those exons in a draft's flaw. They have the ids after
// `ids_used`, and `aliases` has one for each, in order.
pub fn Refusal.with_aliases(self, ids_used: Size, aliases: [ExonId]) -> Refusal {
  claim every draft: Layout, revision: Int {
    if rules.is_flaw(self, draft, revision) {
      rules.is_flaw(result, rules.with_aliases(draft, ids_used, aliases), revision)
    }
  } by {
    rules.ids_dont_affect_flaws(draft, revision, ids_used, aliases)
  }

  match self {
    :outside(id) => :outside(alias_or_id(id, ids_used, aliases))
    :overlap(first, second) =>
      :overlap(alias_or_id(first, ids_used, aliases), alias_or_id(second, ids_used, aliases))
    :partial_codon(id, bases) => :partial_codon(alias_or_id(id, ids_used, aliases), bases)
    :frameshift(id, from, to) => :frameshift(alias_or_id(id, ids_used, aliases), from, to)
    else => self
  }
}

fn alias_or_id(id: ExonId, ids_used: Size, aliases: [ExonId]) -> ExonId {
  aliases.get(Int(id) - ids_used - 1) else id
}
