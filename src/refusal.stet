// Why a request was refused. A refused request changes nothing.
import ./layout { ExonId, Phase, Revision }

pub type Refusal =
  | exists  // A gene already has that name.
  | no_gene
  | no_exon(ExonId)
  | future_revision(current: Revision)
  | first_revision                         // It created the gene, so it can't be undone.
  | no_history                             // That revision is from before the server kept them.
  | conflict(ExonId, edited_at: Revision)  // The exon was edited after the edit's base.
  | span_conflict(edited_at: Revision)     // So was the gene's span.
  | merged_away(ExonId)                    // An accepted edit merged it into another, or undid it.
  | merged_by_own_step(ExonId)             // It's in the model, but an earlier step merges it away.
  | intron_not_inside(ExonId)              // A split has to leave some of the exon on each side.
  | not_neighbors(ExonId, ExonId)
  | too_many_exons
  | outside(ExonId)          // The exon isn't within the gene.
  | overlap(ExonId, ExonId)  // The second exon doesn't begin after the first one ends.
  | start_not_in_exon
  | stop_not_in_exon
  | stop_before_start
  | frameshift(ExonId, from: Phase, to: Phase)  // The edit doesn't touch this exon.
  | partial_codon(ExonId, extra_bases: Phase)   // The coding region ends in this exon, mid-codon.
