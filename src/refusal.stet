// Why a request was refused. A refused request changes nothing.
import ./layout { ExonId, Phase }

pub type Refusal =
  | exists  // A gene already has that name.
  | too_many_exons
  | outside(ExonId)          // The exon isn't within the gene.
  | overlap(ExonId, ExonId)  // The second exon doesn't begin after the first one ends.
  | start_not_in_exon
  | stop_not_in_exon
  | stop_before_start
  | partial_codon(ExonId, extra_bases: Phase)  // The coding region ends in this exon, mid-codon.
