// A gene's exons and coding region, and the checks that they have to pass before they're saved.
import ./coordinates { Position, Span, Strand }
import ./refusal { Refusal }

pub const max_exons = 1000  // Titin has the most of any human gene, at 363.

// An exon keeps its id while it's edited, and a gene never gives the same id to another.
pub type ExonId = distinct Int where Int(it) >= 1

pub type Phase = Int where 0 <= it <= 2

pub type Revision = Int where it >= 1

pub data Exon {
  id: ExonId,
  span: Span,
  phase: Phase = 0,
  edited_at: Revision,  // the latest revision that touched it
}

// This may be a draft that breaks any rule. The one in a Gene has passed the checks.
pub data Layout {
  strand: Strand,
  span: Span,
  start: Position,  // the first base of the start codon
  stop: Position,   // the last base of the stop codon
  exons: List<Exon>,
  ids_used: Size,
}

// Refuses exons or a coding region that no gene could have.
pub fn Layout.check_shape(self) {
  if @exons.size > max_exons { fail Refusal.too_many_exons }

  for at, exon in @exons {
    if exon.span.low < @span.low or exon.span.high > @span.high { fail Refusal.outside(exon.id) }
    if at > 0 and exon.span.low <= @exons[at - 1].span.high {
      fail Refusal.overlap(@exons[at - 1].id, exon.id)
    }
  }

  if not @exons.any(exon => exon.span.has(@start)) { fail Refusal.start_not_in_exon }
  if not @exons.any(exon => exon.span.has(@stop)) { fail Refusal.stop_not_in_exon }

  is_reversed = match @strand {
    :forward => @start > @stop
    :backward => @start < @stop
  }

  if is_reversed { fail Refusal.stop_before_start }
}

fn Layout.coding_bases(self, exon: Exon) -> Int { exon.span.overlap(Span.between(@start, @stop)) }

// Gives new phases to the exons that `revision` touches. The others have to keep theirs. Fails with
// the first exon, in the direction of transcription, at which the frame breaks.
pub fn Layout.set_phases(edit self, revision: Revision) {
  extra_bases = @exons.sum(exon => @coding_bases(exon)) % 3
  var bases_before = 0
  for done in 0..@exons.size {
    at = if @strand is :forward { done } else { @exons.size - 1 - done }
    exon = @exons[at]
    phase = bases_before % 3
    if exon.edited_at != revision and exon.phase != phase {
      fail Refusal.frameshift(exon.id, exon.phase, phase)
    }

    if extra_bases != 0 and exon.span.has(@stop) {
      fail Refusal.partial_codon(exon.id, extra_bases)
    }

    @exons[at].phase = phase
    bases_before += @coding_bases(exon)
  }
}
