// A gene's exons and coding region, and the checks that they have to pass before they're saved.
import ./coordinates { Position, Span, Strand }
import ./refusal { Refusal }

pub const max_exons = 1000  // Titin has the most of any human gene, at 363.

// An exon keeps its id while it's edited, and a gene never gives the same id to another.
pub type ExonId = distinct Int where Int(it) >= 1

pub type Phase = Int where 0 <= it <= 2

pub data Exon { id: ExonId, span: Span, phase: Phase = 0 }

// This may be a draft that breaks any rule. The one in a Gene has passed the checks.
pub data Layout {
  strand: Strand,
  span: Span,
  start: Position,  // the first base of the start codon
  stop: Position,   // the last base of the stop codon
  exons: List<Exon>,
}

// Refuses exons or a coding region that no gene could have.
pub fn Layout.check_shape(self) {
  if @exons.size > max_exons { fail Refusal.too_many_exons }

  for at, exon in @exons {
    if exon.span.low < @span.low or exon.span.high > @span.high { fail Refusal.outside(exon.id) }
    if at > 0 and exon.span.low <= @exons[at - 1].span.high {
      fail Refusal.overlap(@exons[at - 1].id, exon.id)
    }
  }

  if not @exons.any(exon => exon.span.has(@start)) { fail Refusal.start_not_in_exon }
  if not @exons.any(exon => exon.span.has(@stop)) { fail Refusal.stop_not_in_exon }

  is_reversed = match @strand {
    :forward => @start > @stop
    :backward => @start < @stop
  }

  if is_reversed { fail Refusal.stop_before_start }
}

fn Layout.coding_bases(self, exon: Exon) -> Int { exon.span.overlap(Span.between(@start, @stop)) }

// Gives each exon its phase, or fails with the exon at which the frame breaks.
pub fn Layout.set_phases(edit self) {
  total = @exons.sum(exon => @coding_bases(exon))
  if total % 3 != 0 {
    last = @exons.first_where(exon => exon.span.has(@stop)) else panic("the shape was checked")
    fail Refusal.partial_codon(last.id, total % 3)
  }

  var below = 0
  for at in 0..@exons.size {
    own = @coding_bases(@exons[at])
    before = if @strand is :forward { below } else { total - below - own }
    @exons[at].phase = before % 3
    below += own
  }
}
