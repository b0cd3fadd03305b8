// The rules for a saved model, in the terms that claims use. Nothing here calls the code that it
// judges.
import ./coordinates { Position, Span }
import ./layout { Exon, Layout }

// The exons are sorted, don't overlap and lie within the gene.
pub spec fn exons_fit(layout: Layout) -> Bool {
  exons = layout.exons
  (every at in 1..exons.size { exons[at - 1].span.high < exons[at].span.low })
    and every exon in exons {
      layout.span.low <= exon.span.low <= exon.span.high <= layout.span.high
    }
}

// The start and the stop are in exons, and transcription doesn't reach the stop first.
pub spec fn coding_region_fits(layout: Layout) -> Bool {
  is_in_exon(layout, layout.start) and is_in_exon(layout, layout.stop) and runs_downstream(layout)
}

pub spec fn is_in_exon(layout: Layout, position: Position) -> Bool {
  any exon in layout.exons { exon.span.low <= position <= exon.span.high }
}

spec fn runs_downstream(layout: Layout) -> Bool {
  if layout.strand is :forward { layout.start <= layout.stop } else { layout.stop <= layout.start }
}

// Each phase is the coding length before its exon modulo three, and the total is a multiple of
// three.
pub spec fn is_in_frame(layout: Layout) -> Bool {
  coding_length(layout, layout.exons) % 3 == 0 and every at in 0..layout.exons.size {
    layout.exons[at].phase == coding_length_before(layout, at) % 3
  }
}

pub spec fn coding_length_before(layout: Layout, at: Int) -> Int {
  require 0 <= at < layout.exons.size

  if layout.strand is :forward {
    coding_length(layout, layout.exons[..at])
  } else {
    coding_length(layout, layout.exons[at + 1..])
  }
}

pub spec fn coding_length(layout: Layout, exons: [Exon]) -> Int {
  exons.sum(exon => bases_between(exon.span, layout.start, layout.stop))
}

// How many of a span's bases are between two positions, both included.
pub spec fn bases_between(span: Span, one: Position, other: Position) -> Int {
  bases_up_to(span, max(one, other)) - bases_up_to(span, min(one, other) - 1)
}

spec fn bases_up_to(span: Span, limit: Int) -> Int {
  if limit < span.low { 0 } else { min(limit, span.high) - span.low + 1 }
}

// ## Lemmas

pub proof fn phases_dont_affect_lengths(one: Layout, other: Layout) {
  require other == Layout { ..one, exons: other.exons } and have_same_spans(one.exons, other.exons)
  claim coding_length(one, one.exons) == coding_length(other, other.exons)
  claim every at in 0..one.exons.size {
    coding_length_before(one, at) == coding_length_before(other, at)
  }
}

spec fn have_same_spans(these: [Exon], those: [Exon]) -> Bool {
  these.size == those.size and every at in 0..these.size { these[at].span == those[at].span }
}
