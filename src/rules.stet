// The rules for a saved model, in the terms that claims use. Nothing here calls the code that it
// judges.
import ./coordinates { Position, Span }
import ./gene { Gene, Outline }
import ./layout { Exon, ExonId, Layout }
import ./refusal { Refusal }

pub spec fn is_well_shaped(layout: Layout) -> Bool {
  layout.exons.size <= 1000 and exons_fit(layout) and coding_region_fits(layout)
}

// The exons are sorted, don't overlap and lie within the gene.
spec fn exons_fit(layout: Layout) -> Bool {
  exons = layout.exons
  (every at in 1..exons.size { exons[at - 1].span.high < exons[at].span.low })
    and every exon in exons {
      layout.span.low <= exon.span.low <= exon.span.high <= layout.span.high
    }
}

// The start and the stop are in exons, and transcription doesn't reach the stop first.
spec fn coding_region_fits(layout: Layout) -> Bool {
  is_in_exon(layout, layout.start) and is_in_exon(layout, layout.stop) and runs_downstream(layout)
}

spec fn is_in_exon(layout: Layout, position: Position) -> Bool {
  any exon in layout.exons { exon.span.low <= position <= exon.span.high }
}

spec fn runs_downstream(layout: Layout) -> Bool {
  if layout.strand is :forward { layout.start <= layout.stop } else { layout.stop <= layout.start }
}

// Each phase is the coding length before its exon modulo three, and the total is a multiple of
// three.
pub spec fn is_in_frame(layout: Layout) -> Bool {
  coding_length(layout, layout.exons) % 3 == 0 and every at in 0..layout.exons.size {
    layout.exons[at].phase == coding_length_before(layout, at) % 3
  }
}

pub spec fn coding_length_before(layout: Layout, at: Int) -> Int {
  require 0 <= at < layout.exons.size

  if layout.strand is :forward {
    coding_length(layout, layout.exons[..at])
  } else {
    coding_length(layout, layout.exons[at + 1..])
  }
}

pub spec fn coding_length(layout: Layout, exons: [Exon]) -> Int {
  exons.sum(exon => bases_between(exon.span, layout.start, layout.stop))
}

// How many of a span's bases are between two positions, both included.
pub spec fn bases_between(span: Span, one: Position, other: Position) -> Int {
  bases_up_to(span, max(one, other)) - bases_up_to(span, min(one, other) - 1)
}

spec fn bases_up_to(span: Span, limit: Int) -> Int {
  if limit < span.low { 0 } else { min(limit, span.high) - span.low + 1 }
}

// No two exons have the same id, and none has one that's still to be given out.
pub spec fn has_distinct_ids(layout: Layout) -> Bool {
  every at, exon in layout.exons {
    Int(exon.id) <= layout.ids_used and every other in 0..at { layout.exons[other].id != exon.id }
  }
}

pub spec fn has_exon(layout: Layout, id: ExonId) -> Bool {
  any exon in layout.exons { exon.id == id }
}

// Each exon of `after` has the id of one in `before`, or an id that had never been given out.
pub spec fn reuses_no_id(before: Layout, after: Layout) -> Bool {
  before.ids_used <= after.ids_used
    and every exon in after.exons { has_exon(before, exon.id) or Int(exon.id) > before.ids_used }
}

// How many of the exons have an id that comes after this many.
pub spec fn count_after(layout: Layout, ids_used: Int) -> Int {
  layout.exons.count(exon => Int(exon.id) > ids_used)
}

pub spec fn is_same_gene(one: Gene, other: Gene) -> Bool {
  one.chromosome == other.chromosome and one.layout.strand == other.layout.strand
}

// The gene's span has the same ends and the same mark.
pub spec fn has_same_span(one: Layout, other: Layout) -> Bool {
  one.span == other.span and one.span_edited_at == other.span_edited_at
}

// `after` is the next revision. Its span and each of its exons is marked with that or is as it was.
// It has given out no more ids than a gene can have exons.
pub spec fn follows(before: Gene, after: Gene) -> Bool {
  after.revision == before.revision + 1
    and is_same_gene(before, after)
    and after.layout.ids_used - before.layout.ids_used <= 1000
    and (after.layout.span_edited_at == after.revision
      or has_same_span(before.layout, after.layout))
    and every exon in after.layout.exons {
      exon.edited_at == after.revision or before.layout.exons.has(exon)
    }
}

// ## Drafts
// A draft is the layout that a request asks for. The exons that the request touches or creates are
// marked with the revision that it would make, and all of them still have their earlier phases.

pub spec fn can_be_saved(draft: Layout, revision: Int) -> Bool {
  is_well_shaped(draft) and keeps_frame(draft, revision)
}

// The coding region is whole codons, and only marked exons would change phase.
pub spec fn keeps_frame(draft: Layout, revision: Int) -> Bool {
  coding_length(draft, draft.exons) % 3 == 0
    and every at in 0..draft.exons.size { not is_shifted(draft, revision, at) }
}

spec fn is_shifted(draft: Layout, revision: Int, at: Int) -> Bool {
  require 0 <= at < draft.exons.size

  exon = draft.exons[at]
  exon.edited_at != revision and exon.phase != coding_length_before(draft, at) % 3
}

pub spec fn differs_only_in_phases(saved: Layout, draft: Layout) -> Bool {
  saved == Layout { ..draft, exons: saved.exons }
    and saved.exons.size == draft.exons.size
    and every at, exon in saved.exons { exon == Exon { ..draft.exons[at], phase: exon.phase } }
}

pub spec fn first_draft(outline: Outline) -> Layout {
  Outline { strand, span, start, stop, exons: spans, .. } = outline
  exons =
    range_list(0, spans.size).map(at => Exon { id: ExonId(at + 1), span: spans[at], edited_at: 1 })
  Layout { strand, span, start, stop, exons, ids_used: spans.size }
}

pub spec fn is_created_from(gene: Gene, outline: Outline) -> Bool {
  gene.revision == 1
    and gene.chromosome == outline.chromosome
    and differs_only_in_phases(gene.layout, first_draft(outline))
}

// ## Why a draft is refused

// The draft as a rejection speaks of it. The exons with the ids after `ids_used` are new, and go by
// their aliases.
pub spec fn with_aliases(draft: Layout, ids_used: Int, aliases: [ExonId]) -> Layout {
  exons = draft.exons.map(exon => {
    Exon { ..exon, id: aliases.get(Int(exon.id) - ids_used - 1) else exon.id }
  })

  Layout { ..draft, exons }
}

// What the refusal says is true of the draft. Its frame is only judged once its shape is right.
pub spec fn is_flaw(refusal: Refusal, draft: Layout, revision: Int) -> Bool {
  if is_well_shaped(draft) {
    is_frame_flaw(refusal, draft, revision)
  } else {
    is_shape_flaw(refusal, draft)
  }
}

pub spec fn is_shape_flaw(refusal: Refusal, draft: Layout) -> Bool {
  exons = draft.exons
  match refusal {
    :too_many_exons => exons.size > 1000
    :outside(id) => any exon in exons {
      exon.id == id and (exon.span.low < draft.span.low or exon.span.high > draft.span.high)
    }
    :overlap(id, next) => any at in 1..exons.size {
      exons[at - 1].id == id
        and exons[at].id == next
        and exons[at - 1].span.high >= exons[at].span.low
    }
    :start_not_in_exon => not is_in_exon(draft, draft.start)
    :stop_not_in_exon => not is_in_exon(draft, draft.stop)
    :stop_before_start => not runs_downstream(draft)
    else => false
  }
}

// The refusal names an exon at which the frame breaks, and it's whole in every exon upstream.
pub spec fn is_frame_flaw(refusal: Refusal, draft: Layout, revision: Int) -> Bool {
  any at in 0..draft.exons.size {
    describes_break(refusal, draft, revision, at) and every other in 0..draft.exons.size {
      is_upstream = if draft.strand is :forward { other < at } else { other > at }
      not is_upstream or not breaks_frame(draft, revision, other)
    }
  }
}

spec fn describes_break(refusal: Refusal, draft: Layout, revision: Int, at: Int) -> Bool {
  require 0 <= at < draft.exons.size

  exon = draft.exons[at]
  if is_shifted(draft, revision, at) {
    refusal is :frameshift(id, from, to)
      and id == exon.id
      and from == exon.phase
      and to == coding_length_before(draft, at) % 3
  } else {
    refusal is :partial_codon(id, extra_bases)
      and id == exon.id
      and ends_mid_codon(draft, exon)
      and extra_bases == coding_length(draft, draft.exons) % 3
  }
}

pub spec fn breaks_frame(draft: Layout, revision: Int, at: Int) -> Bool {
  require 0 <= at < draft.exons.size

  is_shifted(draft, revision, at) or ends_mid_codon(draft, draft.exons[at])
}

spec fn ends_mid_codon(draft: Layout, exon: Exon) -> Bool {
  exon.span.low <= draft.stop <= exon.span.high and coding_length(draft, draft.exons) % 3 != 0
}

// Whether the refusal has this id in it.
pub spec fn mentions(refusal: Refusal, id: ExonId) -> Bool {
  match refusal {
    :no_exon(exon) | :gone(exon) | :merged_by_own_step(exon) => id == exon
    :intron_not_inside(exon) | :outside(exon) | :conflict(exon, _) => id == exon
    :frameshift(exon, _, _) | :partial_codon(exon, _) => id == exon
    :not_neighbors(first, second) | :overlap(first, second) => id == first or id == second
    :exists | :no_gene | :future_revision(_) | :first_revision | :no_history => false
    :span_conflict(_) | :too_many_exons => false
    :start_not_in_exon | :stop_not_in_exon | :stop_before_start => false
  }
}

// ## Lemmas

pub proof fn exons_are_apart(layout: Layout) {
  require is_well_shaped(layout), has_distinct_ids(layout)
  claim every at, exon in layout.exons {
    every lower in 0..at { layout.exons[lower].span.high < exon.span.low }
  }

  claim every one in layout.exons {
    every other in layout.exons {
      one == other
        or (one.id != other.id
          and (one.span.high < other.span.low or other.span.high < one.span.low))
    }
  }
}

pub proof fn phases_dont_affect_lengths(one: Layout, other: Layout) {
  require other == Layout { ..one, exons: other.exons } and have_same_spans(one.exons, other.exons)
  claim coding_length(one, one.exons) == coding_length(other, other.exons)
  claim every at in 0..one.exons.size {
    coding_length_before(one, at) == coding_length_before(other, at)
  }
}

pub proof fn ids_dont_affect_flaws(draft: Layout, revision: Int, ids_used: Int, aliases: [ExonId]) {
  spec aliased = with_aliases(draft, ids_used, aliases)
  claim is_well_shaped(aliased) == is_well_shaped(draft)
  claim coding_length(aliased, aliased.exons) == coding_length(draft, draft.exons)
  claim every at in 0..draft.exons.size {
    coding_length_before(aliased, at) == coding_length_before(draft, at)
      and breaks_frame(aliased, revision, at) == breaks_frame(draft, revision, at)
  }
}

pub spec fn have_same_spans(these: [Exon], those: [Exon]) -> Bool {
  these.size == those.size and every at in 0..these.size { these[at].span == those[at].span }
}
