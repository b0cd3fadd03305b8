// The rules for an undo, in the terms that claims use. Nothing here calls the code that it judges.
import ./coordinates { Span }
import ./gene { Gene }
import ./layout { Exon, ExonId, Layout }
import ./refusal { Refusal }
import ./rules { has_exon }
import ./undo { Undo }

// ## What an undo takes back
// series.stet proves that this is the work of the revisions that it names.

// The revisions left the exon like this.
pub spec fn is_taken_back(undo: Undo, exon: Exon) -> Bool {
  undo.after.layout.exons.has(exon) and not undo.before.layout.exons.has(exon)
}

// The exon was like this until the revisions touched or removed it.
pub spec fn is_restored(undo: Undo, exon: Exon) -> Bool {
  undo.before.layout.exons.has(exon) and not undo.after.layout.exons.has(exon)
}

// The revisions set the span, even if it ended up where it began.
pub spec fn restores_span(undo: Undo) -> Bool {
  not rules.has_same_span(undo.before.layout, undo.after.layout)
}

// ## What an undo asks for

// How many of the earlier model's first `count` exons the revisions removed.
pub spec fn removed_among(undo: Undo, count: Int) -> Int {
  require 0 <= count <= undo.before.layout.exons.size

  undo.before.layout.exons[..count].count(exon => not has_exon(undo.after.layout, exon.id))
}

// `exon` is the earlier model's exon at `at`, as the undo restores it. One that was removed gets
// the next new id, from the lowest position up.
pub spec fn is_restored_as(exon: Exon, latest: Gene, undo: Undo, at: Int) -> Bool {
  require 0 <= at < undo.before.layout.exons.size

  was = undo.before.layout.exons[at]
  new_id = latest.layout.ids_used + removed_among(undo, at) + 1
  is_restored(undo, was)
    and exon.span == was.span
    and exon.edited_at == latest.revision + 1
    and Int(exon.id) == if has_exon(undo.after.layout, was.id) { Int(was.id) } else { new_id }
}

// `layout` has the exons that are restored, those that stay and no others, sorted. The start, the
// stop and the span go back if the revisions moved them. This leaves the restored exons' phases
// open.
pub spec fn is_undone(layout: Layout, latest: Gene, undo: Undo) -> Bool {
  now = latest.layout
  earlier = undo.before.layout
  later = undo.after.layout
  layout.strand == now.strand
    and layout.span == (if restores_span(undo) { earlier.span } else { now.span })
    and layout.span_edited_at
      == (if restores_span(undo) { latest.revision + 1 } else { now.span_edited_at })
    and layout.start == (if earlier.start != later.start { earlier.start } else { now.start })
    and layout.stop == (if earlier.stop != later.stop { earlier.stop } else { now.stop })
    and layout.ids_used == now.ids_used + removed_among(undo, earlier.exons.size)
    and rules.has_distinct_ids(layout)
    and is_sorted(layout.exons)
    and has_undone_exons(layout.exons, latest, undo, earlier.exons.size)
}

// Only the first `count` of the earlier model's exons are considered for restoring.
pub spec fn has_undone_exons(exons: [Exon], latest: Gene, undo: Undo, count: Int) -> Bool {
  require 0 <= count <= undo.before.layout.exons.size

  (every exon in latest.layout.exons { is_taken_back(undo, exon) or exons.has(exon) })
    and (every at in 0..count {
      not is_restored(undo, undo.before.layout.exons[at])
        or any exon in exons { is_restored_as(exon, latest, undo, at) }
    })
    and every exon in exons {
      stays(exon, latest, undo) or any at in 0..count { is_restored_as(exon, latest, undo, at) }
    }
}

pub spec fn stays(exon: Exon, latest: Gene, undo: Undo) -> Bool {
  latest.layout.exons.has(exon) and not is_taken_back(undo, exon)
}

spec fn is_sorted(exons: [Exon]) -> Bool {
  every at in 1..exons.size { exons[at - 1].span.low <= exons[at].span.low }
}

// ## Whether it's accepted

// All that it takes back is still as the last of the revisions left it.
pub spec fn is_free_of_conflicts(latest: Gene, undo: Undo) -> Bool {
  not has_span_conflict(latest, undo) and every exon in undo.after.layout.exons {
    not is_taken_back(undo, exon) or latest.layout.exons.has(exon)
  }
}

spec fn has_span_conflict(latest: Gene, undo: Undo) -> Bool {
  restores_span(undo) and not rules.has_same_span(latest.layout, undo.after.layout)
}

// No exon would go back onto or past one that stays.
pub spec fn has_room(latest: Gene, undo: Undo) -> Bool {
  every exon in latest.layout.exons { is_taken_back(undo, exon) or is_clear(exon, undo) }
}

pub spec fn is_clear(exon: Exon, undo: Undo) -> Bool {
  every to in undo.before.layout.exons { not blocks(exon, undo, to) }
}

pub spec fn blocks(exon: Exon, undo: Undo, to: Exon) -> Bool {
  any from in undo.after.layout.exons { is_in_the_way(exon, undo, from, to) }
}

// `to` is restored in place of `from`, since no exon that the revisions left alone is between them,
// and `exon` is somewhere from one to the other.
pub spec fn is_in_the_way(exon: Exon, undo: Undo, from: Exon, to: Exon) -> Bool {
  is_taken_back(undo, from)
    and is_restored(undo, to)
    and reaches(exon.span, from.span, to.span)
    and every other in undo.before.layout.exons {
      is_restored(undo, other) or not reaches(other.span, from.span, to.span)
    }
}

pub spec fn reaches(span: Span, one: Span, other: Span) -> Bool {
  span.high >= min(one.low, other.low) and span.low <= max(one.high, other.high)
}

// All that's true of an undo that's accepted.
pub spec fn is_outcome(latest: Gene, undo: Undo, after: Gene) -> Bool {
  after.revision == latest.revision + 1
    and after.chromosome == latest.chromosome
    and is_free_of_conflicts(latest, undo)
    and has_room(latest, undo)
    and is_undone(after.layout, latest, undo)
}

// What the refusal says is true. An undo that has several faults may be refused for any of them.
pub spec fn is_reason(refusal: Refusal, latest: Gene, undo: Undo) -> Bool {
  match refusal {
    :conflict(_, _) | :span_conflict(_) | :gone(_) => is_conflict(refusal, latest, undo)
    else => is_obstacle(refusal, latest, undo)
      or (is_free_of_conflicts(latest, undo) and any draft: Layout {
        is_undone(draft, latest, undo)
          and rules.is_flaw(refusal, with_its_aliases(draft, latest, undo), latest.revision + 1)
      })
  }
}

// An exon that's brought back goes by the id that it had.
pub spec fn aliases(undo: Undo) -> [ExonId] {
  undo.before.layout.exons
    .filter(exon => not has_exon(undo.after.layout, exon.id))
    .map(exon => exon.id)
}

spec fn with_its_aliases(draft: Layout, latest: Gene, undo: Undo) -> Layout {
  rules.with_aliases(draft, latest.layout.ids_used, aliases(undo))
}

pub spec fn is_conflict(refusal: Refusal, latest: Gene, undo: Undo) -> Bool {
  if refusal is :span_conflict(revision) {
    return has_span_conflict(latest, undo) and revision == latest.layout.span_edited_at
  }

  any exon in undo.after.layout.exons {
    is_taken_back(undo, exon) and match refusal {
      :gone(id) => id == exon.id and not has_exon(latest.layout, id)
      :conflict(id, revision) => id == exon.id and any now in latest.layout.exons {
        now.id == id and now != exon and now.edited_at == revision
      }
      else => false
    }
  }
}

pub spec fn is_obstacle(refusal: Refusal, latest: Gene, undo: Undo) -> Bool {
  refusal is :overlap(one, other) and any exon in latest.layout.exons {
    not is_taken_back(undo, exon) and any to in undo.before.layout.exons {
      ((one, other) == (exon.id, to.id) or (one, other) == (to.id, exon.id))
        and blocks(exon, undo, to)
    }
  }
}

// So each exon that a rejection speaks of has the id and the ends that it has now, or had then.
pub proof fn exons_go_by_the_ids_they_had(draft: Layout, latest: Gene, undo: Undo) {
  require is_free_of_conflicts(latest, undo), is_undone(draft, latest, undo)
  claim every exon in with_its_aliases(draft, latest, undo).exons {
    latest.layout.exons.has(exon)
      or any was in undo.before.layout.exons { was.id == exon.id and was.span == exon.span }
  }

  prove every at, was in undo.before.layout.exons {
    every exon in draft.exons {
      if is_restored_as(exon, latest, undo, at) {
        (aliases(undo).get(Int(exon.id) - latest.layout.ids_used - 1) else exon.id) == was.id
      }
    }
  } by {
    aliases_are_in_order(undo, at)
  }
}

pub proof fn reasons_name_given_ids(refusal: Refusal, latest: Gene, undo: Undo, id: ExonId) {
  require is_reason(refusal, latest, undo), rules.mentions(refusal, id)
  claim has_exon(latest.layout, id)
    or has_exon(undo.before.layout, id)
    or has_exon(undo.after.layout, id)

  prove every draft: Layout {
    if is_free_of_conflicts(latest, undo)
        and is_undone(draft, latest, undo)
        and rules.is_flaw(refusal, with_its_aliases(draft, latest, undo), latest.revision + 1) {
      has_exon(latest.layout, id) or has_exon(undo.before.layout, id)
    }
  } by {
    exons_go_by_the_ids_they_had(draft, latest, undo)
    prove has_exon(with_its_aliases(draft, latest, undo), id)
  }
}

proof fn aliases_are_in_order(undo: Undo, at: Int) {
  require 0 <= at < undo.before.layout.exons.size

  spec was = undo.before.layout.exons[at]
  claim has_exon(undo.after.layout, was.id) or aliases(undo).get(removed_among(undo, at)) == was.id

  earlier = undo.before.layout.exons
  later = undo.after.layout
  filter_join(earlier[..at], earlier[at..], exon => not has_exon(later, exon.id))
  prove earlier[..at].filter(exon => not has_exon(later, exon.id)).size == removed_among(undo, at)
}

// ## There's always a way back

// No refusal is true of a range that ends at the latest revision, so it's accepted.
pub proof fn undoing_up_to_the_latest_breaks_no_rule(undo: Undo, refusal: Refusal) {
  require rules.is_same_gene(undo.before, undo.after)
  claim not is_reason(refusal, undo.after, undo)

  prove not is_obstacle(refusal, undo.after, undo)
  prove every draft: Layout {
    if is_undone(draft, undo.after, undo) {
      not rules.is_flaw(refusal, with_its_aliases(draft, undo.after, undo), undo.after.revision + 1)
    }
  } by {
    earlier_model_can_be_saved(undo, draft)
    rules.ids_dont_affect_flaws(
      draft,
      undo.after.revision + 1,
      undo.after.layout.ids_used,
      aliases(undo),
    )
  }
}

// And it gives the earlier model again, apart from ids and marks.
pub proof fn undoing_up_to_the_latest_goes_back(undo: Undo, layout: Layout) {
  require is_undone(layout, undo.after, undo)
  claim layout.start == undo.before.layout.start and layout.stop == undo.before.layout.stop
  claim layout.span == undo.before.layout.span
  claim rules.have_same_spans(layout.exons, undo.before.layout.exons)

  earlier = undo.before.layout.exons
  rules.exons_are_apart(undo.before.layout)
  prove every exon in layout.exons {
    any at in 0..earlier.size { is_from(exon, undo, at) }
  }

  prove every was in earlier {
    any exon in layout.exons { exon.span == was.span }
  }

  prove every one in layout.exons {
    every other in layout.exons { one.span.low != other.span.low or one.id == other.id }
  }

  same_members_sorted(
    layout.exons.map(exon => exon.span),
    earlier.map(exon => exon.span),
    (one, other) => one.low < other.low,
  )
}

spec fn is_from(exon: Exon, undo: Undo, at: Int) -> Bool {
  require 0 <= at < undo.before.layout.exons.size

  was = undo.before.layout.exons[at]
  if is_restored(undo, was) { is_restored_as(exon, undo.after, undo, at) } else { exon == was }
}

proof fn earlier_model_can_be_saved(undo: Undo, draft: Layout) {
  require rules.is_same_gene(undo.before, undo.after), is_undone(draft, undo.after, undo)
  claim rules.can_be_saved(draft, undo.after.revision + 1)

  earlier = undo.before.layout
  undoing_up_to_the_latest_goes_back(undo, draft)
  rules.exons_are_apart(earlier)
  rules.phases_dont_affect_lengths(earlier, Layout { ..earlier, exons: draft.exons })
  prove rules.is_well_shaped(draft)
  prove every at, exon in draft.exons {
    exon.edited_at == undo.after.revision + 1 or exon == earlier.exons[at]
  }
}
