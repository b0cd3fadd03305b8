// The rules for an edit, in the terms that claims use. Nothing here calls the code that it judges.
import ./coordinates { Position, Span }
import ./gene { Gene }
import ./layout { Exon, ExonId, Layout, Revision }
import ./refusal { Refusal }
import ./rules
import ./steps { Step }

// ## What an edit touches

pub spec fn names(step: Step, exon: ExonId) -> Bool {
  match step {
    :move(id, _) | :split(id, _) => exon == id
    :merge(id, next) => exon == id or exon == next
    :start(_) | :stop(_) | :span(_) => false
  }
}

// `before` is the layout that the whole edit is applied to.
pub spec fn touches(step: Step, exon: Exon, before: Layout) -> Bool {
  match step {
    :start(position) => rules.bases_between(exon.span, before.start, position) > 0
    :stop(position) => rules.bases_between(exon.span, before.stop, position) > 0
    :move(_, _) | :split(_, _) | :merge(_, _) => names(step, exon.id)
    :span(_) => false
  }
}

pub spec fn is_touched(exon: Exon, steps: [Step], before: Layout) -> Bool {
  any step in steps { touches(step, exon, before) }
}

pub spec fn sets_span(steps: [Step]) -> Bool {
  any step in steps { step is :span(_) }
}

// ## What an edit asks for

// The draft after one step. It fails if the step makes no sense there.
pub spec fn after_step(draft: Layout, step: Step) -> Layout fails Refusal {
  exons = draft.exons
  match step {
    :move(id, span) => {
      at = place_of(draft, id)
      Layout { ..draft, exons: exons.with_item_at(at, Exon { ..exons[at], span }) }
    }
    :split(id, intron) => {
      at = place_of(draft, id)
      whole = exons[at]
      if not (whole.span.low < intron.low and intron.high < whole.span.high) {
        fail :intron_not_inside(id)
      }

      // No run gets this far. These are the limits of a Size and of a List.
      if draft.ids_used >= 1 << 56 or exons.size >= 1 << 48 { fail :too_many_exons }

      ids_used = draft.ids_used + 1
      lower = Exon { ..whole, span: Span { ..whole.span, high: intron.low - 1 } }
      higher = Exon {
        ..whole,
        id: ExonId(ids_used),
        span: Span { ..whole.span, low: intron.high + 1 },
      }

      Layout { ..draft, ids_used, exons: exons[..at] + [lower, higher] + exons[at + 1..] }
    }
    :merge(id, next) => {
      at = place_of(draft, id)
      if place_of(draft, next) != at + 1 { fail :not_neighbors(id, next) }
      if exons[at].span.high >= exons[at + 1].span.low { fail :overlap(id, next) }

      joined = Exon { ..exons[at], span: Span { ..exons[at].span, high: exons[at + 1].span.high } }
      Layout { ..draft, exons: exons[..at] + [joined] + exons[at + 2..] }
    }
    :start(start) => Layout { ..draft, start }
    :stop(stop) => Layout { ..draft, stop }
    :span(span) => Layout { ..draft, span }
  }
}

spec fn place_of(draft: Layout, id: ExonId) -> Int fails Refusal {
  draft.exons.find_where(exon => exon.id == id) else fail :merged_by_own_step(id)
}

pub spec fn after_steps(draft: Layout, steps: [Step]) -> Layout fails Refusal {
  last = steps.last() else return draft
  after_step(after_steps(draft, steps[..steps.size - 1]), last)
}

// The gene's layout, with what the edit touches marked with the next revision.
pub spec fn marked(gene: Gene, steps: [Step]) -> Layout {
  revision = Revision.of(gene.revision + 1) else gene.revision  // No run overflows it.
  exons = gene.layout.exons.map(exon => {
    if is_touched(exon, steps, gene.layout) { Exon { ..exon, edited_at: revision } } else { exon }
  })

  span_edited_at = if sets_span(steps) { revision } else { gene.layout.span_edited_at }
  Layout { ..gene.layout, exons, span_edited_at }
}

// ## Whether it's accepted

// Every edit that meets this has to be accepted, however old its base is.
pub spec fn is_fair(gene: Gene, base: Revision, steps: [Step]) -> Bool {
  base <= gene.revision
    and names_only_present_exons(gene.layout, steps)
    and is_free_of_conflicts(gene.layout, base, steps)
    and after_steps(marked(gene, steps), steps) returns draft
    and rules.can_be_saved(draft, gene.revision + 1)
}

pub spec fn is_free_of_conflicts(layout: Layout, base: Revision, steps: [Step]) -> Bool {
  (layout.span_edited_at <= base or not sets_span(steps)) and every exon in layout.exons {
    exon.edited_at <= base or not is_touched(exon, steps, layout)
  }
}

// `after` is what the steps say, and nothing else has changed but phases and the revision.
pub spec fn follows_steps(before: Gene, steps: [Step], after: Gene) -> Bool {
  after_steps(marked(before, steps), steps) returns draft
    and rules.differs_only_in_phases(after.layout, draft)
}

// ## What an accepted edit never does
// These don't use `after_step` or `is_fair`, so they'd catch a mistake that the code shares with
// those.

pub spec fn does_no_harm(before: Gene, base: Revision, steps: [Step], after: Gene) -> Bool {
  base <= before.revision
    and after.revision == before.revision + 1
    and rules.is_same_gene(before, after)
    and has_last_span(before.layout, steps, after.layout)
    and rules.reuses_no_id(before.layout, after.layout)
    and names_only_present_exons(before.layout, steps)
    and is_free_of_conflicts(before.layout, base, steps)
    and spares_untouched_exons(before.layout, steps, after.layout)
    and spares_start_and_stop(before.layout, steps, after.layout)
    and spares_unseen_work(before.layout, base, after.layout)
    and marks_its_exons(before.layout, steps, after.layout, after.revision)
    and marks_the_span(before.layout, steps, after.layout, after.revision)
    and bears_mark(after.layout, after.revision)
}

// The last `span` step counts, and no other step can make room for an exon by widening the gene.
pub spec fn has_last_span(before: Layout, steps: [Step], after: Layout) -> Bool {
  if sets_span(steps) {
    any at in 0..steps.size {
      steps[at] == :span(after.span)
        and every later in at + 1..steps.size { steps[later] is not :span(_) }
    }
  } else {
    after.span == before.span
  }
}

// An exon that was merged away has no mark left to conflict with, so naming one has to be refused.
pub spec fn names_only_present_exons(layout: Layout, steps: [Step]) -> Bool {
  every step in steps {
    match step {
      :move(id, _) | :split(id, _) => rules.has_exon(layout, id)
      :merge(id, next) => rules.has_exon(layout, id) and rules.has_exon(layout, next)
      :start(_) | :stop(_) | :span(_) => true
    }
  }
}

pub spec fn spares_untouched_exons(before: Layout, steps: [Step], after: Layout) -> Bool {
  every exon in before.exons {
    is_touched(exon, steps, before) or is_unchanged(exon, before, after)
  }
}

// Only a step can have moved the start or the stop, and it touches the exons on the way.
pub spec fn spares_start_and_stop(before: Layout, steps: [Step], after: Layout) -> Bool {
  (after.start == before.start or steps.has(:start(after.start)))
    and (after.stop == before.stop or steps.has(:stop(after.stop)))
}

// Whatever counts as touching, nobody undoes work that they haven't seen.
spec fn spares_unseen_work(before: Layout, base: Revision, after: Layout) -> Bool {
  (before.span_edited_at <= base or rules.has_same_span(before, after))
    and every exon in before.exons { exon.edited_at <= base or is_unchanged(exon, before, after) }
}

// Whatever it touches or creates is marked, so that it counts against later stale edits.
pub spec fn marks_its_exons(before: Layout, steps: [Step], after: Layout, revision: Int) -> Bool {
  every exon in after.exons {
    exon.edited_at == revision or (before.exons.has(exon) and not is_touched(exon, steps, before))
  }
}

pub spec fn marks_the_span(before: Layout, steps: [Step], after: Layout, revision: Int) -> Bool {
  after.span_edited_at == if sets_span(steps) { revision } else { before.span_edited_at }
}

// The edit leaves something for an undo of it to conflict on.
pub spec fn bears_mark(layout: Layout, revision: Int) -> Bool {
  layout.span_edited_at == revision or any exon in layout.exons { exon.edited_at == revision }
}

// The exon is still there, with the same id, ends, phase and mark, and as many coding bases.
pub spec fn is_unchanged(exon: Exon, before: Layout, after: Layout) -> Bool {
  after.exons.has(exon)
    and rules.bases_between(exon.span, after.start, after.stop)
      == rules.bases_between(exon.span, before.start, before.stop)
}

// ## Why it's refused

// What the refusal says is true. An edit that has several faults may be refused for any of them.
pub spec fn is_reason(refusal: Refusal, gene: Gene, base: Revision, steps: [Step]) -> Bool {
  layout = gene.layout
  match refusal {
    :future_revision(current) => current == gene.revision and base > current
    :no_exon(id) => Int(id) > layout.ids_used and any step in steps { names(step, id) }
    :conflict(id, revision) => revision > base and any exon in layout.exons {
      exon.id == id and exon.edited_at == revision and is_touched(exon, steps, layout)
    }
    :span_conflict(revision) =>
      revision > base and revision == layout.span_edited_at and sets_span(steps)
    :gone(id) => Int(id) <= layout.ids_used
      and not rules.has_exon(layout, id)
      and any step in steps { names(step, id) }
    :merged_by_own_step(id) if not rules.has_exon(layout, id) => false
    else => {
      draft = after_steps(marked(gene, steps), steps) catch fault { return refusal == fault }
      aliased = rules.with_aliases(draft, layout.ids_used, aliases(steps))
      rules.is_flaw(refusal, aliased, gene.revision + 1)
    }
  }
}

// The higher part of a split goes by the id of the exon that it's cut from.
pub spec fn aliases(steps: [Step]) -> [ExonId] {
  steps.filter_map(step => if step is :split(id, _) { id } else { none })
}

// ## An edit that only changes the span

pub proof fn a_span_changes_nothing_else(before: Gene, base: Revision, steps: [Step], after: Gene) {
  require follows_steps(before, steps, after), does_no_harm(before, base, steps, after)
  require every step in steps { step is :span(_) }
  claim after.layout.exons == before.layout.exons
  claim after.layout.start == before.layout.start and after.layout.stop == before.layout.stop

  spans_leave_the_exons(marked(before, steps), steps)
  prove marked(before, steps).exons == before.layout.exons
}

// It's accepted exactly if the exons fit and its curator has seen the span, whoever has edited
// them.
pub proof fn a_span_ignores_work_on_exons(gene: Gene, base: Revision, span: Span) {
  require base <= gene.revision
  claim is_fair(gene, base, [:span(span)])
    == (gene.layout.span_edited_at <= base and every exon in gene.layout.exons {
      span.low <= exon.span.low and exon.span.high <= span.high
    })

  draft = Layout { ..marked(gene, [:span(span)]), span }
  prove draft.exons == gene.layout.exons
  prove rules.keeps_frame(draft, gene.revision + 1)
}

// ## Lemmas

pub proof fn first_failure_is_final(draft: Layout, steps: [Step], count: Int) {
  require 0 <= count <= steps.size
  claim if after_steps(draft, steps[..count]) fails refusal {
    after_steps(draft, steps) fails refusal
  }

  decreases steps.size

  if count < steps.size {
    first_failure_is_final(draft, steps[..steps.size - 1], count)
  }
}

proof fn spans_leave_the_exons(draft: Layout, steps: [Step]) {
  require every step in steps { step is :span(_) }
  claim after_steps(draft, steps) returns after and after.exons == draft.exons
  decreases steps.size

  if steps.size > 0 { spans_leave_the_exons(draft, steps[..steps.size - 1]) }
}
