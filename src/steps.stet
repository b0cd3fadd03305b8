// The steps that an edit is made of. They're taken in order on a draft, which only has to be a
// valid model after the last one.
import ./coordinates { Position, Span }
import ./edit_rules { after_step, names }
import ./layout { Exon, ExonId, Layout }
import ./refusal { Refusal }
import ./rules

pub type Step =
  | move(ExonId, to: Span)
  | split(ExonId, intron: Span)  // The lower part keeps the id, and the higher one gets a new one.
  | merge(ExonId, next: ExonId)  // The intron between them becomes part of the first.
  | start(Position)
  | stop(Position)
  | span(Span)

// Every edit touches an exon or the span, so one that's sent twice conflicts with itself.
pub type Steps = List<Step> where it.size >= 1

pub fn Step.named_exons(self) -> List<ExonId> {
  match self {
    :move(id, _) | :split(id, _) => [id]
    :merge(id, next) => [id, next]
    :start(_) | :stop(_) | :span(_) => []
  }
}

// The alias of each split's higher part, which is the id of the exon that it's cut from.
pub fn aliases_for(steps: [Step]) -> List<ExonId> {
  claim result == edit_rules.aliases(steps)

  steps.filter_map(step => if step is :split(id, _) { id } else { none })
}

// Whether `exon` is one of this step's exons. `before` is the layout that the edit is applied to.
// Moving the start or the stop touches every exon from its old place to its new one, since those
// are the exons whose coding part may change.
pub fn Step.touches(self, exon: Exon, before: Layout) -> Bool {
  claim result == edit_rules.touches(self, exon, before)

  match self {
    :move(id, _) | :split(id, _) => exon.id == id
    :merge(id, next) => exon.id == id or exon.id == next
    :start(position) => exon.span.overlap(Span.between(before.start, position)) > 0
    :stop(position) => exon.span.overlap(Span.between(before.stop, position)) > 0
    :span(_) => false
  }
}

pub fn Step.apply(self, edit draft: Layout) {
  claim if succeeds { draft == after_step(old draft, self) }
  claim if fails refusal { after_step(old draft, self) fails refusal }

  claim draft.strand == old draft.strand and draft.span_edited_at == old draft.span_edited_at
  claim draft.span == if self is :span(span) { span } else { old draft.span }
  claim draft.start == if self is :start(position) { position } else { old draft.start }
  claim draft.stop == if self is :stop(position) { position } else { old draft.stop }

  claim if rules.has_distinct_ids(old draft) { rules.has_distinct_ids(draft) }
  claim rules.reuses_no_id(old draft, draft)
  claim if succeeds {
    draft.ids_used == old draft.ids_used + if self is :split(_, _) { 1 } else { 0 }
  }

  // An exon that the edit has created stays, since no step names it.
  claim every ids_before in 0..=old draft.ids_used {
    if succeeds and every id: ExonId { not names(self, id) or Int(id) <= ids_before } {
      rules.count_after(draft, ids_before) - rules.count_after(old draft, ids_before)
        == draft.ids_used - old draft.ids_used
    }
  }

  // The exons that it doesn't name are left alone, and any new one has the mark of one that it
  // does.
  claim every exon in old draft.exons { names(self, exon.id) or draft.exons.has(exon) }
  claim every exon in draft.exons {
    (old draft.exons).has(exon)
      or any was in old draft.exons { names(self, was.id) and was.edited_at == exon.edited_at }
  }

  // Of those that it names, one is still there.
  claim every exon in old draft.exons {
    draft.exons.has(exon) or any now in draft.exons { names(self, now.id) }
  }

  match self {
    :move(id, span) => draft.exons[find_exon(draft, id)].span = span
    :split(id, intron) => split(edit draft, id, intron)
    :merge(id, next) => merge(edit draft, id, next)
    :start(position) => draft.start = position
    :stop(position) => draft.stop = position
    :span(span) => draft.span = span
  }
}

fn split(edit draft: Layout, id: ExonId, intron: Span) {
  at = find_exon(draft, id)
  whole = draft.exons[at]
  if intron.low <= whole.span.low or intron.high >= whole.span.high {
    fail Refusal.intron_not_inside(id)
  }

  draft.ids_used += 1
  lower = Span { low: whole.span.low, high: intron.low - 1 }
  higher = Span { low: intron.high + 1, high: whole.span.high }
  draft.exons[at].span = lower
  draft.exons.insert(at + 1, Exon { ..whole, id: ExonId(draft.ids_used), span: higher })
}

fn merge(edit draft: Layout, id: ExonId, next: ExonId) {
  at = find_exon(draft, id)
  if find_exon(draft, next) != at + 1 { fail Refusal.not_neighbors(id, next) }

  // An earlier step may have moved one past the other.
  first = draft.exons[at].span
  second = draft.exons[at + 1].span
  if second.low <= first.high { fail Refusal.overlap(id, next) }

  draft.exons[at].span = Span { low: first.low, high: second.high }
  _ = draft.exons.remove(at + 1)
}

// The exon was there when the edit began, so only one of its own merges can have taken it away.
fn find_exon(draft: Layout, id: ExonId) -> Size {
  draft.exons.find_where(exon => exon.id == id) else fail Refusal.merged_by_own_step(id)
}
