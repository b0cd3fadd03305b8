// Taking back a range of revisions. What they did is the difference between the models on each side
// of them. An exon is marked whenever it's touched, so it's in both only if they left it alone.
// The same goes for the span.
import ./coordinates { Span }
import ./gene { Gene }
import ./layout { Exon, ExonId, Layout, Revision }
import ./refusal { Refusal }
import ./rules
import ./undo_rules

pub data Undo {
  before: Gene,  // just before the first of the revisions
  after: Gene,   // at the last of them
}

// Whether the revisions left this exon as it is, having touched or created it.
fn Undo.takes_back(self, exon: Exon) -> Bool { not @before.has(exon) and @after.has(exon) }

// Whether the revisions touched or removed this exon of the earlier model.
fn Undo.restores(self, exon: Exon) -> Bool { not @after.has(exon) }

// Whether any of the revisions set the span.
fn Undo.restores_span(self) -> Bool { marked_span(@before) != marked_span(@after) }

fn marked_span(gene: Gene) -> (Span, Revision) { (gene.layout.span, gene.layout.span_edited_at) }

// Refuses the undo if one of its exons has been touched or removed since, or the span that it would
// restore has been set again.
pub fn Undo.check_conflicts(self, latest: Gene) {
  claim succeeds == undo_rules.is_free_of_conflicts(latest, self)
  claim if fails refusal { undo_rules.is_conflict(refusal, latest, self) }

  for exon in @after.layout.exons {
    if latest.has(exon) or not @takes_back(exon) { continue }
    now = latest.layout.exons.first_where(other => other.id == exon.id)
      else fail Refusal.gone(exon.id)

    fail Refusal.conflict(now.id, now.edited_at)
  }

  if @restores_span() and marked_span(latest) != marked_span(@after) {
    fail Refusal.span_conflict(latest.layout.span_edited_at)
  }
}

// Refuses the undo if an exon would go back onto or past one that stays.
pub fn Undo.check_room(self, latest: Gene) {
  proved require undo_rules.is_free_of_conflicts(latest, self)
  claim succeeds == undo_rules.has_room(latest, self)
  claim if fails refusal { undo_rules.is_obstacle(refusal, latest, self) }

  proof rules.exons_are_apart(latest.layout)
  for at, stays in latest.layout.exons {
    invariant every exon in latest.layout.exons[..at] {
      undo_rules.is_taken_back(self, exon) or undo_rules.is_clear(exon, self)
    }

    if @takes_back(stays) { continue }
    if @going_down_to(stays) is some(to) { fail Refusal.overlap(stays.id, to.id) }
    if @going_up_to(stays) is some(to) { fail Refusal.overlap(to.id, stays.id) }
  }
}

// An exon that would go back from above `stays` to it or below it. If there's any, the nearest
// exons on each side are such a pair.
fn Undo.going_down_to(self, stays: Exon) -> Exon? {
  claim if result is some(to) { undo_rules.blocks(stays, self, to) }
  claim if result is none {
    every to in @before.layout.exons {
      every from in @after.layout.exons {
        from.span.low <= stays.span.high or not undo_rules.is_in_the_way(stays, self, from, to)
      }
    }
  }

  proof rules.exons_are_apart(@before.layout)
  proof rules.exons_are_apart(@after.layout)
  earlier = @before.layout.exons
  later = @after.layout.exons
  to = try earlier.get(earlier.partition_point(exon => exon.span.low <= stays.span.high) - 1)
  from = try later.get(later.partition_point(exon => exon.span.low <= stays.span.high))

  prove every exon in later {
    exon.span.low <= stays.span.high or exon.span.low >= from.span.low
  }

  if @restores(to) and @takes_back(from) { to } else { none }
}

// The same, from below.
fn Undo.going_up_to(self, stays: Exon) -> Exon? {
  claim if result is some(to) { undo_rules.blocks(stays, self, to) }
  claim if result is none {
    every to in @before.layout.exons {
      every from in @after.layout.exons {
        from.span.high >= stays.span.low or not undo_rules.is_in_the_way(stays, self, from, to)
      }
    }
  }

  proof rules.exons_are_apart(@before.layout)
  proof rules.exons_are_apart(@after.layout)
  earlier = @before.layout.exons
  later = @after.layout.exons
  to = try earlier.get(earlier.partition_point(exon => exon.span.high < stays.span.low))
  from = try later.get(later.partition_point(exon => exon.span.high < stays.span.low) - 1)

  if @restores(to) and @takes_back(from) { to } else { none }
}

// The alias of each exon that it brings back, which is the id that it had. They're in the order
// that they get new ids.
pub fn Undo.aliases(self) -> List<ExonId> {
  claim result == undo_rules.aliases(self)

  kept = ids_of(@after)
  @before.layout.exons.filter(exon => not kept.has(exon.id)).map(exon => exon.id)
}

fn ids_of(gene: Gene) -> Set<ExonId> {
  claim every id: ExonId { result.has(id) == rules.has_exon(gene.layout, id) }

  Set.of(gene.layout.exons.map(exon => exon.id))
}

// The layout that the undo asks for, with all that it restores marked with `revision`.
pub fn Undo.draft(self, latest: Gene, revision: Revision) -> Layout {
  proved require undo_rules.is_free_of_conflicts(latest, self), revision == latest.revision + 1
  claim undo_rules.is_undone(result, latest, self)

  earlier = @before.layout
  later = @after.layout
  proof rules.exons_are_apart(earlier)
  proof rules.exons_are_apart(latest.layout)
  kept = ids_of(@after)
  var draft = latest.layout
  draft.exons.retain(exon => not @takes_back(exon))

  for at, exon in earlier.exons {
    invariant draft.ids_used == latest.layout.ids_used + undo_rules.removed_among(self, at)
    invariant undo_rules.has_undone_exons(draft.exons, latest, self, at)
    invariant rules.has_distinct_ids(draft)

    if not @restores(exon) { continue }

    var id = exon.id
    if not kept.has(id) {
      draft.ids_used += 1
      id = ExonId(draft.ids_used)
    }

    prove every other in draft.exons { other.id != id } by {
      prove not undo_rules.stays(other, latest, self) or other.id != id
    }

    draft.exons.push(Exon { ..exon, id, edited_at: revision })
  }

  draft.exons.sort_by(exon => exon.span.low)
  if earlier.start != later.start { draft.start = earlier.start }
  if earlier.stop != later.stop { draft.stop = earlier.stop }
  if @restores_span() {
    draft.span = earlier.span
    draft.span_edited_at = revision
  }

  draft
}
