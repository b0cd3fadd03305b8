// What follows for a series of edits to a gene, from the claims about one edit or undo. The server
// judges both by a mark on each exon and on the span, and these proofs show that the marks are as
// good as a record of every edit. Here an undo is one kind of edit.
import ./coordinates { Position }
import ./edit_rules { does_no_harm, is_touched, names }
import ./gene { Gene }
import ./layout { Exon, ExonId, Layout, Revision }
import ./rules { has_exon }
import ./steps { Step }
import ./undo { Undo }
import ./undo_rules { is_restored, is_taken_back }

pub spec type Edit = revise(base: Revision, steps: List<Step>) | undo(Undo)

pub spec data Accepted { before: Gene, request: Edit, after: Gene }

// Each edit does what `Genome.execute` claims, to the gene that the one before it left.
pub spec fn is_series(edits: [Accepted]) -> Bool {
  every at, it in edits {
    is_as_claimed(it)
      and (at == 0 or it.before == edits[at - 1].after)
      and (if it.request is :undo(undo) {
        any first in 0..at {
          any last in first..at {
            undo == Undo { before: edits[first].before, after: edits[last].after }
          }
        }
      })
  }
}

spec fn is_as_claimed(it: Accepted) -> Bool {
  match it.request {
    :revise(base, steps) => steps.size >= 1 and does_no_harm(it.before, base, steps, it.after)
    :undo(undo) => undo_rules.is_outcome(it.before, undo, it.after)
  }
}

spec fn base_of(it: Accepted) -> Int {
  match it.request {
    :revise(base, _) => base
    :undo(undo) => undo.after.revision
  }
}

// `later` was accepted after `earlier`, but its curator hadn't seen that.
pub spec fn was_unseen(edits: [Accepted], earlier: Int, later: Int) -> Bool {
  0 <= earlier < later < edits.size and base_of(edits[later]) < edits[earlier].after.revision
}

// An edit's exons are those that it names, touches, takes back or creates.
pub spec fn has_among_its_exons(accepted: Accepted, id: ExonId) -> Bool {
  Accepted { before, request, after } = accepted
  is_new = has_exon(after.layout, id) and not has_exon(before.layout, id)
  is_new or match request {
    :revise(_, steps) => (any step in steps { names(step, id) })
      or (any exon in before.layout.exons {
        exon.id == id and is_touched(exon, steps, before.layout)
      })
    :undo(undo) => any exon in undo.after.layout.exons {
      exon.id == id and is_taken_back(undo, exon)
    }
  }
}

// A stale edit shares no exon with any edit that was accepted since its revision.
pub proof fn stale_edits_are_disjoint(edits: [Accepted], earlier: Int, later: Int, id: ExonId) {
  require is_series(edits), was_unseen(edits, earlier, later)
  claim not (has_among_its_exons(edits[earlier], id) and has_among_its_exons(edits[later], id))

  models_descend(edits, edits.size)
  prove descends(edits[earlier].after, edits[later].before)
  its_exons_are_marked(edits[earlier], id)
  its_exons_are_marked(edits[later], id)
}

pub type CodingEnd = start | stop

pub spec fn moves(accepted: Accepted, end: CodingEnd) -> Bool {
  match accepted.request {
    :revise(_, steps) => any step in steps {
      if end is :start { step is :start(_) } else { step is :stop(_) }
    }
    :undo(undo) => position_of(undo.before, end) != position_of(undo.after, end)
  }
}

// Nobody moves the start or the stop without having seen it moved, wherever it has gone since.
pub proof fn coding_ends_arent_overwritten(
  edits: [Accepted],
  earlier: Int,
  later: Int,
  end: CodingEnd,
) {
  require is_series(edits), was_unseen(edits, earlier, later)
  claim not (moves(edits[earlier], end) and moves(edits[later], end))

  if moves(edits[earlier], end) and moves(edits[later], end) {
    models_descend(edits, edits.size)
    moved_end_is_marked(edits[earlier], end)
    end_stays_marked(edits[earlier].after, edits[later].before, end)
    moved_end_is_marked(edits[later], end)
  }
}

pub spec fn sets_span(accepted: Accepted) -> Bool {
  match accepted.request {
    :revise(_, steps) => edit_rules.sets_span(steps)
    :undo(undo) => undo_rules.restores_span(undo)
  }
}

// Nobody sets the span without having seen it set, whatever it has been set to since.
pub proof fn spans_arent_overwritten(edits: [Accepted], earlier: Int, later: Int) {
  require is_series(edits), was_unseen(edits, earlier, later)
  claim not (sets_span(edits[earlier]) and sets_span(edits[later]))

  models_descend(edits, edits.size)

  // The earlier one leaves a mark that's after the later one's base, and marks never go down.
  set_span_is_marked(edits[earlier])
  prove descends(edits[earlier].after, edits[later].before)
  set_span_is_marked(edits[later])
}

// An edit that's sent again isn't accepted again, whatever was accepted in between.
pub proof fn no_edit_is_accepted_twice(edits: [Accepted], earlier: Int, later: Int) {
  require is_series(edits), 0 <= earlier < later < edits.size
  claim edits[later].request != edits[earlier].request

  if edits[later].request == edits[earlier].request {
    models_descend(edits, edits.size)
    match edits[earlier].request {
      :revise(_, steps) => match steps[0] {
        :move(id, _) | :split(id, _) | :merge(id, _) =>
          stale_edits_are_disjoint(edits, earlier, later, id)
        :start(_) => coding_ends_arent_overwritten(edits, earlier, later, :start)
        :stop(_) => coding_ends_arent_overwritten(edits, earlier, later, :stop)
        :span(_) => spans_arent_overwritten(edits, earlier, later)
      }
      :undo(undo) => if undo.after.layout.exons.first_where(exon => is_taken_back(undo, exon))
          is some(exon) {
        stale_edits_are_disjoint(edits, earlier, later, exon.id)
      } else {
        prove is_sound(edits[earlier]) and was_touched(undo.before, undo.after)
        prove undo_rules.restores_span(undo)
        spans_arent_overwritten(edits, earlier, later)
      }
    }
  }
}

// An id that has gone never comes back.
pub proof fn ids_are_never_reused(edits: [Accepted], earlier: Int, later: Int, id: ExonId) {
  require is_series(edits), 0 <= earlier <= later < edits.size
  require has_exon(edits[earlier].before.layout, id), not has_exon(edits[earlier].after.layout, id)
  claim not has_exon(edits[later].after.layout, id)
    and Int(id) <= edits[later].after.layout.ids_used

  models_descend(edits, edits.size)
}

// An exon that isn't one of an edit's, or that was edited after its base, is left as it was, with
// as many coding bases.
pub proof fn other_work_is_kept(edits: [Accepted], at: Int, exon: Exon) {
  require is_series(edits), 0 <= at < edits.size, edits[at].before.layout.exons.has(exon)
  require not has_among_its_exons(edits[at], exon.id) or exon.edited_at > base_of(edits[at])
  claim edit_rules.is_unchanged(exon, edits[at].before.layout, edits[at].after.layout)

  models_descend(edits, edits.size)
  prove is_sound(edits[at]) and descends(edits[at].before, edits[at].after)
  if has_among_its_exons(edits[at], exon.id) {
    its_exon_was_seen(edits[at], exon.id)
  } else {
    others_are_unchanged(edits[at], exon)
  }
}

// An exon differs between the two ends of a range of revisions exactly if it's one of theirs.
// That's how an undo finds its exons, and with a range of one, how HISTORY does.
pub proof fn a_range_changes_just_its_exons(edits: [Accepted], first: Int, last: Int, exon: Exon) {
  require is_series(edits), 0 <= first <= last < edits.size
  require edits[first].before.layout.exons.has(exon) or edits[last].after.layout.exons.has(exon)
  claim (edits[first].before.layout.exons.has(exon) and edits[last].after.layout.exons.has(exon))
    == every at in first..=last { not has_among_its_exons(edits[at], exon.id) }
  decreases last

  models_descend(edits, edits.size)
  if edits[first].before.layout.exons.has(exon) and edits[last].after.layout.exons.has(exon) {
    prove every at in first..=last { not has_among_its_exons(edits[at], exon.id) } by {
      its_exons_are_marked(edits[at], exon.id)
      prove descends(edits[first].before, edits[at].before)
      prove descends(edits[at].after, edits[last].after)
    }
  } else if every at in first..=last { not has_among_its_exons(edits[at], exon.id) } {
    others_are_unchanged(edits[last], exon)
    if first < last { a_range_changes_just_its_exons(edits, first, last - 1, exon) }
  }
}

// Likewise, an undo restores the span exactly if one of its revisions set that.
pub proof fn a_range_changes_the_span_if_it_set_it(edits: [Accepted], first: Int, last: Int) {
  require is_series(edits), 0 <= first <= last < edits.size
  claim undo_rules.restores_span(Undo { before: edits[first].before, after: edits[last].after })
    == any at in first..=last { sets_span(edits[at]) }
  decreases last

  models_descend(edits, edits.size)
  set_span_is_marked(edits[last])
  if first < last {
    a_range_changes_the_span_if_it_set_it(edits, first, last - 1)
  }
}

// ## Lemmas

spec fn position_of(gene: Gene, end: CodingEnd) -> Position {
  if end is :start { gene.layout.start } else { gene.layout.stop }
}

spec fn holds_end(exon: Exon, gene: Gene, end: CodingEnd) -> Bool {
  exon.span.low <= position_of(gene, end) <= exon.span.high
}

spec fn is_passed(exon: Exon, from: Position, to: Position) -> Bool {
  from != to and exon.span.low <= max(from, to) and exon.span.high >= min(from, to)
}

// What's true of any two revisions of a gene, in order.
spec fn descends(earlier: Gene, later: Gene) -> Bool {
  earlier.revision <= later.revision
    and rules.reuses_no_id(earlier.layout, later.layout)
    and (every exon in later.layout.exons {
      if earlier.layout.exons.has(exon) {
        not is_passed(exon, earlier.layout.start, later.layout.start)
          and not is_passed(exon, earlier.layout.stop, later.layout.stop)
      } else {
        exon.edited_at > earlier.revision
      }
    })
    and (rules.has_same_span(earlier.layout, later.layout)
      or later.layout.span_edited_at > earlier.revision)
    and (earlier == later or (earlier.revision < later.revision and was_touched(earlier, later)))
}

spec fn was_touched(earlier: Gene, later: Gene) -> Bool {
  later.layout.span_edited_at > earlier.revision
    or ((any exon in earlier.layout.exons { not later.layout.exons.has(exon) })
      and (any exon in later.layout.exons { not earlier.layout.exons.has(exon) }))
}

// The edit is as claimed, and if it's an undo, its models are two of the gene's.
spec fn is_sound(it: Accepted) -> Bool {
  is_as_claimed(it)
    and (if it.request is :undo(undo) {
      undo.before.revision < undo.after.revision
        and descends(undo.before, undo.after)
        and descends(undo.after, it.before)
    })
}

proof fn models_descend(edits: [Accepted], count: Int) {
  require is_series(edits), 0 <= count <= edits.size
  claim every at in 0..count { is_sound(edits[at]) }
  claim every to in 0..count {
    every from in 0..=to {
      descends(edits[from].before, edits[to].before)
        and descends(edits[from].before, edits[to].after)
        and descends(edits[from].after, edits[to].after)
        and (from == to or descends(edits[from].after, edits[to].before))
        and edits[from].before.revision < edits[to].after.revision
    }
  }

  decreases count

  if count > 0 {
    models_descend(edits, count - 1)
    it = edits[count - 1]
    one_edit_descends(it)
    prove every from in 0..count - 1 {
      descends(edits[from].before, it.after) and descends(edits[from].after, it.after)
    } by {
      descent_is_transitive(edits[from].before, it.before, it.after)
    }
  }
}

proof fn descent_is_transitive(first: Gene, second: Gene, third: Gene) {
  require descends(first, second), descends(second, third)
  claim descends(first, third)

  prove every exon in first.layout.exons {
    second.layout.exons.has(exon) or not third.layout.exons.has(exon)
  }
}

proof fn one_edit_descends(it: Accepted) {
  require is_sound(it)
  claim descends(it.before, it.after) and it.after.revision == it.before.revision + 1

  match it.request {
    :revise(_, steps) => {
      prove sets_span(it) or any exon in it.before.layout.exons {
        edit_rules.touches(steps[0], exon, it.before.layout)
      }
    }
    :undo(undo) => {
      undo_marks_its_exons(it.before, undo, it.after)
      if not sets_span(it) {
        prove any exon in undo.after.layout.exons { is_taken_back(undo, exon) }
        prove any exon in undo.before.layout.exons { is_restored(undo, exon) }
        prove any exon in it.after.layout.exons { exon.edited_at == it.after.revision }
      }

      prove every exon in it.after.layout.exons {
        if it.before.layout.exons.has(exon) {
          not is_passed(exon, it.before.layout.start, it.after.layout.start)
            and not is_passed(exon, it.before.layout.stop, it.after.layout.stop)
        }
      } by {
        undo_passes_no_other_exon(it, undo, :start, exon)
        undo_passes_no_other_exon(it, undo, :stop, exon)
      }
    }
  }
}

proof fn undo_marks_its_exons(before: Gene, undo: Undo, after: Gene) {
  require undo_rules.is_outcome(before, undo, after)
  claim before.layout.ids_used <= after.layout.ids_used
  claim every exon in after.layout.exons {
    undo_rules.stays(exon, before, undo)
      or (exon.edited_at == after.revision
        and (Int(exon.id) > before.layout.ids_used
          or any was in undo.after.layout.exons { was.id == exon.id and is_taken_back(undo, was) }))
  }

  claim every was in undo.before.layout.exons {
    not is_restored(undo, was) or any exon in after.layout.exons {
      exon.span == was.span and exon.edited_at == after.revision
    }
  }

  rules.exons_are_apart(undo.before.layout)
}

// An exon that the start or the stop passed on its way back would have been in the way.
proof fn undo_passes_no_other_exon(it: Accepted, undo: Undo, end: CodingEnd, exon: Exon) {
  require is_sound(it), it.request == :undo(undo), undo_rules.stays(exon, it.before, undo)
  claim not is_passed(exon, position_of(it.before, end), position_of(it.after, end))

  if moves(it, end)
      and undo.after.layout.exons.first_where(each => holds_end(each, undo.after, end))
        is some(from)
      and undo.before.layout.exons.first_where(each => holds_end(each, undo.before, end))
        is some(to) {
    rules.exons_are_apart(undo.before.layout)
    rules.exons_are_apart(undo.after.layout)
    prove is_taken_back(undo, from) and is_restored(undo, to)
    prove position_of(it.before, end) == position_of(undo.after, end)
    prove not undo_rules.is_in_the_way(exon, undo, from, to)
    prove every other in undo.before.layout.exons {
      is_restored(undo, other) or not undo_rules.reaches(other.span, from.span, to.span)
    }
  }
}

// The id has been given out, and its exon has gone or has this mark or a later one.
spec fn is_marked_since(layout: Layout, id: ExonId, revision: Int) -> Bool {
  Int(id) <= layout.ids_used
    and every exon in layout.exons { exon.id != id or exon.edited_at >= revision }
}

proof fn its_exons_are_marked(it: Accepted, id: ExonId) {
  require is_sound(it)
  claim if has_among_its_exons(it, id) {
    is_marked_since(it.after.layout, id, it.after.revision)
      and not is_marked_since(it.before.layout, id, base_of(it) + 1)
  }

  one_edit_descends(it)
  if has_among_its_exons(it, id) and has_exon(it.before.layout, id) {
    prove any exon in it.before.layout.exons {
      exon.id == id and exon.edited_at <= base_of(it) and not it.after.layout.exons.has(exon)
    } by {
      its_exon_was_seen(it, id)
    }
  }

  prove if has_among_its_exons(it, id) {
    has_exon(it.before.layout, id) or has_exon(it.after.layout, id)
  }
}

proof fn its_exon_was_seen(it: Accepted, id: ExonId) {
  require is_sound(it), has_among_its_exons(it, id), has_exon(it.before.layout, id)
  claim any exon in it.before.layout.exons {
    exon.id == id and exon.edited_at <= base_of(it) and not it.after.layout.exons.has(exon)
  }

  match it.request {
    :revise(_, steps) => {
      prove any exon in it.before.layout.exons {
        exon.id == id and is_touched(exon, steps, it.before.layout)
      }
    }
    :undo(undo) => undo_marks_its_exons(it.before, undo, it.after)
  }
}

proof fn others_are_unchanged(it: Accepted, exon: Exon) {
  require is_sound(it), not has_among_its_exons(it, exon.id)
  claim it.before.layout.exons.has(exon) == it.after.layout.exons.has(exon)

  rules.exons_are_apart(it.after.layout)
}

proof fn set_span_is_marked(it: Accepted) {
  require is_sound(it)
  claim if sets_span(it) {
    it.before.layout.span_edited_at <= base_of(it)
      and it.after.layout.span_edited_at == it.after.revision
  } else {
    rules.has_same_span(it.before.layout, it.after.layout)
  }
}

spec fn is_end_marked_since(gene: Gene, end: CodingEnd, revision: Int) -> Bool {
  every exon in gene.layout.exons { not holds_end(exon, gene, end) or exon.edited_at >= revision }
}

proof fn moved_end_is_marked(it: Accepted, end: CodingEnd) {
  require is_sound(it), moves(it, end)
  claim is_end_marked_since(it.after, end, it.after.revision)
  claim not is_end_marked_since(it.before, end, base_of(it) + 1)

  one_edit_descends(it)
  match it.request {
    :revise(_, steps) => {
      prove every exon in it.before.layout.exons {
        if holds_end(exon, it.before, end) { is_touched(exon, steps, it.before.layout) }
      }
    }
    :undo(undo) => if undo.after.layout.exons.first_where(each => holds_end(each, undo.after, end))
        is some(from) {
      prove is_taken_back(undo, from)
      prove position_of(it.before, end) == position_of(undo.after, end)
      prove position_of(it.before, end) != position_of(it.after, end)
    }
  }
}

proof fn end_stays_marked(earlier: Gene, later: Gene, end: CodingEnd) {
  require descends(earlier, later), is_end_marked_since(earlier, end, earlier.revision)
  claim is_end_marked_since(later, end, earlier.revision)
}
