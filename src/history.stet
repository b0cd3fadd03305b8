// What follows for a gene's whole history from the claims about one edit. The server keeps only a
// mark on each exon, and these proofs show that the marks are as good as a record of every edit.
import ./edit_rules { does_no_harm, is_touched, names }
import ./gene { Gene }
import ./layout { Exon, ExonId, Layout, Revision }
import ./rules { has_exon }
import ./steps { Step }

pub spec data Accepted { before: Gene, base: Revision, steps: List<Step>, after: Gene }

// Each edit does what `Genome.execute` claims, to the gene that the one before it left.
pub spec fn is_history(edits: [Accepted]) -> Bool {
  every at, it in edits {
    does_no_harm(it.before, it.base, it.steps, it.after)
      and (at == 0 or it.before == edits[at - 1].after)
  }
}

// `later` was accepted after `earlier`, but its curator hadn't seen that.
pub spec fn was_unseen(edits: [Accepted], earlier: Int, later: Int) -> Bool {
  0 <= earlier < later < edits.size and edits[later].base < edits[earlier].after.revision
}

// An edit's exons are those that it names, touches or creates.
pub spec fn has_among_its_exons(accepted: Accepted, id: ExonId) -> Bool {
  Accepted { before, steps, after, .. } = accepted
  (any step in steps { names(step, id) })
    or (any exon in before.layout.exons {
      exon.id == id and is_touched(exon, steps, before.layout)
    })
    or (has_exon(after.layout, id) and not has_exon(before.layout, id))
}

// A stale edit shares no exon with any edit that was accepted since its revision.
pub proof fn stale_edits_are_disjoint(edits: [Accepted], earlier: Int, later: Int, id: ExonId) {
  require is_history(edits), was_unseen(edits, earlier, later)
  claim not (has_among_its_exons(edits[earlier], id) and has_among_its_exons(edits[later], id))

  if has_among_its_exons(edits[earlier], id) { exon_stays_marked(edits, earlier, later - 1, id) }
}

pub type CodingEnd = start | stop

pub spec fn moves(accepted: Accepted, end: CodingEnd) -> Bool {
  any step in accepted.steps {
    if end is :start { step is :start(_) } else { step is :stop(_) }
  }
}

// Nobody moves the start or the stop without having seen it moved, wherever it has gone since.
pub proof fn coding_ends_arent_overwritten(
  edits: [Accepted],
  earlier: Int,
  later: Int,
  end: CodingEnd,
) {
  require is_history(edits), was_unseen(edits, earlier, later)
  claim not (moves(edits[earlier], end) and moves(edits[later], end))

  if moves(edits[earlier], end) {
    end_stays_marked(edits, earlier, later - 1, end)
    marked_end_conflicts(edits[later], end, edits[earlier].after.revision)
  }
}

// An edit that's sent again isn't accepted again, whatever was accepted in between.
pub proof fn no_edit_is_accepted_twice(edits: [Accepted], earlier: Int, later: Int) {
  require is_history(edits), 0 <= earlier < later < edits.size, edits[earlier].steps.size >= 1
  claim edits[later].base != edits[earlier].base or edits[later].steps != edits[earlier].steps

  if edits[later].base == edits[earlier].base {
    match edits[earlier].steps[0] {
      :move(id, _) | :split(id, _) | :merge(id, _) =>
        stale_edits_are_disjoint(edits, earlier, later, id)
      :start(_) => coding_ends_arent_overwritten(edits, earlier, later, :start)
      :stop(_) => coding_ends_arent_overwritten(edits, earlier, later, :stop)
    }
  }
}

// An id that has gone never comes back.
pub proof fn ids_are_never_reused(edits: [Accepted], earlier: Int, later: Int, id: ExonId) {
  require is_history(edits), 0 <= earlier <= later < edits.size
  require has_exon(edits[earlier].before.layout, id), not has_exon(edits[earlier].after.layout, id)
  claim not has_exon(edits[later].after.layout, id)
    and Int(id) <= edits[later].after.layout.ids_used
  decreases later

  if earlier < later { ids_are_never_reused(edits, earlier, later - 1, id) }
}

// ## Lemmas

// The id has been given out, and its exon has been merged away or has this mark or a later one.
spec fn is_marked_since(layout: Layout, id: ExonId, revision: Int) -> Bool {
  Int(id) <= layout.ids_used
    and every exon in layout.exons { exon.id != id or exon.edited_at >= revision }
}

proof fn exon_stays_marked(edits: [Accepted], from: Int, to: Int, id: ExonId) {
  require is_history(edits), 0 <= from <= to < edits.size, has_among_its_exons(edits[from], id)
  claim is_marked_since(edits[to].after.layout, id, edits[from].after.revision)
  claim edits[from].after.revision <= edits[to].after.revision
  decreases to

  if from < to { exon_stays_marked(edits, from, to - 1, id) }
}

spec fn holds_end(exon: Exon, layout: Layout, end: CodingEnd) -> Bool {
  position = if end is :start { layout.start } else { layout.stop }
  exon.span.low <= position <= exon.span.high
}

spec fn is_end_marked_since(layout: Layout, end: CodingEnd, revision: Int) -> Bool {
  every exon in layout.exons {
    not holds_end(exon, layout, end) or exon.edited_at >= revision
  }
}

proof fn end_stays_marked(edits: [Accepted], from: Int, to: Int, end: CodingEnd) {
  require is_history(edits), 0 <= from <= to < edits.size, moves(edits[from], end)
  claim is_end_marked_since(edits[to].after.layout, end, edits[from].after.revision)
  claim edits[from].after.revision <= edits[to].after.revision
  decreases to

  if from < to { end_stays_marked(edits, from, to - 1, end) }
  end_is_marked_or_stays(edits[to], end)
}

proof fn end_is_marked_or_stays(it: Accepted, end: CodingEnd) {
  require edit_rules.spares_start_and_stop(it.before.layout, it.steps, it.after.layout)
  require edit_rules.marks_its_exons(it.before.layout, it.steps, it.after.layout, it.after.revision)
  claim every exon in it.after.layout.exons {
    if holds_end(exon, it.after.layout, end) and exon.edited_at != it.after.revision {
      it.before.layout.exons.has(exon)
        and holds_end(exon, it.before.layout, end)
        and not moves(it, end)
    }
  }
}

proof fn marked_end_conflicts(it: Accepted, end: CodingEnd, revision: Int) {
  require edit_rules.is_free_of_conflicts(it.before.layout, it.base, it.steps)
  require is_end_marked_since(it.before.layout, end, revision), it.base < revision
  claim not moves(it, end)
}
