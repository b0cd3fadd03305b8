// Taking back a range of revisions. What they did is the difference between the models on each side
// of them. An exon is marked whenever it's touched, so it's in both only if they left it alone.
import ./gene { Gene }
import ./layout { Exon, ExonId, Layout, Revision }
import ./refusal { Refusal }

pub data Undo {
  before: Gene,  // just before the first of the revisions
  after: Gene,   // at the last of them
}

// Whether the revisions left this exon as it is, having touched or created it.
fn Undo.takes_back(self, exon: Exon) -> Bool {
  @after.layout.exons.has(exon) and not @before.layout.exons.has(exon)
}

// Whether the revisions touched or removed this exon of the earlier model.
fn Undo.restores(self, exon: Exon) -> Bool { not @after.layout.exons.has(exon) }

// Refuses the undo if one of its exons has been touched or removed since.
pub fn Undo.check_conflicts(self, latest: Layout) {
  for exon in @after.layout.exons {
    if not @takes_back(exon) { continue }
    now = latest.exons.first_where(other => other.id == exon.id)
      else fail Refusal.merged_away(exon.id)

    if now != exon { fail Refusal.conflict(now.id, now.edited_at) }
  }
}

// Refuses the undo if an exon would go back onto or past one that stays. It would if the nearest
// exon on one side of that is being restored, in place of the nearest on the other side.
pub fn Undo.check_room(self, latest: Layout) {
  earlier = @before.layout.exons
  later = @after.layout.exons
  for stays in latest.exons {
    if @takes_back(stays) { continue }

    if earlier.last_where(exon => exon.span.low <= stays.span.high) is some(to)
        and later.first_where(exon => exon.span.low > stays.span.high) is some(from)
        and @restores(to)
        and @takes_back(from) {
      fail Refusal.overlap(stays.id, to.id)
    }

    if earlier.first_where(exon => exon.span.high >= stays.span.low) is some(to)
        and later.last_where(exon => exon.span.high < stays.span.low) is some(from)
        and @restores(to)
        and @takes_back(from) {
      fail Refusal.overlap(to.id, stays.id)
    }
  }
}

// The layout that the undo asks for, with its exons marked with `revision`.
pub fn Undo.draft(self, latest: Layout, revision: Revision) -> Layout {
  earlier = @before.layout
  later = @after.layout
  var draft = latest
  draft.exons.retain(exon => not @takes_back(exon))

  for exon in earlier.exons {
    if not @restores(exon) { continue }

    var id = exon.id
    if not later.exons.any(other => other.id == id) {
      draft.ids_used += 1
      id = ExonId(draft.ids_used)
    }

    draft.exons.push(Exon { ..exon, id, edited_at: revision })
  }

  draft.exons.sort_by(exon => exon.span.low)
  if earlier.start != later.start { draft.start = earlier.start }
  if earlier.stop != later.stop { draft.stop = earlier.stop }
  draft
}
