// A gene's earlier revisions. They're kept apart from its latest model, which every reply copies,
// and each is kept as what the next one changed.
import bytes { Bytes }
import ./coordinates { Position }
import ./gene { Gene, SavedGene }
import ./layout { Exon, ExonId, Layout, Revision, Revisions }
import ./refusal { Refusal }
import ./undo { Undo }

// This often, a revision is kept whole, so that no read has to go back through more changes.
const whole_interval = 100

const max_listed = 100

// A revision's exons are those that it touched, created or removed.
pub data Entry { revision: Int, exons: List<ExonId> }

// What one revision replaced.
data Change {
  start: Position,
  stop: Position,
  ids_used: Size,
  exons: List<Exon>,              // those that it touched or removed, as they were
  untouched: List<Exon>? = none,  // the rest, if the model is kept whole
}

// The last change made the gene's latest revision. A gene that was saved before there was any
// history has none for its earlier revisions.
pub type Past { changes: List<Change> = [] }

pub Past is Bytes

pub fn Past.new() -> Past { Past {} }

pub fn Past.size(self) -> Size { @changes.size }

// Keeps `before`, which an accepted edit has turned into `after`.
pub fn Past.record(edit self, before: Gene, after: Gene) {
  Layout { start, stop, ids_used, exons, .. } = before.layout
  untouched = after.layout.exons.filter(exon => exon.edited_at != after.revision)
  is_whole = after.revision % whole_interval == 0
  @changes.push(Change {
    start,
    stop,
    ids_used,
    exons: missing_from(untouched, exons),
    untouched: if is_whole { untouched } else { none },
  })
}

// The exons of `all` that aren't in `part`. Both are sorted.
fn missing_from(part: [Exon], all: [Exon]) -> List<Exon> {
  var missing = List<Exon>(), next = 0
  for exon in all {
    if part.get(next) == exon { next += 1 } else { missing.push(exon) }
  }

  missing
}

// How many of the changes had been made by `revision`.
fn Past.count_at(self, latest: Gene, revision: Revision) -> Size {
  if revision > latest.revision { fail Refusal.future_revision(latest.revision) }
  Size.of(@changes.size - (latest.revision - revision)) else fail Refusal.no_history
}

// The first revisions that follow `after`, or else the oldest one that's kept.
pub fn Past.entries(self, latest: Gene, after: Revision?) -> List<Entry> {
  skip = if after is some(revision) { @count_at(latest, revision) } else { 0 }
  List.filled_by(min(@changes.size - skip, max_listed), at => @entry(latest, skip + at))
}

fn Past.entry(self, latest: Gene, at: Size) -> Entry {
  require at < @changes.size

  change = @changes[at]
  ids_used_after = @changes.get(at + 1)?.ids_used else latest.layout.ids_used
  var exons = change.exons.map(exon => exon.id).sorted()
  for id in change.ids_used + 1..=ids_used_after { exons.push(ExonId(id)) }

  Entry { revision: latest.revision - (@changes.size - 1 - at), exons }
}

pub fn Past.undo_of(self, latest: Gene, range: Revisions) -> Undo {
  if range.last > latest.revision { fail Refusal.future_revision(latest.revision) }
  if range.first == 1 { fail Refusal.first_revision }
  Undo { before: @gene_at(latest, range.first - 1), after: @gene_at(latest, range.last) }
}

// The gene as it was at `revision`.
pub fn Past.gene_at(self, latest: Gene, revision: Revision) -> Gene {
  since = @changes[@count_at(latest, revision)..]
  whole = since.find_where(change => change.untouched is not none)
  count = if whole is some(at) { at + 1 } else { since.size }

  var layout = latest.layout
  for at in reverse 0..count { since[at].take_back(edit layout, revision + at + 1) }

  saved = SavedGene { chromosome: latest.chromosome, revision, layout }
  Gene.from_stand_in(saved) else panic("a revision is read back as it was recorded")
}

// `layout` is the one that this change made, as `revision`. Any will do if it's kept whole.
fn Change.take_back(self, edit layout: Layout, revision: Int) {
  match @untouched {
    some(exons) => layout.exons = exons
    none => layout.exons.retain(exon => exon.edited_at != revision)
  }

  layout.exons.extend(@exons)
  layout.exons.sort_by(exon => exon.span.low)
  layout.start = @start
  layout.stop = @stop
  layout.ids_used = @ids_used
}
