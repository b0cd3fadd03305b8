// A gene's earlier revisions. They're kept apart from its latest model, which every reply copies,
// and each is kept as what the next one changed.
import bytes { Bytes }
import ./coordinates { Position, Span }
import ./gene { Gene, SavedGene }
import ./layout { Exon, ExonId, Layout, Revision, Revisions, max_exons }
import ./past_rules
import ./refusal { Refusal }
import ./rules
import ./undo { Undo }

// This often, a revision is kept whole, so that no read has to go back through more changes.
const whole_interval = 100

const max_listed = 100

// A revision's exons are those that it touched, created or removed.
pub data Entry { revision: Int, exons: List<ExonId> }

// What one revision replaced.
data Change {
  start: Position,
  stop: Position,
  ids_used: Size,
  exons: List<Exon>,              // those that it touched or removed, as they were
  untouched: List<Exon>? = none,  // the rest, if the model is kept whole
}

// A span that the gene had until the revision `replaced_at`. These are kept apart from the changes,
// since a read skips most of those, and the whole models that earlier builds saved have no span.
data EarlierSpan { span: Span, edited_at: Revision, replaced_at: Revision }

// The last change made the gene's latest revision. A gene that was saved before there was any
// history has none for its earlier revisions.
pub type Past { changes: List<Change> = [], spans: List<EarlierSpan> = [] }

pub Past is Bytes

pub fn Past.new() -> Past { Past {} }

pub fn Past.size(self) -> Size { @changes.size }

// These are the models that were recorded, from the oldest that's kept up to the latest.
pub spec fn Past.keeps(self, models: [Gene], latest: Gene) -> Bool {
  models.size == @changes.size + 1
    and models[@changes.size] == latest
    and (every at, model in models {
      model.revision == latest.revision - (@changes.size - at) and rules.is_same_gene(model, latest)
    })
    and every at, change in @changes { change.is_between(models[at], models[at + 1]) }
    and @keeps_spans(models, latest)
}

// A model has the first span that was replaced after it, or else the latest.
spec fn Past.keeps_spans(self, models: [Gene], latest: Gene) -> Bool {
  (every earlier in @spans { earlier.replaced_at <= latest.revision }) and every model in models {
    every next in 0..=@spans.size {
      if next > 0 and @spans[next - 1].replaced_at > model.revision {
        true
      } else if @spans.get(next) is some(earlier) {
        earlier.replaced_at <= model.revision
          or (earlier.span, earlier.edited_at) == (model.layout.span, model.layout.span_edited_at)
      } else {
        rules.has_same_span(model.layout, latest.layout)
      }
    }
  }
}

spec fn Change.is_between(self, before: Gene, after: Gene) -> Bool {
  Layout { start, stop, ids_used, exons, .. } = before.layout
  (@start, @stop, @ids_used) == (start, stop, ids_used)
    and rules.follows(before, after)
    and @exons == exons.filter(exon => not after.layout.exons.has(exon))
    and (@untouched is none or @untouched == untouched_in(after))
}

spec fn untouched_in(gene: Gene) -> [Exon] {
  gene.layout.exons.filter(exon => exon.edited_at != gene.revision)
}

// Keeps `before`, which an accepted edit has turned into `after`.
pub fn Past.record(edit self, before: Gene, after: Gene) {
  proved require rules.follows(before, after)
  claim @size() == old @size() + 1
  claim every models: List<Gene> {
    if (old self).keeps(models, before) { @keeps(models + [after], after) }
  }

  Layout { span, span_edited_at, start, stop, ids_used, .. } = before.layout
  var change = Change { start, stop, ids_used, exons: replaced_exons(before, after) }
  if after.revision % whole_interval == 0 {
    change.untouched = after.layout.exons.filter(exon => exon.edited_at != after.revision)
  }

  @changes.push(change)
  if after.layout.span_edited_at == after.revision {
    @spans.push(EarlierSpan { span, edited_at: span_edited_at, replaced_at: after.revision })
  }

  // The proof is slow unless the spans are taken by themselves.
  prove every models: List<Gene> {
    if (old self).keeps(models, before) { @keeps_spans(models + [after], after) }
  }
}

// This takes one pass over both models, since every edit waits for it.
fn replaced_exons(before: Gene, after: Gene) -> List<Exon> {
  claim result == before.layout.exons.filter(exon => not after.layout.exons.has(exon))

  proof rules.exons_are_apart(after.layout)
  earlier = before.layout.exons
  later = after.layout.exons
  var replaced = List<Exon>(), next = 0
  for exon in earlier {
    invariant 0 <= next <= later.size

    while next < later.size and later[next].span.low < exon.span.low {
      invariant next == 0 or later[next - 1].span.low < exon.span.low

      next += 1
    }

    if later.get(next) != exon { replaced.push(exon) }
  }

  replaced
}

// How many of the changes had been made by `revision`.
fn Past.count_at(self, latest: Gene, revision: Revision) -> Size {
  if revision > latest.revision { fail Refusal.future_revision(latest.revision) }
  Size.of(@changes.size - (latest.revision - revision)) else fail Refusal.no_history
}

// The first revisions that follow `after`, or else the oldest one that's kept.
pub fn Past.entries(self, latest: Gene, after: Revision?) -> List<Entry> {
  claim every models: List<Gene> {
    if @keeps(models, latest) {
      from = after else models[0].revision
      succeeds == past_rules.is_kept(models, from)
        and (if succeeds { past_rules.is_page(result, models, from) })
        and (if fails refusal { past_rules.is_reason(refusal, models, from) })
    }
  }

  skip = if after is some(revision) { @count_at(latest, revision) } else { 0 }
  var page = List<Entry>()
  for at in skip..min(skip + max_listed, @changes.size) {
    invariant page.size == at - skip
    invariant every models: List<Gene> {
      if @keeps(models, latest) {
        every row, entry in page {
          past_rules.is_entry(entry, models[skip + row], models[skip + row + 1])
        }
      }
    }

    page.push(@entry(latest, at))
  }

  page
}

fn Past.entry(self, latest: Gene, at: Size) -> Entry {
  proved require at < @changes.size
  claim every models: List<Gene> {
    if @keeps(models, latest) {
      succeeds and past_rules.is_entry(result, models[at], models[at + 1])
    }
  }

  ids_used_after = @changes.get(at + 1)?.ids_used else latest.layout.ids_used

  // Only an altered history says so, and listing all those ids could use up the memory.
  if ids_used_after - @changes[at].ids_used > max_exons { fail Refusal.no_history }

  Entry {
    revision: latest.revision - (@changes.size - 1 - at),
    exons: @changes[at].exon_ids(ids_used_after),
  }
}

fn Change.exon_ids(self, ids_used_after: Size) -> List<ExonId> {
  claim every before: Gene, after: Gene {
    if @is_between(before, after) and ids_used_after == after.layout.ids_used {
      past_rules.are_exons_of(result, before, after)
    }
  }

  var ids = @exons.map(exon => exon.id).sorted()
  spec replaced = ids
  prove every before: Gene, after: Gene {
    if @is_between(before, after) {
      replaced.all_distinct(id => id)
        and (every at in 1..replaced.size { replaced[at - 1] < replaced[at] })
        and every id in replaced { Int(id) <= @ids_used }
    }
  } by {
    rules.exons_are_apart(before.layout)
    prove @exons.all_distinct(exon => exon.id)
  }

  prove every id: ExonId {
    replaced.has(id) == any exon in @exons { exon.id == id }
  }

  for used in @ids_used..ids_used_after {
    invariant ids.size == replaced.size + used - @ids_used and ids[..replaced.size] == replaced
    invariant every at in replaced.size..ids.size {
      Int(ids[at]) == @ids_used + 1 + at - replaced.size
    }

    invariant every id: ExonId {
      ids.has(id) == (replaced.has(id) or @ids_used < Int(id) <= used)
    }

    ids.push(ExonId(used + 1))
  }

  ids
}

pub fn Past.undo_of(self, latest: Gene, range: Revisions) -> Undo {
  claim never panics
  claim every models: List<Gene> {
    if @keeps(models, latest) {
      succeeds == past_rules.can_be_undone(models, range)
        and (if succeeds { result == past_rules.undo_of(models, range) })
        and (if fails refusal { past_rules.is_range_flaw(refusal, models, range) })
    }
  }

  if range.last > latest.revision { fail Refusal.future_revision(latest.revision) }
  if range.first == 1 { fail Refusal.first_revision }
  Undo { before: @gene_at(latest, range.first - 1), after: @gene_at(latest, range.last) }
}

// The gene as it was at `revision`. It's checked now, and not when the history is loaded, so one
// that's been altered there counts as not kept.
pub fn Past.gene_at(self, latest: Gene, revision: Revision) -> Gene {
  claim every models: List<Gene> {
    if @keeps(models, latest) {
      succeeds == past_rules.is_kept(models, revision)
        and (if succeeds { result == past_rules.model_at(models, revision) })
        and (if fails refusal { past_rules.is_reason(refusal, models, revision) })
    }
  }

  layout = @layout_after(latest, @count_at(latest, revision))
  Gene.from_stand_in(SavedGene { chromosome: latest.chromosome, revision, layout })
    else fail Refusal.no_history
}

// The layout that the first `count` changes left.
fn Past.layout_after(self, latest: Gene, count: Size) -> Layout {
  proved require count <= @changes.size
  claim every models: List<Gene> {
    if @keeps(models, latest) { result == models[count].layout }
  }

  var layout = latest.layout
  if @changes.get(count) is some(next) {
    layout.start = next.start
    layout.stop = next.stop
    layout.ids_used = next.ids_used
    layout.exons = @exons_after(latest, count)
  }

  revision = latest.revision - (@changes.size - count)
  if @spans.get(@spans.partition_point(each => each.replaced_at <= revision)) is some(earlier) {
    layout.span = earlier.span
    layout.span_edited_at = earlier.edited_at
  }

  layout
}

// Each exon of that layout was replaced by a later change, or is still in the next whole model. So
// they're picked out by their marks, and none of the models in between is built.
fn Past.exons_after(self, latest: Gene, count: Size) -> List<Exon> {
  proved require count < @changes.size
  claim every models: List<Gene> {
    if @keeps(models, latest) { result == models[count].layout.exons }
  }

  revision = latest.revision - (@changes.size - count)
  whole = @changes[count..].find_where(change => change.untouched is not none)
  end = if whole is some(at) { count + at + 1 } else { @changes.size }

  var exons = List<Exon>()
  if whole is none {
    gather(edit exons, latest.layout.exons, revision, latest.revision)
  }

  for at in reverse count..end {
    invariant if at == end and whole is not none { exons.is_empty() }
    invariant every models: List<Gene> {
      if @keeps(models, latest) and (at < end or whole is none) {
        is_permutation(exons, there_at(models[at].layout.exons, revision))
      }
    }

    @changes[at].take_back(edit exons, revision, had_at: latest.revision - (@changes.size - at))
  }

  exons.sort_by(exon => exon.span.low)
  prove every models: List<Gene> {
    if @keeps(models, latest) { exons == models[count].layout.exons }
  } by {
    sorting_gives_the_model(models[count], exons)
  }

  exons
}

// Those that have been as they are since `revision`.
spec fn there_at(exons: [Exon], revision: Int) -> [Exon] {
  exons.filter(exon => exon.edited_at <= revision)
}

// `found` has the exons from `revision` that this change left, or none if it keeps those itself.
// This adds the rest of those that the gene had just before it, at `had_at`.
fn Change.take_back(self, edit found: List<Exon>, revision: Int, had_at: Int) {
  claim every before: Gene, after: Gene {
    if @is_between(before, after)
        and revision <= had_at
        and had_at == before.revision
        and (if @untouched is none {
          is_permutation(old found, there_at(after.layout.exons, revision))
        } else {
          (old found).is_empty()
        }) {
      is_permutation(found, there_at(before.layout.exons, revision))
    }
  }

  spec given = found
  if @untouched is some(exons) { gather(edit found, exons, revision, had_at) }
  spec kept = found
  gather(edit found, @exons, revision, had_at)
  prove every before: Gene, after: Gene {
    if @is_between(before, after) and revision <= had_at and had_at == before.revision {
      found == kept + there_at(@exons, revision)
        and (if @untouched is not none and given.is_empty() {
          kept == there_at(after.layout.exons, revision)
        })
        and (if is_permutation(kept, there_at(after.layout.exons, revision)) {
          is_permutation(found, there_at(before.layout.exons, revision))
        })
    }
  } by {
    parts_make_the_whole(before, after, revision)
    prove every exon in @exons { exon.edited_at <= had_at }
  }
}

// Adds those that were already there at `revision`, of some exons that the gene had at `had_at`. A
// mark that's later still is from an altered history, and is kept for the checks to find.
fn gather(edit found: List<Exon>, exons: [Exon], revision: Int, had_at: Int) {
  claim if every exon in exons { exon.edited_at <= had_at } {
    found == old found + there_at(exons, revision)
  }

  for exon in exons {
    if exon.edited_at <= revision or exon.edited_at > had_at { found.push(exon) }
  }
}

proof fn parts_make_the_whole(before: Gene, after: Gene, revision: Int) {
  require rules.follows(before, after), revision <= before.revision

  spec replaced = before.layout.exons.filter(exon => not after.layout.exons.has(exon))
  claim there_at(untouched_in(after), revision) == there_at(after.layout.exons, revision)
  claim is_permutation(
    there_at(after.layout.exons, revision) + there_at(replaced, revision),
    there_at(before.layout.exons, revision),
  )

  earlier = before.layout.exons
  later = after.layout.exons
  rules.exons_are_apart(before.layout)
  rules.exons_are_apart(after.layout)
  marks_before_the_last(later, revision, after.revision)
  same_members_sorted(
    untouched_in(after),
    earlier.filter(exon => later.has(exon)),
    (one, other) => one.span.low < other.span.low,
  )
  permutation_partition(earlier, exon => later.has(exon), exon => not later.has(exon))
  permutation_filter(untouched_in(after) + replaced, earlier, exon => exon.edited_at <= revision)
  filter_join(untouched_in(after), replaced, exon => exon.edited_at <= revision)
}

proof fn marks_before_the_last(exons: [Exon], revision: Int, last: Int) {
  require revision < last
  claim there_at(exons.filter(exon => exon.edited_at != last), revision)
    == there_at(exons, revision)
  decreases exons.size

  if exons.size > 0 {
    marks_before_the_last(exons[..exons.size - 1], revision, last)
  }
}

proof fn sorting_gives_the_model(model: Gene, sorted: [Exon]) {
  require is_permutation(sorted, there_at(model.layout.exons, model.revision))
  require sorted.sorted((one, other) => one.span.low < other.span.low)
  claim sorted == model.layout.exons
}
