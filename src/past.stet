// A gene's earlier revisions. They're kept apart from its latest model, which every reply copies,
// and each is kept as what the next one changed. This file has that saved form, and adds to it.
part history, rebuild, rebuild_lemmas

import bytes { Bytes }
import ./coordinates { Position, Span }
import ./gene { Gene, SavedGene }
import ./layout { Exon, ExonId, Layout, Revision, Revisions, max_exons }
import ./past_rules
import ./refusal { Refusal }
import ./rules
import ./undo { Undo }

// This often, a revision is kept whole, so that no read has to go back through more changes.
const whole_interval = 100

// What one revision replaced.
data Change {
  start: Position,
  stop: Position,
  ids_used: Size,
  exons: List<Exon>,              // those that it touched or removed, as they were
  untouched: List<Exon>? = none,  // the rest, if the model is kept whole
}

// A span that the gene had until the revision `replaced_at`. These are kept apart from the changes,
// since a read skips most of those, and the whole models that earlier builds saved have no span.
data EarlierSpan { span: Span, edited_at: Revision, replaced_at: Revision }

// The last change made the gene's latest revision. A gene that was saved before there was any
// history has none for its earlier revisions.
pub type Past { changes: List<Change> = [], spans: List<EarlierSpan> = [] }

pub Past is Bytes

pub fn Past.new() -> Past { Past {} }

pub fn Past.size(self) -> Size { @changes.size }

// These are the models that were recorded, from the oldest that's kept up to the latest.
pub spec fn Past.keeps(self, models: [Gene], latest: Gene) -> Bool {
  models.size == @changes.size + 1
    and models[@changes.size] == latest
    and (every at, model in models {
      model.revision == latest.revision - (@changes.size - at) and rules.is_same_gene(model, latest)
    })
    and every at, change in @changes { change.is_between(models[at], models[at + 1]) }
    and @keeps_spans(models, latest)
}

// A model has the first span that was replaced after it, or else the latest.
spec fn Past.keeps_spans(self, models: [Gene], latest: Gene) -> Bool {
  (every earlier in @spans { earlier.replaced_at <= latest.revision }) and every model in models {
    every next in 0..=@spans.size {
      if next > 0 and @spans[next - 1].replaced_at > model.revision {
        true
      } else if @spans.get(next) is some(earlier) {
        earlier.replaced_at <= model.revision
          or (earlier.span, earlier.edited_at) == (model.layout.span, model.layout.span_edited_at)
      } else {
        rules.has_same_span(model.layout, latest.layout)
      }
    }
  }
}

spec fn Change.is_between(self, before: Gene, after: Gene) -> Bool {
  Layout { start, stop, ids_used, exons, .. } = before.layout
  (@start, @stop, @ids_used) == (start, stop, ids_used)
    and rules.follows(before, after)
    and @exons == exons.filter(exon => not after.layout.exons.has(exon))
    and (@untouched is none or @untouched == untouched_in(after))
}

spec fn untouched_in(gene: Gene) -> [Exon] {
  gene.layout.exons.filter(exon => exon.edited_at != gene.revision)
}

// Keeps `before`, which an accepted edit has turned into `after`.
pub fn Past.record(edit self, before: Gene, after: Gene) {
  proved require rules.follows(before, after)
  claim @size() == old @size() + 1
  claim every models: List<Gene> {
    if (old self).keeps(models, before) { @keeps(models + [after], after) }
  }

  Layout { span, span_edited_at, start, stop, ids_used, .. } = before.layout
  var change = Change { start, stop, ids_used, exons: replaced_exons(before, after) }
  if after.revision % whole_interval == 0 {
    change.untouched = after.layout.exons.filter(exon => exon.edited_at != after.revision)
  }

  @changes.push(change)
  if after.layout.span_edited_at == after.revision {
    @spans.push(EarlierSpan { span, edited_at: span_edited_at, replaced_at: after.revision })
  }

  // The proof is slow unless the spans are taken by themselves.
  prove every models: List<Gene> {
    if (old self).keeps(models, before) { @keeps_spans(models + [after], after) }
  }
}

// This takes one pass over both models, since every edit waits for it.
fn replaced_exons(before: Gene, after: Gene) -> List<Exon> {
  claim result == before.layout.exons.filter(exon => not after.layout.exons.has(exon))

  proof rules.exons_are_apart(after.layout)
  earlier = before.layout.exons
  later = after.layout.exons
  var replaced = List<Exon>(), next = 0
  for exon in earlier {
    invariant 0 <= next <= later.size

    while next < later.size and later[next].span.low < exon.span.low {
      invariant next == 0 or later[next - 1].span.low < exon.span.low

      next += 1
    }

    if later.get(next) != exon { replaced.push(exon) }
  }

  replaced
}

// The revision that the first `count` changes left, which the change at that index replaced.
fn Past.revision_after(self, latest: Gene, count: Size) -> Int {
  proved require count <= @changes.size

  latest.revision - (@changes.size - count)
}

// The other way around: how many of the changes had been made by `revision`.
fn Past.count_at(self, latest: Gene, revision: Revision) -> Size {
  if revision > latest.revision { fail Refusal.future_revision(latest.revision) }
  Size.of(@changes.size - (latest.revision - revision)) else fail Refusal.no_history
}
