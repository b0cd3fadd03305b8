// One gene's model, and the rule for accepting an edit to it. Other modules can't write its fields.
import bytes { Bytes }
import ./coordinates { Position, Span, Strand }
import ./layout { Exon, ExonId, Layout, Revision }
import ./refusal { Refusal }
import ./steps { Steps }

// The name of a gene or a chromosome.
pub type Name = Text where 1 <= it.size <= 64 and it.bytes.all(byte => byte is '!'..='~')

// A new model as a curator describes it.
pub data Outline {
  chromosome: Name,
  strand: Strand,
  span: Span,
  start: Position,
  stop: Position,
  exons: List<Span>,
}

pub type Gene {
  pub readonly chromosome: Name,
  pub readonly revision: Revision,
  pub readonly layout: Layout,
}

pub Gene is Bytes

// The exons get the ids 1, 2, 3 and so on.
pub fn Gene.new(outline: Outline) -> Gene {
  Outline { chromosome, strand, span, start, stop, exons: spans } = outline
  exons =
    List.filled_by(spans.size, at => Exon { id: ExonId(at + 1), span: spans[at], edited_at: 1 })
  var layout = Layout { strand, span, start, stop, exons, ids_used: exons.size }
  layout.check_shape()
  layout.set_phases(revision: 1)
  Gene { chromosome, revision: 1, layout }
}

// Applies an edit from a curator who last saw the revision `base`.
pub fn Gene.apply(edit self, base: Revision, steps: Steps) {
  if base > @revision { fail Refusal.future_revision(@revision) }
  @check_ids(steps)

  revision = @revision + 1
  var draft = @draft_for(base, steps)
  for step in steps { step.apply(edit draft) }

  draft.check_shape()
  draft.set_phases(revision)
  @layout = draft
  @revision = revision
}

// A step can't name an exon that its own edit creates. The curator would have to guess its id, and
// someone else's split could make that guess name a different exon.
fn Gene.check_ids(self, steps: Steps) {
  for step in steps {
    for id in step.named_exons() {
      if Int(id) > @layout.ids_used { fail Refusal.no_exon(id) }
    }
  }
}

// Returns a copy of the layout in which the edit's exons are marked with the next revision. Fails
// if another edit has marked one of them since `base`.
fn Gene.draft_for(self, base: Revision, steps: Steps) -> Layout {
  var draft = @layout
  for edit exon in draft.exons {
    if not steps.any(step => step.touches(exon, @layout)) { continue }
    if exon.edited_at > base { fail Refusal.conflict(exon.id, exon.edited_at) }
    exon.edited_at = @revision + 1
  }

  draft
}
