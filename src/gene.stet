// One gene's model.
import bytes { Bytes }
import ./coordinates { Position, Span, Strand }
import ./layout { Exon, ExonId, Layout }

// The name of a gene or a chromosome.
pub type Name = Text where 1 <= it.size <= 64 and it.bytes.all(byte => byte is '!'..='~')

pub type Revision = Int where it >= 1

// A new model as a curator describes it.
pub data Outline {
  chromosome: Name,
  strand: Strand,
  span: Span,
  start: Position,
  stop: Position,
  exons: List<Span>,
}

pub type Gene {
  pub readonly chromosome: Name,
  pub readonly revision: Revision,
  pub readonly layout: Layout,
}

pub Gene is Bytes

// The exons get the ids 1, 2, 3 and so on.
pub fn Gene.new(outline: Outline) -> Gene {
  Outline { chromosome, strand, span, start, stop, exons: spans } = outline
  exons = List.filled_by(spans.size, at => Exon { id: ExonId(at + 1), span: spans[at] })
  var layout = Layout { strand, span, start, stop, exons }
  layout.check_shape()
  layout.set_phases()
  Gene { chromosome, revision: 1, layout }
}
