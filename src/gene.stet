// One gene's model.
import bytes { Bytes }
import ./coordinates { Position, Span, Strand }

// The name of a gene or a chromosome.
pub type Name = Text where 1 <= it.size <= 64 and it.bytes.all(byte => byte is '!'..='~')

pub type Revision = Int where it >= 1

// A new model as a curator describes it. The coding region runs from `start`, the first base of the
// start codon, to `stop`, the last base of the stop codon.
pub data Outline {
  chromosome: Name,
  strand: Strand,
  span: Span,
  start: Position,
  stop: Position,
  exons: List<Span>,
}

pub type Gene { pub readonly revision: Revision, pub readonly outline: Outline }

pub Gene is Bytes

pub fn Gene.new(outline: Outline) -> Gene { Gene { revision: 1, outline } }
