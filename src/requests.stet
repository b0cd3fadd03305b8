// Parses the lines that clients send. README.md describes them.
import ./coordinates { Position, Span, Strand }
import ./gene { Name, Outline }
import ./genome { Request }

pub fn parse(line: [u8]) -> Request? {
  words = (try line.utf8()).words().list()
  match words {
    ["GET", name] => :look_up(:get(try Name.of(name)))
    ["CREATE", name, ..] => :execute(:create(try Name.of(name), try parse_outline(words[2..])))
    else => none
  }
}

fn parse_outline(words: [Str]) -> Outline? {
  [chromosome, sign, span, start, stop, ..] = words else return none
  var exons = List<Span>()
  for word in words[5..] { exons.push(try parse_span(word)) }

  Outline {
    chromosome: try Name.of(chromosome),
    strand: try Strand.all.first_where(strand => strand.sign == sign),
    span: try parse_span(span),
    start: try parse_position(start),
    stop: try parse_position(stop),
    exons,
  }
}

fn parse_position(word: Str) -> Position? { Position.of(try word.parse_digits(10)) }

fn parse_span(word: Str) -> Span? {
  (first, second) = word.cut('-')
  low = try parse_position(first)
  high = try parse_position(try second)
  if low <= high { Span { low, high } } else { none }
}
