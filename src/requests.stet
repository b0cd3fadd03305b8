// Parses the lines that clients send. README.md describes them.
import ./coordinates { Position, Span, Strand }
import ./gene { Name, Outline }
import ./genome { Request }
import ./layout { ExonId, Revision, Revisions }
import ./steps { Step, Steps }

pub fn parse(line: [u8]) -> Request? {
  words = (try line.utf8()).words().list()
  match words {
    ["GET", name] => :look_up(:get(try Name.of(name)))
    ["GET", name, revision] => :look_up(:get_at(try Name.of(name), try parse_revision(revision)))
    ["HISTORY", name] => :look_up(:history(try Name.of(name), none))
    ["HISTORY", name, after] => :look_up(:history(try Name.of(name), try parse_revision(after)))
    ["LIST", chromosome] => :look_up(:list(try Name.of(chromosome), 0))
    ["LIST", chromosome, skip] => {
      :look_up(:list(try Name.of(chromosome), try Size.of(try skip.parse_digits(10))))
    }
    ["CREATE", name, ..] => :execute(:create(try Name.of(name), try parse_outline(words[2..])))
    ["EDIT", name, base, ..] => {
      :execute(:revise(try Name.of(name), try parse_revision(base), try parse_steps(words[3..])))
    }
    ["UNDO", name, range] => :execute(:undo(try Name.of(name), try parse_revisions(range)))
    else => none
  }
}

fn parse_outline(words: [Str]) -> Outline? {
  [chromosome, sign, span, start, stop, ..] = words else return none
  var exons = List<Span>()
  for word in words[5..] { exons.push(try parse_span(word)) }

  Outline {
    chromosome: try Name.of(chromosome),
    strand: try Strand.all.first_where(strand => strand.sign == sign),
    span: try parse_span(span),
    start: try parse_position(start),
    stop: try parse_position(stop),
    exons,
  }
}

fn parse_steps(words: [Str]) -> Steps? {
  var steps = List<Step>()
  for step in words.join(" ").split(';') { steps.push(try parse_step(step)) }

  Steps.of(steps)
}

fn parse_step(text: Str) -> Step? {
  match text.words().list() {
    ["move", id, span] => :move(try parse_id(id), try parse_span(span))
    ["split", id, intron] => :split(try parse_id(id), try parse_span(intron))
    ["merge", id, next] => :merge(try parse_id(id), try parse_id(next))
    ["start", position] => :start(try parse_position(position))
    ["stop", position] => :stop(try parse_position(position))
    ["span", span] => :span(try parse_span(span))
    else => none
  }
}

fn parse_revision(word: Str) -> Revision? { Revision.of(try word.parse_digits(10)) }

fn parse_revisions(word: Str) -> Revisions? {
  (from, to) = word.cut('-')
  first = try parse_revision(from)
  last = try parse_revision(to else from)
  if first <= last { Revisions { first, last } } else { none }
}

fn parse_id(word: Str) -> ExonId? { ExonId.of(try word.parse_digits(10)) }

fn parse_position(word: Str) -> Position? { Position.of(try word.parse_digits(10)) }

fn parse_span(word: Str) -> Span? {
  (first, second) = word.cut('-')
  low = try parse_position(first)
  high = try parse_position(try second)
  if low <= high { Span { low, high } } else { none }
}
