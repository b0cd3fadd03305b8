// A slow, plain version of the rules for one gene, for tests to compare the server with. It keeps
// every revision and every edit's exons, counts bases one by one, and shares no code with the
// server.
import sim

// `alias` is the id of the exon that it was cut from, or the id that it had before it was brought
// back.
pub data Piece { id: Int, low: Int, high: Int, alias: Int? = none }
pub data Version { pieces: List<Piece>, start: Int, stop: Int, span: (Int, Int) }

pub type Change =
  | move(Int, Int, Int)
  | split(Int, Int, Int)
  | merge(Int, Int)
  | start(Int)
  | stop(Int)
  | span(Int, Int)

pub data Proposal { base: Int, changes: List<Change> }

pub type Verdict = accepted(reply: Text) | bad_phase(exon: Int) | rejected

pub data Reference {
  sign: Text,
  versions: List<Version>,     // Revision n is at n - 1.
  edit_exons: List<Set<Int>>,  // So are the exons of the edit that made it.
  span_edits: List<Bool>,      // And whether that edit set the span.
  last_id: Int,
  order: List<Int>,  // Every id so far, in the order that their exons have to keep.
}

pub fn Reference.new(sign: Str) -> Reference {
  pieces = List.filled_by(5, at => Piece { id: at + 1, low: 16 * at + 8, high: 16 * at + 17 })
  (start, stop) = if sign == "+" { (27, 62) } else { (62, 27) }
  Reference {
    sign,
    versions: [Version { pieces, start, stop, span: (1, 90) }],
    edit_exons: [Set()],
    span_edits: [false],
    last_id: 5,
    order: [1, 2, 3, 4, 5],
  }
}

pub fn Reference.create_line(self) -> Text {
  first = @versions[0]
  exons = first.pieces.map(piece => "{piece.low}-{piece.high}").join(" ")
  "CREATE abc chr1 {@sign} {first.places()} {exons}"
}

fn Version.places(self) -> Text { "{@span.0}-{@span.1} {@start} {@stop}" }

pub fn Proposal.line(self) -> Text {
  steps = @changes.map(change => match change {
    :move(id, low, high) => "move {id} {low}-{high}"
    :split(id, low, high) => "split {id} {low}-{high}"
    :merge(id, next) => "merge {id} {next}"
    :start(position) => "start {position}"
    :stop(position) => "stop {position}"
    :span(low, high) => "span {low}-{high}"
  })

  "EDIT abc {@base} {steps.join("; ")}"
}

pub fn verdict_of(reply: Str) -> Verdict {
  match reply.words().list() {
    ["OK", ..] => :accepted(reply)
    ["ERR", "phase", "exon", id, ..] => :bad_phase(number(id))
    ["ERR", "syntax" | "unavailable" | "unknown" | "no-gene"] => panic("unexpected {reply}")
    ["ERR", ..] => :rejected
    else => panic("not a reply: {reply}")
  }
}

pub fn Reference.revision(self) -> Int { @versions.size }

// The reply to a GET.
pub fn Reference.reply(self) -> Text { @reply_at(@revision()) }

pub fn Reference.reply_at(self, revision: Int) -> Text {
  now = @versions[revision - 1]
  exons = now.pieces.map(piece => "{piece.id}:{piece.low}-{piece.high}:{@phase(now, piece)}")
  "OK abc {revision} chr1 {@sign} {now.places()} {exons.join(" ")}"
}

pub fn Reference.history(self, after: Int) -> Text {
  entries = @edit_exons[after..].first_items(100)
  var text = "OK {entries.size}"
  for at, ids in entries {
    text.add(" {after + at + 1}:{ids.keys().sorted().map(id => "{id}").join(",")}")
  }

  text
}

pub fn Reference.judge(edit self, proposal: Proposal) -> Verdict {
  if proposal.base > @revision() { return :rejected }

  now = copy @versions[@revision() - 1]
  var exons = exons_of(proposal, now) else return :rejected
  if @edit_exons[proposal.base..].any(other => other.has_any(exons)) { return :rejected }

  sets_span = proposal.changes.any(change => change is :span(_, _))
  if sets_span and @span_edits[proposal.base..].has(true) { return :rejected }

  var next = now, last_id = @last_id
  for change in proposal.changes {
    if not apply(edit next, change, edit last_id) { return :rejected }
  }

  if not @is_well_formed(next) or not pieces_outside(next).is_empty() { return :rejected }

  for id in @last_id + 1..=last_id { exons.add(id) }

  for piece in if @sign == "+" { next.pieces.list() } else { next.pieces.reversed() } {
    is_shifted = not exons.has(piece.id) and @phase(next, piece) != @phase(now, piece)
    ends_mid_codon = piece.low <= next.stop <= piece.high and coding_bases(next).size % 3 != 0
    if is_shifted or ends_mid_codon { return :bad_phase(@alias_or_id(piece)) }
  }

  for at, piece in next.pieces {
    if piece.id > @last_id { @place_after(next.pieces[at - 1].id, piece.id) }
  }

  @versions.push(next)
  @edit_exons.push(exons)
  @span_edits.push(sets_span)
  @last_id = last_id
  :accepted(@reply())
}

// What a rejection calls an exon.
fn Reference.alias_or_id(self, piece: Piece) -> Int {
  if piece.id <= @last_id { piece.id } else { piece.alias else panic("a new exon has an alias") }
}

fn Reference.place_after(edit self, earlier: Int, id: Int) {
  @order.insert(@place_of(earlier) + 1, id)
}

fn Reference.place_of(self, id: Int) -> Int { @order.find(id) else panic("no exon {id}") }

// Says whether `reply` is right for an undo of these revisions, and applies it if it's accepted.
pub fn Reference.judge_undo(edit self, first: Int, last: Int, reply: Str) -> Bool {
  if first == 1 or last > @revision() { return reply.starts_with("ERR revision ") }

  theirs = Set.of(@edit_exons[first - 1..last].flat_map(ids => ids.keys()))
  var exons = Set.of(@versions[last - 1].pieces.map(piece => piece.id)).intersection(theirs)
  clashes = exons.filter(id => @edit_exons[last..].any(other => other.has(id)))
  if not clashes.is_empty() {
    return clashes.any(id => reply.starts_with("ERR conflict exon {id} "))
  }

  sets_span = @span_edits[first - 1..last].has(true)
  if sets_span and @span_edits[last..].has(true) {
    return reply.starts_with("ERR conflict the span ")
  }

  then = copy @versions[first - 2]
  now = copy @versions[@revision() - 1]
  var draft = self, next = now
  next.pieces.retain(piece => not exons.has(piece.id))
  for piece in then.pieces.filter(each => theirs.has(each.id)) {
    var id = piece.id
    if not exons.has(id) {
      draft.last_id += 1
      id = draft.last_id
      draft.place_after(piece.id, id)
      exons.add(id)
    }

    next.pieces.push(Piece { ..piece, id, alias: piece.id })
  }

  next.pieces.sort_by(piece => draft.place_of(piece.id))
  if @versions[first - 1..last].any(each => each.start != then.start) { next.start = then.start }
  if @versions[first - 1..last].any(each => each.stop != then.stop) { next.stop = then.stop }
  if sets_span { next.span = then.span }

  var refusals = pieces_outside(next).map(piece => "ERR outside exon {@alias_or_id(piece)} ")
  if not @is_well_formed(next) { refusals.push("ERR overlap ") }
  if not refusals.is_empty() {
    return last < @revision() and refusals.any(refusal => reply.starts_with(refusal))
  }

  draft.versions.push(next)
  draft.edit_exons.push(exons)
  draft.span_edits.push(sets_span)
  self = draft
  reply == @reply() and next.pieces.all(piece => {
    exons.has(piece.id)
      or (@phase(next, piece) == @phase(now, piece)
        and coding_part(next, piece) == coding_part(now, piece))
  })
}

// Returns none if the proposal names an exon that the version doesn't have.
fn exons_of(proposal: Proposal, version: Version) -> Set<Int>? {
  var ids = Set<Int>()
  for change in proposal.changes {
    match change {
      :move(id, _, _) | :split(id, _, _) => ids.extend([id])
      :merge(id, next) => ids.extend([id, next])
      :start(position) => ids.extend(ids_between(version, version.start, position))
      :stop(position) => ids.extend(ids_between(version, version.stop, position))
      :span(_, _) => {}
    }
  }

  if ids.all(id => version.pieces.any(piece => piece.id == id)) { ids } else { none }
}

fn ids_between(version: Version, from: Int, to: Int) -> List<Int> {
  passed = version.pieces.filter(piece => bases(piece).any(base => is_between(base, from, to)))
  passed.map(piece => piece.id)
}

fn apply(edit version: Version, change: Change, edit last_id: Int) -> Bool {
  edit pieces = version.pieces
  match change {
    :move(id, low, high) => {
      at = pieces.find_where(piece => piece.id == id) else return false
      pieces[at] = Piece { id, low, high }
    }
    :split(id, low, high) => {
      at = pieces.find_where(piece => piece.id == id) else return false
      if not (pieces[at].low < low and high < pieces[at].high) { return false }
      last_id += 1
      pieces.insert(at + 1, Piece { id: last_id, low: high + 1, high: pieces[at].high, alias: id })
      pieces[at].high = low - 1
    }
    :merge(id, next) => {
      at = pieces.find_where(piece => piece.id == id) else return false
      if pieces.get(at + 1)?.id != next or pieces[at + 1].low <= pieces[at].high { return false }
      gone = pieces.remove(at + 1)
      pieces[at].high = gone.high
    }
    :start(position) => version.start = position
    :stop(position) => version.stop = position
    :span(low, high) => version.span = (low, high)
  }

  true
}

fn Reference.is_well_formed(self, version: Version) -> Bool {
  exonic = version.pieces.flat_map(bases)
  exonic.is_sorted()
    and Set.of(exonic).size == exonic.size
    and exonic.has(version.start)
    and exonic.has(version.stop)
    and not @is_upstream(version.stop, version.start)
}

fn pieces_outside(version: Version) -> List<Piece> {
  (low, high) = version.span
  version.pieces.filter(piece => not bases(piece).all(base => low <= base <= high))
}

fn Reference.is_upstream(self, base: Int, other: Int) -> Bool {
  if @sign == "+" { base < other } else { base > other }
}

fn Reference.phase(self, version: Version, piece: Piece) -> Int {
  coding_bases(version).count(base => bases(piece).all(own => @is_upstream(base, own))) % 3
}

fn coding_bases(version: Version) -> List<Int> {
  version.pieces.flat_map(piece => coding_part(version, piece))
}

fn coding_part(version: Version, piece: Piece) -> List<Int> {
  bases(piece).filter(base => is_between(base, version.start, version.stop))
}

fn bases(piece: Piece) -> List<Int> {
  List.filled_by(piece.high - piece.low + 1, at => piece.low + at)
}

fn is_between(base: Int, from: Int, to: Int) -> Bool { from <= base <= to or to <= base <= from }

// Makes up an edit that a curator who saw `seen` at revision `base` might send. Many are valid.
pub fn Proposal.draw(base: Int, seen: Version) -> Proposal {
  Proposal { base, changes: List.filled_by(sim.one_of([1, 1, 1, 2, 3]), _ => draw_change(seen)) }
}

// An edit that shrinks an exon, or two that it merges, and puts that anywhere between its
// neighbors. Those leave room for others to move into, and be in the way of an undo.
pub fn Proposal.draw_jump(base: Int, seen: Version) -> Proposal {
  pieces = seen.pieces
  at = Sim.below(pieces.size)
  end = if at + 1 < pieces.size and Sim.below(4) == 0 { at + 1 } else { at }
  from = (pieces.get(at - 1)?.high else seen.span.0 - 1) + 1
  to = (pieces.get(end + 1)?.low else seen.span.1 + 1) - 1
  size = (pieces[at..end + 1].flat_map(bases).size - 1) % 3 + 1
  low = from + Sim.below(to - from + 2 - size)

  var changes: List<Change> = [:move(pieces[at].id, low, low + size - 1)]
  if end > at { changes.insert(0, :merge(pieces[at].id, pieces[end].id)) }
  Proposal { base, changes }
}

// The same as `draw`, for the model in a reply.
pub fn Proposal.draw_from(reply: Str) -> Proposal {
  words = reply.words().list()
  pieces = words[8..].map(word => {
    numbers = word.replace("-", ":").split(':').map(number)
    Piece { id: numbers[0], low: numbers[1], high: numbers[2] }
  })

  ends = words[5].split('-').map(number)
  Proposal.draw(number(words[2]), Version {
    pieces,
    start: number(words[6]),
    stop: number(words[7]),
    span: (ends[0], ends[1]),
  })
}

fn number(word: Str) -> Int { word.to_int() else panic("not a number: {word}") }

fn draw_change(seen: Version) -> Change {
  at = Sim.below(seen.pieces.size)
  Piece { id, low, high, .. } = seen.pieces[at]
  inside = low + Sim.below(high - low + 1)
  match Sim.below(9) {
    0 => :split(id, inside, inside + sim.one_of([0, 2, 2]))
    1 => :merge(id, seen.pieces[(at + 1) % seen.pieces.size].id)
    2 => :start(sim.one_of([inside, nudge(seen.start)]))
    3 => :stop(sim.one_of([inside, nudge(seen.stop)]))
    4 | 5 => {
      // It's often right at the outermost exons, where it's in the way of a move or an undo.
      lowest = sim.one_of([seen.span.0, seen.pieces[0].low])
      highest = sim.one_of([seen.span.1, seen.pieces[seen.pieces.size - 1].high])
      ends = [nudge(lowest), nudge(highest)].sorted()
      :span(ends[0], ends[1])
    }
    else => {
      ends = [nudge(low), nudge(high)].sorted()
      :move(id, ends[0], ends[1])
    }
  }
}

fn nudge(position: Int) -> Int {
  max(position + sim.one_of([0, 0, 0, 3, -3, 6, -6, 1, -1]), 1)
}
