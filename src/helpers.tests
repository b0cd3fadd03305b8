// What several modules' tests share: some genes, and ways to talk to a Genome in the protocol's own
// words, with no server in between.
import bytes { Bytes }
import ./gene { Gene, Name }
import ./genome { Genome, Reply }
import ./past { Past }
import ./replies
import ./requests

// The three revisions of a gene that many tests start from.
pub const abc_requests: List<Text> = [
  "CREATE abc chr1 + 1-1000 151 560 101-200 301-400 501-600",
  "EDIT abc 1 split 2 311-340",
  "EDIT abc 1 move 3 501-650; stop 620",
]

// A gene whose span ends at its outermost exons, and four edits that change that.
pub const utr_requests: List<Text> = [
  "CREATE utr chr2 + 101-600 151 560 101-200 301-400 501-600",
  "EDIT utr 1 move 1 51-200; span 51-600",
  "EDIT utr 2 span 51-900",
  "EDIT utr 2 move 3 501-700",
  "EDIT utr 4 span 1-10; span 51-650; move 3 501-650",
]

// Creates the gene `big`, with the most exons that a gene can have. Each has `size` bases and is
// followed by `gap` more.
pub fn create_big(size: Int = 1, gap: Int = 0, stop: Int = 3) -> Text {
  stride = size + gap
  exons = List.filled_by(1000, at => "{stride * at + 1}-{stride * at + size}").join(" ")
  "CREATE big chr1 + 1-{1000 * stride} 1 {stop} {exons}"
}

pub fn genome_after(lines: [Text]) -> Genome {
  var genome = Genome.new()
  for line in lines {
    reply = ask(edit genome, line)
    if not reply.starts_with("OK ") { panic("{line} got {reply}") }
  }

  genome
}

// Returns the reply to a line, without its newline.
pub fn ask(edit genome: Genome, line: Str) -> Text {
  request = requests.parse(line) else return replies.bad_syntax.trim()
  reply: Reply = match request {
    :execute(command) => :answered(genome.execute(command)) catch refusal { :refused(refusal) }
    :look_up(query) => :looked_up(genome.look_up(query))
  }

  replies.text(reply).trim()
}

// Returns a model's revision, start, stop and exons, or else the refusal, which must change
// nothing.
pub fn ask_briefly(edit genome: Genome, line: Str) -> Text {
  before = genome
  reply = ask(edit genome, line)
  if reply.starts_with("ERR") {
    if genome != before { panic("a refused request changed the genome") }
    return reply
  }

  words = reply.words().list()
  "r{words[2]} {words[6..].join(" ")}"
}

// A Genome's fields without its claims, for a test to alter.
pub data SavedGenome is Bytes {
  genes: Map<Name, Gene>,
  names_by_chromosome: Map<Name, List<Name>>,
  pasts: Map<Name, Past>,
}

pub fn SavedGenome.of(genome: Genome) -> SavedGenome {
  bytes.try_decode<SavedGenome>(bytes.encode(genome)) else panic("it has the same fields")
}

// Returns none if the checks at start-up refuse it.
pub fn SavedGenome.load(self) -> Genome? { bytes.try_decode<Genome>(bytes.encode(self)) }
