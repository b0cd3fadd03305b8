// Lets a test talk to a Genome in the protocol's own words, with no server in between.
import ./genome { Genome, Reply }
import ./replies
import ./requests

// The three revisions of a gene that many tests start from.
pub const abc_requests: List<Text> = [
  "CREATE abc chr1 + 1-1000 151 560 101-200 301-400 501-600",
  "EDIT abc 1 split 2 311-340",
  "EDIT abc 1 move 3 501-650; stop 620",
]

// A gene whose span ends at its outermost exons, and four edits that change that.
pub const utr_requests: List<Text> = [
  "CREATE utr chr2 + 101-600 151 560 101-200 301-400 501-600",
  "EDIT utr 1 move 1 51-200; span 51-600",
  "EDIT utr 2 span 51-900",
  "EDIT utr 2 move 3 501-700",
  "EDIT utr 4 span 1-10; span 51-650; move 3 501-650",
]

pub fn genome_after(lines: [Text]) -> Genome {
  var genome = Genome.new()
  for line in lines {
    reply = ask(edit genome, line)
    if not reply.starts_with("OK ") { panic("{line} got {reply}") }
  }

  genome
}

// Returns the reply to a line, without its newline.
pub fn ask(edit genome: Genome, line: Str) -> Text {
  request = requests.parse(line) else return replies.bad_syntax.trim()
  reply: Reply = match request {
    :execute(command) => :answered(genome.execute(command)) catch refusal { :refused(refusal) }
    :look_up(query) => :looked_up(genome.look_up(query))
  }

  replies.text(reply).trim()
}
