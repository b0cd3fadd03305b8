// Lets a test talk to a Genome in the protocol's own words, with no server in between.
import ./genome { Genome, Reply }
import ./replies
import ./requests

// Returns the reply to a line, without its newline.
pub fn ask(edit genome: Genome, line: Str) -> Text {
  request = requests.parse(line) else return replies.bad_syntax.trim()
  reply: Reply = match request {
    :execute(command) => :answered(genome.execute(command)) catch refusal { :refused(refusal) }
    :look_up(query) => :looked_up(genome.look_up(query))
  }

  replies.text(reply).trim()
}
