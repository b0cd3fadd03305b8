// A crowd's refused undos mustn't hold up another curator, or the start after a kill.
import net
import tasks
import ./driver { Client, Server, check_start, even_exons }

const time_limit = 5s

// Shortens every `stride`th of the 1,000 exons, from the id `first`.
fn moves(first: Int, stride: Int) -> Text {
  var steps = List<Text>()
  for id in first..=1000 by stride { steps.push("move {id} {100 * id - 99}-{100 * id - 60}") }

  steps.join("; ")
}

// Has 250 clients each send `request` 16 times at once.
fn crowd_on(port: net.Port, request: Str) -> List<Client> {
  crowd = List.filled_by(250, _ => Client.new(port))
  for client in crowd { client.socket.add("{request}\n".repeat(16)) }

  _ = tasks.sleep(100ms)
  crowd
}

fn check_time(began: MonotonicTime, what: Str) {
  time = Clock.monotonic() - began
  Console.print("{what} took {time}")
  if time >= time_limit { panic("that's too long") }
}

// Makes these edits to a gene of 1,000 exons, and then has the crowd ask for `request`.
fn try_crowd(name: Str, edits: [Text], request: Str, reply: Str) {
  server = Server.start(name)
  var curator = Client.new(server.port)
  check_start(curator.ask("CREATE big chr1 + 1-100000 1 3 {even_exons(1000)}"), "OK big 1 ")
  for done, steps in edits {
    check_start(curator.ask("EDIT big {done + 1} {steps}"), "OK big ")
  }

  listing = "OK 1 big {edits.size + 1}"
  var crowd = crowd_on(server.port, request)
  asked_at = Clock.monotonic()
  check_start(curator.ask("LIST chr1"), listing)
  check_time(asked_at, "{name}: LIST")

  server.kill()
  started_at = Clock.monotonic()
  restarted = Server.start(name)
  curator = Client.new(restarted.port)
  check_start(curator.ask("LIST chr1"), listing)
  check_time(started_at, "{name}: the start")

  crowd = crowd_on(restarted.port, request)
  for edit client in crowd {
    for _ in 0..16 { check_start(client.reply(), reply) }
  }
}

// An undo's work depends on how many exons it takes back, how many stay between those, whether they
// were removed, and how many revisions have to be gone through to reach its own. Each of these is
// refused by the last check that it can reach.
fn main() {
  narrow: List<Text> = ["span 1-99940"]
  outside = "ERR outside exon 1000 isn't within the gene"
  try_crowd("every-exon", [moves(1, 1)] + narrow, "UNDO big 2", outside)
  try_crowd("every-other", [moves(2, 2)] + narrow, "UNDO big 2", outside)

  merges = List.filled_by(500, at => "merge {2 * at + 1} {2 * at + 2}").join("; ")
  try_crowd("removed", ["{merges}; move 999 99801-99940"] + narrow, "UNDO big 2", outside)

  // No revision is more than 99 from one that's kept whole.
  far_back = [moves(2, 2)] + List.filled(97, moves(1, 2)) + narrow
  try_crowd("far-back", far_back, "UNDO big 2", outside)
  try_crowd("conflict", List.filled(99, moves(1, 1)), "UNDO big 2", "ERR conflict exon 1 ")
}
