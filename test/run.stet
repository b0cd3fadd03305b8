// Runs the built server, for what a simulation can't show: real sockets, the largest requests and
// many clients.
import net
import tasks
import ./driver { Client, Server, check_start }

const max_line_bytes = 64 << 10
const far = 999_999_000_000  // Positions up here have the most digits.

fn big_exon(id: Int, extra_bases: Int) -> Text {
  "{far + 100 * id}-{far + 100 * id + 29 + extra_bases}"
}

fn big_exons() -> Text { List.filled_by(1000, at => big_exon(at + 1, 0)).join(" ") }

// Creates a gene with the most exons, and sends it the longest edit and one a byte longer.
fn try_largest_requests(port: net.Port) {
  var client = Client.new(port)
  place = "chr1 + 1-1000000000000 {far + 100} {far + 100_029}"
  check_start(client.ask("CREATE big {place} {big_exons()}"), "OK big 1 ")

  steps = List.filled(8000, "stop 1").join(";")
  longest = "EDIT big 1 {steps};stop {far + 100_029}".pad_end(max_line_bytes - 1)
  check_start(client.ask(longest), "OK big 2 ")
  check_start(client.ask("{longest} "), "ERR syntax")
}

// Each client edits a different exon, from the same revision.
fn try_many_curators(port: net.Port) {
  var clients = List<Client>(), revisions = List<Int>()
  for _ in 0..250 { clients.push(Client.new(port)) }
  for at, client in clients {
    client.socket.add("EDIT big 2 move {at + 1} {big_exon(at + 1, 3)}\n")
  }

  for edit client in clients {
    reply = client.reply()
    revisions.push(reply.words().get(2)?.to_int() else panic("refused: {reply}"))
  }

  if revisions.sorted() != List.filled_by(250, at => at + 3) { panic("wrong revisions") }
}

// Each of these undos removes 999 exons and brings back as many, so they make the longest history.
fn try_largest_history(port: net.Port) {
  var client = Client.new(port)
  first = client.ask("CREATE long chr2 + 1-1000000000000 {far + 100} {far + 102} {big_exons()}")
  merges = List.filled_by(999, at => "merge 1 {at + 2}").join(";")
  check_start(client.ask("EDIT long 1 {merges}"), "OK long 2 ")
  check_start(client.ask("UNDO long 2"), "OK long 3 ")
  for last in 3..=110 {
    check_start(client.ask("UNDO long 2-{last}"), "OK long {last + 1} ")
  }

  history = client.ask("HISTORY long 11")
  check_start(history, "OK 100 12:1,8993,8994,")
  if history.count(",") != 100 * 1998 { panic("the history left out some exons") }

  // Two of these replies are more than may wait for a client.
  client.socket.add("HISTORY long 11\n".repeat(20) + "GET long 1\n")
  _ = tasks.sleep(1s)
  for _ in 0..20 { check_start(client.reply(), history) }
  check_start(client.reply(), first)
}

// Sends the most span steps that fit in a line to a gene with the most exons, and undoes them.
fn try_longest_span_edit(port: net.Port) {
  var client = Client.new(port)
  first = client.ask("CREATE wide chr2 + 1-1000000000000 {far + 100} {far + 102} {big_exons()}")
  span = "{far + 100}-{far + 100_029}"
  narrowed = first.replace("wide 1 chr2 + 1-1000000000000", "wide 2 chr2 + {span}")
  check_start(client.ask("EDIT wide 1 {"span 1-1;".repeat(7277)}span {span}"), narrowed)
  check_start(client.ask("UNDO wide 2"), first.replace("wide 1", "wide 3"))
  check_start(client.ask("GET wide 2"), narrowed)
  check_start(client.ask("HISTORY wide"), "OK 2 2: 3:")
}

// A client that never reads is disconnected, and what it did get has no gaps.
fn try_stalled_listener(port: net.Port) {
  name = "n".repeat(64)
  edit_count = 80_000  // Their notices overflow both the system's buffers and the server's.
  var editor = Client.new(port), listener = Client.new(port)
  check_start(listener.ask("CREATE {name} {name} + 1-9 1 3 1-9"), "OK ")
  for first in 1..=edit_count by 100 {
    editor.socket.add(List.filled_by(100, at => "EDIT {name} {first + at} stop 3\n").join(""))
    for base in first..first + 100 { check_start(editor.reply(), "OK {name} {base + 1} ") }
  }

  for revision in 2..=edit_count + 1 {
    notice = listener.next_line() catch e {
      if e.cause is not :gone { fail e }
      return
    }

    check_start(
      notice else panic("a close would look like a clean end"),
      "CHANGED {name} {revision} ",
    )
  }

  panic("the server kept every notice for a client that wasn't reading")
}

// The last line has no newline, so it may have been cut short.
fn try_half_close(port: net.Port) {
  var client = Client.new(port)
  client.socket.add("CREATE small chr1 + 1-900 1 3 1-900\nEDIT small 1 stop 6")
  Net.shutdown(client.socket)
  check_start(client.reply(), "OK small 1 ")
  if client.next_line() is some(line) { panic("an unfinished line got the reply {line}") }
}

fn main() {
  first_run = Server.start("data")
  port = first_run.port
  try_largest_requests(port)
  try_many_curators(port)
  try_largest_history(port)
  try_longest_span_edit(port)
  try_stalled_listener(port)
  try_half_close(port)

  first_run.kill()
  second_run = Server.start("data")
  var client = Client.new(second_run.port)
  check_start(client.ask("LIST chr1"), "OK 2 big 252 small 1")
  check_start(client.ask("UNDO big 3-252"), "OK big 253 ")
  for revision in [1, 253] {
    exon = client.ask("GET big {revision}").words().get(8) else panic("it has 1,000 exons")
    check_start(exon, "1:{big_exon(1, 0)}:0")
  }

  if second_run.stop() != 0 { panic("the server didn't stop cleanly") }
}
