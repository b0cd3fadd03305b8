// A bad line in a long pipeline, on real sockets, where input that isn't read turns a close into a
// reset.
import tasks
import ./driver { Client, Server, check_start, even_exons }

fn edit_line(base: Int) -> Text { "EDIT g {base} move 2 101-{151 + base % 9}\n" }

// The client reads slowly, and writes one more line for each reply.
fn try_bad_line(folder: Str, bad_line: Str) {
  server = Server.start(folder)
  var client = Client.new(server.port)
  check_start(client.ask("CREATE g chr1 + 1-1000 1 3 {even_exons(10)}"), "OK g 1 ")

  client.socket.add(List.filled_by(5000, at => edit_line(at + 1)).join("") + bad_line)
  for base in 1..=5000 {
    _ = tasks.sleep(2ms)
    check_start(client.reply(), "OK g {base + 1} ")
    if base < 5000 { client.socket.add(edit_line(5001 + base)) }
  }

  check_start(client.reply(), "ERR syntax")
  if client.next_line() is some(line) { panic("{line} came after the bad line's reply") }

  var other = Client.new(server.port)
  check_start(other.ask("GET g"), "OK g 5001 ")
}

fn main() {
  bad_lines: List<Text> = [edit_line(5001).replace("move", "mvoe"), "\n", "x".repeat(70_000) + "\n"]
  tasks.each_index(bad_lines.size, at => try_bad_line("data-{at}", bad_lines[at]))
}
