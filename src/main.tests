// Runs the real main on a simulated network, disk and clock, and talks to it. The tests that do so
// are in scenes/, which has a file for each subject.
import server/scenarios { set_disk_fault, wait, write_bytes, write_bytes_until }
import ./helpers { abc_requests, create_big }

pub fn with_server(scenario: fn()) {
  scenarios.run(main, settings: ["--listen", "127.0.0.1:8090", "--data", "data"], scenario)
}

// Sends text on the named connection, which stays open, and returns what arrives within a second.
pub fn send(connection: Str, text: Str) -> Text {
  write_bytes(connection, text, 1s).bytes().utf8_lossy()
}

pub fn receive(connection: Str) -> Text { send(connection, "") }

pub const create_abc = "{abc_requests[0]}\n"
pub const new_abc = "OK abc 1 chr1 + 1-1000 151 560 1:101-200:0 2:301-400:2 3:501-600:0\n"

// Sends `count` lines, and returns the replies once they've all come.
pub fn send_many(connection: Str, count: Size, line: fn(Int) -> Text) -> List<Text> {
  text = List.filled_by(count, at => "{line(at)}\n").join("")
  reply = write_bytes_until(
    connection,
    text,
    30s,
    so_far => so_far.bytes().count(b => b == '\n') >= count,
  )
  reply.bytes().utf8_lossy().lines().map(each => copy each)
}

// Sends one request, and returns what has arrived by the time its reply has, notices included.
pub fn exchange(connection: Str, line: Str) -> Text {
  arrived = write_bytes_until(connection, "{line}\n", 5s, so_far => {
    text = so_far.bytes().utf8_lossy()
    text.ends_with("\n") and reply_in(text) is not none
  })

  arrived.bytes().utf8_lossy()
}

pub fn reply_in(text: Str) -> Text? {
  copy try text.lines().first_where(line => not is_notice(line))
}

pub fn is_notice(line: Str) -> Bool { line.starts_with("CHANGED ") }

pub fn revision_in(line: Str) -> Int {
  line.words().get(2)?.to_int() else panic("no revision in {line}")
}

// Has bo send these requests, and read none of the replies. The first has to be one that's saved,
// so that the slow disk lets bo stop reading before any comes.
pub fn stall_bo(requests: Str) {
  set_disk_fault(:slow(2s))
  if send("bo", requests) != "" { panic("bo was answered before it stopped reading") }

  set_disk_fault(:ok)
  wait(5s)
}

// Their replies are far more than a socket holds.
pub const big_requests = "{create_big()}\n" + "GET big\n".repeat(40)
