// Connections that the server ends, after a bad line or an `unknown`.
import net
import tasks
import server/scenarios { set_disk_fault, wait, write_bytes }
import /src/helpers { create_big }
import /src/main { create_abc, receive, send, with_server }

test "a bad line closes the connection, after the earlier ones are answered" with scenarios {
  with_server(() => {
    bad_line = each(
      "",
      "CREATE abc chr1",
      "POST / HTTP/1.1",
      "GET / HTTP/1.1",
      "GET abc" + " ".repeat(70_000),
    )
    reply = write_bytes("ann", "GET abc\n{bad_line}\n{create_abc}", 1s)
    expect reply.bytes() == "ERR no-gene\nERR syntax\n"
    expect reply.is_closed()
    expect send("bo", "GET abc\n") == "ERR no-gene\n"
  })
}

// Reads 16 KB after each pause, and then writes `more`. Returns all that came before the end, or
// none if the connection broke first.
fn read_while_writing(socket: net.Conn, pause: Duration, more: Str) -> Text? {
  var arrived = List<u8>()
  loop {
    _ = tasks.sleep(pause)
    match Net.read(socket, edit arrived, 16 << 10) {
      :ok(_) => if Net.write(socket, more) is not :sent { return none }
      :closed => return arrived.utf8_lossy()
      else => return none
    }
  }
}

type LastLine = typo | blank | overlong | doubtful_edit
type ReplyCount = Int where 0 <= it <= 30
type PauseInSeconds = Int where 0 <= it <= 10

test "a client that keeps reading gets every reply before the end, whatever it goes on to write" (
  last_line: LastLine,
  count: ReplyCount,
  pause: PauseInSeconds,
) with scenarios {
  with_server(() => {
    model = send("ann", "{create_big()}\n")
    edit_line = "EDIT big 1 stop 6\n"
    (line, more, last_reply) = match last_line {
      :typo => ("GTE big\n", edit_line, "ERR syntax\n")
      :blank => ("\n", edit_line, "ERR syntax\n")
      :overlong => ("x".repeat(70_000) + "\n", edit_line, "ERR syntax\n")
      :doubtful_edit => (edit_line, "an unfinished line", "ERR unknown\n")
    }

    if last_line is :doubtful_edit { set_disk_fault(:error) }
    socket = net.connect("127.0.0.1", 8090)
    (_, arrived) = tasks.all(
      () => socket.add("GET big\n".repeat(count) + line),
      () => read_while_writing(socket, 1s * pause, more),
    )

    expect arrived == model.repeat(count) + last_reply
    if last_line is not :doubtful_edit { expect send("ann", "GET big\n") == model }
  })
}

test "a bad line is answered even if the edit before it gets unknown" with scenarios {
  with_server(() => {
    _ = send("ann", create_abc)
    set_disk_fault(:error)
    reply = write_bytes("ann", "EDIT abc 1 move 1 99-200\ntypo\n", 1m)
    expect reply.bytes() == "ERR unknown\nERR syntax\n" and reply.is_closed()
  })
}

// Writes every second, and returns how long it takes for that to fail.
fn time_until_reset(socket: net.Conn) -> Duration {
  began = Clock.now()
  while Clock.now() - began < 5m and Net.write(socket, "GET abc\n") is :sent { _ = tasks.sleep(1s) }

  Clock.now() - began
}

test "a client that never closes is given a minute after its last reply, and no more"
    with scenarios {
  with_server(() => {
    model = send("ann", "{create_big()}\n")
    count = each(0, 8)  // Eight replies are more than its socket holds.
    socket = net.connect("127.0.0.1", 8090)
    socket.add("GET big\n".repeat(count) + "typo\n")
    if count > 0 { wait(50s) }

    expect read_while_writing(socket, 0s, "") == model.repeat(count) + "ERR syntax\n"
    expect 60s <= time_until_reset(socket) <= 65s
  })
}

test "silent clients give up their places a minute after a bad line" with scenarios {
  with_server(() => {
    var sockets = List<net.Conn>()
    for _ in 0..256 { sockets.push(net.connect("127.0.0.1", 8090)) }
    for socket in sockets { socket.add("typo\n") }

    expect send("late", "GET abc\n") == ""
    wait(55s)
    expect receive("late") == ""
    wait(8s)
    expect receive("late") == "ERR no-gene\n"
  })
}
