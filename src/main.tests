// These tests run the real main on a simulated network, disk and clock.
import server/scenarios {
  checkpoint, close, power_loss, send_sigterm, set_disk_fault, start, wait, write_bytes,
  write_bytes_until,
}

fn with_server(scenario: fn()) {
  scenarios.run(main, settings: ["--listen", "127.0.0.1:8090", "--data", "data"], scenario)
}

// Sends text on the named connection, which stays open, and returns what arrives within a second.
fn send(connection: Str, text: Str) -> Text {
  write_bytes(connection, text, 1s).bytes().utf8_lossy()
}

fn receive(connection: Str) -> Text { send(connection, "") }

const create_abc = "CREATE abc chr1 + 1-1000 151 560 101-200 301-400 501-600\n"
const new_abc = "OK abc 1 chr1 + 1-1000 151 560 1:101-200:0 2:301-400:2 3:501-600:0\n"

test "a model is shared, and is still there after a restart" with scenarios {
  with_server(() => {
    expect send("ann", "GET abc\n") == "ERR no-gene\n"
    expect send("ann", create_abc) == new_abc
    expect send("bo", create_abc) == "ERR exists\n"

    since = checkpoint()
    send_sigterm()
    expect since.exit_codes() == [0]
    start([])
    expect send("cy", "GET abc\n") == new_abc
  })
}

test "a request can arrive in pieces, and end with CR LF" with scenarios {
  with_server(() => {
    expect send("ann", "GET a") == ""
    expect send("ann", "bc\r\n") == "ERR no-gene\n"
  })
}

test "a bad line closes the connection, after the earlier ones are answered" with scenarios {
  with_server(() => {
    bad_line = each("", "POST / HTTP/1.1", "GET / HTTP/1.1", "GET abc" + " ".repeat(70_000))
    reply = write_bytes("ann", "GET abc\n{bad_line}\n{create_abc}", 1s)
    expect reply.bytes() == "ERR no-gene\nERR syntax\n"
    expect reply.is_closed()
    expect send("bo", "GET abc\n") == "ERR no-gene\n"
  })
}

test "the other clients hear of each accepted edit, in order with their own replies"
    with scenarios {
  with_server(() => {
    for name in ["bo", "cy", "gone"] { _ = send(name, "GET abc\n") }
    close("gone")

    expect send("ann", create_abc) == new_abc
    replies = send("ann", "EDIT abc 1 move 1 99-200\nEDIT abc 1 move 1 98-200\n").lines()
    expect replies.size == 2 and replies[0].starts_with("OK abc 2 ")
    expect replies[1].starts_with("ERR conflict ")

    expect send("bo", "EDIT abc 1 move 3 501-601\n")
      == "CHANGED abc 1 chr1\nCHANGED abc 2 chr1\n"
        + "OK abc 3 chr1 + 1-1000 151 560 1:99-200:0 2:301-400:2 3:501-601:0\n"
    expect receive("ann") == "CHANGED abc 3 chr1\n"
    expect receive("cy") == "CHANGED abc 1 chr1\nCHANGED abc 2 chr1\nCHANGED abc 3 chr1\n"
  })
}

test "a stale edit still conflicts after a restart" with scenarios {
  with_server(() => {
    _ = send("ann", create_abc + "EDIT abc 1 split 2 311-340\nEDIT abc 2 merge 2 4\n")
    if each(true, false) { power_loss() } else { send_sigterm() }
    start([])
    expect send("bo", "EDIT abc 2 move 2 304-400\n")
      == "ERR conflict exon 2 was edited in revision 3\n"
    expect send("bo", "EDIT abc 1 split 1 111-120\n").contains(" 1:101-110:0 5:121-200:0 ")
  })
}

test "on a full disk an edit is refused, and nobody is told of it" with scenarios {
  with_server(() => {
    _ = send("ann", create_abc)
    _ = send("bo", "GET abc\n")
    set_disk_fault(:full)
    expect write_bytes("ann", "EDIT abc 1 move 1 99-200\n", 1m).bytes() == "ERR unavailable\n"
    expect send("bo", "GET abc\n") == new_abc

    set_disk_fault(:ok)
    wait(10s)
    expect send("ann", "EDIT abc 1 move 1 99-200\n").starts_with("OK abc 2 ")
    expect receive("bo") == "CHANGED abc 2 chr1\n"
  })
}

test "everyone is disconnected if an edit may have been saved with no notice" with scenarios {
  with_server(() => {
    _ = send("ann", create_abc)
    _ = send("bo", "GET abc\n")
    set_disk_fault(:error)
    expect write_bytes("ann", "EDIT abc 1 move 1 99-200\n", 1m).bytes() == "ERR unknown\n"
    reply = write_bytes("bo", "", 1s)
    expect reply.bytes() == "" and reply.is_closed()

    set_disk_fault(:ok)
    wait(10s)  // The engine retries the sync in this time.
    expect send("cy", "GET abc\n").starts_with("OK abc 2 ")
  })
}

test "a shutdown answers the edit that's being saved" with scenarios {
  with_server(() => {
    _ = send("ann", create_abc)
    set_disk_fault(:slow(2s))
    expect send("ann", "EDIT abc 1 move 1 99-200\n") == ""
    send_sigterm()
    expect receive("ann").starts_with("OK abc 2 ")
  })
}

// Sends `count` lines, and returns the replies once they've all come.
fn send_many(connection: Str, count: Size, line: fn(Int) -> Text) -> List<Text> {
  text = List.filled_by(count, at => "{line(at)}\n").join("")
  reply = write_bytes_until(
    connection,
    text,
    30s,
    so_far => so_far.bytes().count(b => b == '\n') >= count,
  )
  reply.bytes().utf8_lossy().lines().map(each => copy each)
}

test "many requests at once are all answered, in order" with scenarios {
  with_server(() => {
    _ = send("ann", create_abc)
    answers = send_many("ann", 100, at => "EDIT abc {at + 1} move 3 501-{600 + at}")
    expect answers.size == 100
    for at, answer in answers { expect answer.starts_with("OK abc {at + 2} ") }
  })
}

test "a client that isn't reading holds up only its own requests, and loses none" with scenarios {
  with_server(() => {
    exons = List.filled_by(1000, at => "{at + 1}-{at + 1}").join(" ")

    // The slow disk lets bo stop reading before its first reply. Its replies come to more than the
    // server would keep for one client.
    set_disk_fault(:slow(2s))
    requests = "CREATE big chr1 + 1-1000 1 3 {exons}\n" + "GET big\n".repeat(200) + create_abc
    expect send("bo", requests) == ""
    set_disk_fault(:ok)
    wait(5s)
    expect send("ann", "GET abc\n") == "ERR no-gene\n"

    model = send("ann", "GET big\n")
    reply = write_bytes_until("bo", "", 30s, so_far => so_far.bytes().ends_with(new_abc))
    expect reply.bytes().utf8_lossy() == model.repeat(201) + new_abc
  })
}
