// These tests run the real main on a simulated network, disk and clock.
import server/scenarios { checkpoint, send_sigterm, start, write_bytes }

fn with_server(scenario: fn()) {
  scenarios.run(main, settings: ["--listen", "127.0.0.1:8090", "--data", "data"], scenario)
}

// Sends text on the named connection, which stays open, and returns what arrives within a second.
fn send(connection: Str, text: Str) -> Text {
  write_bytes(connection, text, 1s).bytes().utf8_lossy()
}

const create_abc = "CREATE abc chr1 + 1-1000 151 560 101-200 301-400 501-600\n"
const new_abc = "OK abc 1 chr1 + 1-1000 151 560 1:101-200:0 2:301-400:2 3:501-600:0\n"

test "a model is shared, and is still there after a restart" with scenarios {
  with_server(() => {
    expect send("ann", "GET abc\n") == "ERR no-gene\n"
    expect send("ann", create_abc) == new_abc
    expect send("bo", create_abc) == "ERR exists\n"

    since = checkpoint()
    send_sigterm()
    expect since.exit_codes() == [0]
    start([])
    expect send("cy", "GET abc\n") == new_abc
  })
}

test "a request can arrive in pieces, and end with CR LF" with scenarios {
  with_server(() => {
    expect send("ann", "GET a") == ""
    expect send("ann", "bc\r\n") == "ERR no-gene\n"
  })
}

test "a bad line closes the connection, after the earlier ones are answered" with scenarios {
  with_server(() => {
    bad_line = each("", "POST / HTTP/1.1", "GET / HTTP/1.1", "GET abc" + " ".repeat(70_000))
    reply = write_bytes("ann", "GET abc\n{bad_line}\n{create_abc}", 1s)
    expect reply.bytes() == "ERR no-gene\nERR syntax\n"
    expect reply.is_closed()
    expect send("bo", "GET abc\n") == "ERR no-gene\n"
  })
}
