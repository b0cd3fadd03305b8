// Connecting, sending requests, and getting replies and notices, when nothing goes wrong.
import server/scenarios { close, wait, write_bytes }
import /src/main { create_abc, new_abc, receive, send, send_many, with_server }

test "a request can arrive in pieces, and end with CR LF" with scenarios {
  with_server(() => {
    expect send("ann", "GET a") == ""
    expect send("ann", "bc\r\n") == "ERR no-gene\n"
  })
}

test "many requests at once are all answered, in order" with scenarios {
  with_server(() => {
    _ = send("ann", create_abc)
    answers = send_many("ann", 100, at => "EDIT abc {at + 1} move 3 501-{600 + at}")
    expect answers.size == 100
    for at, answer in answers { expect answer.starts_with("OK abc {at + 2} ") }
  })
}

test "the other clients hear of each accepted edit, in order with their own replies"
    with scenarios {
  with_server(() => {
    for name in ["bo", "cy", "gone"] { _ = send(name, "GET abc\n") }
    close("gone")

    expect send("ann", create_abc) == new_abc
    replies = send("ann", "EDIT abc 1 move 1 99-200\nEDIT abc 1 move 1 98-200\n").lines()
    expect replies.size == 2 and replies[0].starts_with("OK abc 2 ")
    expect replies[1].starts_with("ERR conflict ")

    expect send("bo", "EDIT abc 1 move 3 501-601\n")
      == "CHANGED abc 1 chr1\nCHANGED abc 2 chr1\n"
        + "OK abc 3 chr1 + 1-1000 151 560 1:99-200:0 2:301-400:2 3:501-601:0\n"
    expect receive("ann") == "CHANGED abc 3 chr1\n"
    expect receive("cy") == "CHANGED abc 1 chr1\nCHANGED abc 2 chr1\nCHANGED abc 3 chr1\n"
  })
}

test "a client can listen in silence for 24 hours" with scenarios {
  with_server(() => {
    _ = send("bo", "GET abc\n")
    (silence, heard) = each((24h - 1m, "CHANGED abc 1 chr1\n"), (24h + 1m, ""))
    wait(silence, jumps: 4)
    _ = send("ann", create_abc)
    reply = write_bytes("bo", "", 1s)
    expect reply.bytes() == heard and reply.is_closed() == heard.is_empty()
  })
}

test "the 257th client waits until another has left" with scenarios {
  with_server(() => {
    for number in 1..=256 {
      expect send("curator-{number}", "GET abc\n") == "ERR no-gene\n"
    }

    expect send("late", "GET abc\n") == ""
    close("curator-1")
    expect receive("late") == "ERR no-gene\n"
  })
}
