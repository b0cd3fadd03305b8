// What is still there after a crash or a clean stop.
import server/scenarios { checkpoint, kill, power_loss, send_sigterm, start }
import /src/helpers { utr_requests }
import /src/main { create_abc, new_abc, receive, send, send_many, with_server }

test "a model is shared, and is still there after a restart" with scenarios {
  with_server(() => {
    expect send("ann", "GET abc\n") == "ERR no-gene\n"
    expect send("ann", create_abc) == new_abc
    expect send("bo", create_abc) == "ERR exists\n"

    since = checkpoint()
    send_sigterm()
    expect since.exit_codes() == [0]
    start([])
    expect send("cy", "GET abc\n") == new_abc
  })
}

test "a stale edit still conflicts after a restart" with scenarios {
  with_server(() => {
    _ = send("ann", create_abc + "EDIT abc 1 split 2 311-340\nEDIT abc 2 merge 2 4\n")
    if each(true, false) { power_loss() } else { send_sigterm() }
    start([])
    expect send("bo", "EDIT abc 2 move 2 304-400\n")
      == "ERR conflict exon 2 was edited in revision 3\n"
    expect send("bo", "EDIT abc 1 split 1 111-120\n").contains(" 1:101-110:0 5:121-200:0 ")
  })
}

test "an undo is told to the other clients, and isn't applied again after a crash" with scenarios {
  with_server(() => {
    _ = send("ann", create_abc + "EDIT abc 1 split 2 311-340\n")
    _ = send("bo", "GET abc\n")
    undone = new_abc.replace("abc 1", "abc 3")
    expect send("ann", "UNDO abc 2\n") == undone
    expect send("ann", "GET abc 1\nHISTORY abc\n") == new_abc + "OK 2 2:2,4 3:2,4\n"
    expect receive("bo") == "CHANGED abc 3 chr1\n"

    power_loss()
    start([])
    expect send("cy", "UNDO abc 2\n") == "ERR conflict exon 2 was edited in revision 3\n"
    expect send("cy", "GET abc\n") == undone
  })
}

test "the past reads the same after a crash, and after a clean stop" with scenarios {
  with_server(() => {
    second = send("ann", create_abc + "EDIT abc 1 split 2 311-340\n").strip_prefix(new_abc)
    _ = send("ann", "UNDO abc 2\n")
    _ = send("ann", "CREATE rev chr1 - 1-1000 560 151 101-200 301-400 501-600\n")
    _ = send(
      "ann",
      "EDIT rev 1 move 2 361-400\nEDIT rev 2 move 1 101-320\nUNDO rev 3\nUNDO rev 2\n",
    )
    answers = send_many("ann", 145, at => "EDIT rev {at + 5} move 3 501-600")
    entries = List.filled_by(145, at => "{at + 6}:3")

    for name in ["after-crash", "after-stop"] {
      if name == "after-crash" { kill() } else { send_sigterm() }
      start([])
      expect send(name, "GET abc 2\n") == second
      expect send(name, "HISTORY rev\n") == "OK 100 2:2 3:1 4:1 5:2 {entries[..96].join(" ")}\n"
      expect send(name, "HISTORY rev 101\n") == "OK 49 {entries[96..].join(" ")}\n"
      expect send_many(name, 145, at => "GET rev {at + 6}") == answers
    }
  })
}

test "a new span is told to the other clients, and is kept across restarts" with scenarios {
  with_server(() => {
    _ = send_many("ann", 2, at => utr_requests[at])
    _ = send("bo", "GET utr\n")
    third = "OK utr 3 chr2 + 51-900 151 560 1:51-200:0 2:301-400:2 3:501-600:0\n"
    expect send("ann", "EDIT utr 2 span 51-900\n") == third
    expect receive("bo") == "CHANGED utr 3 chr2\n"

    _ = send_many("ann", 2, at => utr_requests[at + 3])
    _ = send("ann", "UNDO utr 5\nUNDO utr 2-6\n")
    _ = send("ann", "CREATE minus chr2 - 1-1000 560 151 101-200 301-400 501-600\n")
    _ = send("ann", "EDIT minus 1 split 2 311-340\nEDIT minus 1 span 101-600\n")

    for name in ["after-crash", "after-stop"] {
      if name == "after-crash" { kill() } else { send_sigterm() }
      start([])
      expect send(name, "GET utr 3\n") == third
      expect send(name, "GET minus\n")
        == "OK minus 3 chr2 - 101-600 560 151 1:101-200:1 2:301-310:0 4:341-400:0 3:501-600:0\n"
      expect send(name, "EDIT utr 6 span 51-900\n")
        == "ERR conflict the span was edited in revision 7\n"
    }
  })
}
