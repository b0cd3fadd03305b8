// Edits while the disk is full or failing, or while anything at all may fail.
import tasks
import server/scenarios { power_loss, set_disk_fault, start, wait, write_bytes }
import /src/main {
  create_abc, exchange, is_notice, new_abc, receive, reply_in, revision_in, send, with_server,
}

test "on a full disk an edit is refused, and nobody is told of it" with scenarios {
  with_server(() => {
    _ = send("ann", create_abc)
    _ = send("bo", "GET abc\n")
    set_disk_fault(:full)
    expect write_bytes("ann", "EDIT abc 1 move 1 99-200\n", 1m).bytes() == "ERR unavailable\n"
    expect send("bo", "GET abc\n") == new_abc
    expect send("bo", "HISTORY abc\n") == "OK 0\n"

    set_disk_fault(:ok)
    wait(10s)
    expect send("ann", "EDIT abc 1 move 1 99-200\n").starts_with("OK abc 2 ")
    expect receive("bo") == "CHANGED abc 2 chr1\n"
  })
}

test "everyone is disconnected if an edit may have been saved with no notice" with scenarios {
  with_server(() => {
    _ = send("ann", create_abc)
    _ = send("bo", "GET abc\n")
    set_disk_fault(:error)
    expect write_bytes("ann", "EDIT abc 1 move 1 99-200\n", 1m).bytes() == "ERR unknown\n"
    reply = write_bytes("bo", "", 1s)
    expect reply.bytes() == "" and reply.is_closed()

    set_disk_fault(:ok)
    wait(10s)  // The engine retries the sync in this time.
    expect send("cy", "GET abc\n").starts_with("OK abc 2 ")
  })
}

// That edit gets no notice, so a client that read the old model would never learn of it.
test "a client that reconnects can't read a gene until a doubtful edit is settled" with scenarios {
  with_server(() => {
    _ = send("ann", create_abc)
    set_disk_fault(:error)
    expect write_bytes("ann", "EDIT abc 1 move 1 99-200\n", 1m).bytes() == "ERR unknown\n"
    for query in ["GET abc", "GET abc 1", "HISTORY abc", "LIST chr1"] {
      expect write_bytes("bo", "{query}\n", 1m).bytes() == "ERR unavailable\n"
    }

    set_disk_fault(:ok)
    wait(1m)
    expect send("bo", "LIST chr1\n") == "OK 1 abc 2\n"
  })
}

test "one doubtful edit in a batch is enough to disconnect everyone" with scenarios {
  with_server(() => {
    _ = send("ann", create_abc)
    _ = send("bo", "GET abc\n")
    set_disk_fault(:error)
    answers = write_bytes("ann", "GET abc\nEDIT abc 1 move 1 99-200\n", 1m)
    expect answers.bytes() == new_abc + "ERR unknown\n"
    reply = write_bytes("bo", "", 1s)
    expect reply.bytes() == "" and reply.is_closed()
  })
}

test "whatever fails, a span that's sent again is applied once" with scenarios {
  with_server(() => {
    _ = send("first", create_abc)
    line = "EDIT abc 1 span 1-2000"
    arrived = simulate(() => exchange("curator", line))

    power_loss()
    start([])
    widened = new_abc.replace("abc 1", "abc 2").replace("1-1000", "1-2000")
    if reply_in(arrived) == widened.trim() { expect send("reader", "GET abc\n") == widened }

    _ = exchange("reader", line)
    expect send("reader", "GET abc 1\nGET abc\n") == new_abc + widened
  })
}

test "whatever fails, what was confirmed is kept, and a retry isn't applied twice" with scenarios {
  with_server(() => {
    _ = send("first", create_abc)
    edits = ["EDIT abc 1 split 1 111-120", "EDIT abc 1 move 3 501-700"]
    effects = [" 4:121-200:0 ", " 3:501-700:0"]
    _ = send("watcher", "GET abc\n")
    arrived = simulate(() => tasks.map_index(2, i => exchange("curator-{i}", edits[i])))
    notices = receive("watcher").lines().count(is_notice)

    power_loss()
    start([])
    saved = send("reader", "GET abc\n")
    expect revision_in(saved) >= 1 + notices
    for i in 0..2 {
      if (reply_in(arrived[i]) else "").starts_with("OK ") { expect saved.contains(effects[i]) }
      if reply_in(arrived[i]) == "ERR unavailable" { expect not saved.contains(effects[i]) }
    }

    for line in edits { _ = exchange("reader", line) }

    expect send("reader", "GET abc\n")
      == "OK abc 3 chr1 + 1-1000 151 560 1:101-110:0 4:121-200:0 2:301-400:2 3:501-700:0\n"
  })
}

test "whatever fails, an undo that's sent twice is applied once, and the past is kept"
    with scenarios {
  with_server(() => {
    merged = send("first", create_abc + "EDIT abc 1 merge 1 2; move 1 101-399\n")
    arrived = simulate(() => tasks.map_index(2, i => exchange("curator-{i}", "UNDO abc 2")))

    power_loss()
    start([])
    undone = "OK abc 3 chr1 + 1-1000 151 560 1:101-200:0 4:301-400:2 3:501-600:0\n"
    confirmed = arrived.filter_map(reply_in).filter(reply => reply.starts_with("OK "))
    if not confirmed.is_empty() {
      expect confirmed == [undone.trim()] and send("reader", "GET abc\n") == undone
    }

    _ = exchange("reader", "UNDO abc 2")
    expect send("reader", "GET abc 1\nGET abc 2\nGET abc\n") == merged + undone
    expect send("reader", "HISTORY abc\n") == "OK 2 2:1,2 3:1,4\n"
  })
}

test "whatever fails, a client that's still connected has heard of every saved edit"
    with scenarios {
  with_server(() => {
    _ = send("first", create_abc)
    _ = send("watcher", "GET abc\n")
    edits = ["EDIT abc 1 move 1 99-200", "EDIT abc 1 move 2 304-400", "EDIT abc 1 move 3 501-700"]
    _ = simulate(() => tasks.map_index(3, i => exchange("curator-{i}", edits[i])))

    wait(1m)  // Every edit has been saved or given up by now.
    arrived = write_bytes("watcher", "", 1s)
    heard = arrived.bytes().utf8_lossy().lines().map(revision_in)
    expect heard == List.filled_by(heard.size, earlier => earlier + 2)
    if not arrived.is_closed() {
      expect revision_in(exchange("watcher", "GET abc")) == heard.size + 1
    }
  })
}
