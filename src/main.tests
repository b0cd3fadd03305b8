// These tests run the real main on a simulated network, disk and clock.
import concurrency_check
import net
import sim
import tasks
import server/scenarios {
  checkpoint, close, kill, power_loss, send_sigterm, set_disk_fault, start, start_build,
  start_command, wait, write_bytes, write_bytes_until,
}
import ./helpers { abc_requests, create_big, utr_requests }
import ./reference { Proposal, Reference, verdict_of }

fn with_server(scenario: fn()) {
  scenarios.run(main, settings: ["--listen", "127.0.0.1:8090", "--data", "data"], scenario)
}

// Sends text on the named connection, which stays open, and returns what arrives within a second.
fn send(connection: Str, text: Str) -> Text {
  write_bytes(connection, text, 1s).bytes().utf8_lossy()
}

fn receive(connection: Str) -> Text { send(connection, "") }

const create_abc = "{abc_requests[0]}\n"
const new_abc = "OK abc 1 chr1 + 1-1000 151 560 1:101-200:0 2:301-400:2 3:501-600:0\n"

test "a model is shared, and is still there after a restart" with scenarios {
  with_server(() => {
    expect send("ann", "GET abc\n") == "ERR no-gene\n"
    expect send("ann", create_abc) == new_abc
    expect send("bo", create_abc) == "ERR exists\n"

    since = checkpoint()
    send_sigterm()
    expect since.exit_codes() == [0]
    start([])
    expect send("cy", "GET abc\n") == new_abc
  })
}

test "a request can arrive in pieces, and end with CR LF" with scenarios {
  with_server(() => {
    expect send("ann", "GET a") == ""
    expect send("ann", "bc\r\n") == "ERR no-gene\n"
  })
}

test "a bad line closes the connection, after the earlier ones are answered" with scenarios {
  with_server(() => {
    bad_line = each(
      "",
      "CREATE abc chr1",
      "POST / HTTP/1.1",
      "GET / HTTP/1.1",
      "GET abc" + " ".repeat(70_000),
    )
    reply = write_bytes("ann", "GET abc\n{bad_line}\n{create_abc}", 1s)
    expect reply.bytes() == "ERR no-gene\nERR syntax\n"
    expect reply.is_closed()
    expect send("bo", "GET abc\n") == "ERR no-gene\n"
  })
}

test "the other clients hear of each accepted edit, in order with their own replies"
    with scenarios {
  with_server(() => {
    for name in ["bo", "cy", "gone"] { _ = send(name, "GET abc\n") }
    close("gone")

    expect send("ann", create_abc) == new_abc
    replies = send("ann", "EDIT abc 1 move 1 99-200\nEDIT abc 1 move 1 98-200\n").lines()
    expect replies.size == 2 and replies[0].starts_with("OK abc 2 ")
    expect replies[1].starts_with("ERR conflict ")

    expect send("bo", "EDIT abc 1 move 3 501-601\n")
      == "CHANGED abc 1 chr1\nCHANGED abc 2 chr1\n"
        + "OK abc 3 chr1 + 1-1000 151 560 1:99-200:0 2:301-400:2 3:501-601:0\n"
    expect receive("ann") == "CHANGED abc 3 chr1\n"
    expect receive("cy") == "CHANGED abc 1 chr1\nCHANGED abc 2 chr1\nCHANGED abc 3 chr1\n"
  })
}

test "a stale edit still conflicts after a restart" with scenarios {
  with_server(() => {
    _ = send("ann", create_abc + "EDIT abc 1 split 2 311-340\nEDIT abc 2 merge 2 4\n")
    if each(true, false) { power_loss() } else { send_sigterm() }
    start([])
    expect send("bo", "EDIT abc 2 move 2 304-400\n")
      == "ERR conflict exon 2 was edited in revision 3\n"
    expect send("bo", "EDIT abc 1 split 1 111-120\n").contains(" 1:101-110:0 5:121-200:0 ")
  })
}

test "an undo is told to the other clients, and isn't applied again after a crash" with scenarios {
  with_server(() => {
    _ = send("ann", create_abc + "EDIT abc 1 split 2 311-340\n")
    _ = send("bo", "GET abc\n")
    undone = new_abc.replace("abc 1", "abc 3")
    expect send("ann", "UNDO abc 2\n") == undone
    expect send("ann", "GET abc 1\nHISTORY abc\n") == new_abc + "OK 2 2:2,4 3:2,4\n"
    expect receive("bo") == "CHANGED abc 3 chr1\n"

    power_loss()
    start([])
    expect send("cy", "UNDO abc 2\n") == "ERR conflict exon 2 was edited in revision 3\n"
    expect send("cy", "GET abc\n") == undone
  })
}

test "the past reads the same after a crash, and after a clean stop" with scenarios {
  with_server(() => {
    second = send("ann", create_abc + "EDIT abc 1 split 2 311-340\n").strip_prefix(new_abc)
    _ = send("ann", "UNDO abc 2\n")
    _ = send("ann", "CREATE rev chr1 - 1-1000 560 151 101-200 301-400 501-600\n")
    _ = send(
      "ann",
      "EDIT rev 1 move 2 361-400\nEDIT rev 2 move 1 101-320\nUNDO rev 3\nUNDO rev 2\n",
    )
    answers = send_many("ann", 145, at => "EDIT rev {at + 5} move 3 501-600")
    entries = List.filled_by(145, at => "{at + 6}:3")

    for name in ["after-crash", "after-stop"] {
      if name == "after-crash" { kill() } else { send_sigterm() }
      start([])
      expect send(name, "GET abc 2\n") == second
      expect send(name, "HISTORY rev\n") == "OK 100 2:2 3:1 4:1 5:2 {entries[..96].join(" ")}\n"
      expect send(name, "HISTORY rev 101\n") == "OK 49 {entries[96..].join(" ")}\n"
      expect send_many(name, 145, at => "GET rev {at + 6}") == answers
    }
  })
}

test "a new span is told to the other clients, and is kept across restarts" with scenarios {
  with_server(() => {
    _ = send_many("ann", 2, at => utr_requests[at])
    _ = send("bo", "GET utr\n")
    third = "OK utr 3 chr2 + 51-900 151 560 1:51-200:0 2:301-400:2 3:501-600:0\n"
    expect send("ann", "EDIT utr 2 span 51-900\n") == third
    expect receive("bo") == "CHANGED utr 3 chr2\n"

    _ = send_many("ann", 2, at => utr_requests[at + 3])
    _ = send("ann", "UNDO utr 5\nUNDO utr 2-6\n")
    _ = send("ann", "CREATE minus chr2 - 1-1000 560 151 101-200 301-400 501-600\n")
    _ = send("ann", "EDIT minus 1 split 2 311-340\nEDIT minus 1 span 101-600\n")

    for name in ["after-crash", "after-stop"] {
      if name == "after-crash" { kill() } else { send_sigterm() }
      start([])
      expect send(name, "GET utr 3\n") == third
      expect send(name, "GET minus\n")
        == "OK minus 3 chr2 - 101-600 560 151 1:101-200:1 2:301-310:0 4:341-400:0 3:501-600:0\n"
      expect send(name, "EDIT utr 6 span 51-900\n")
        == "ERR conflict the span was edited in revision 7\n"
    }
  })
}

test "on a full disk an edit is refused, and nobody is told of it" with scenarios {
  with_server(() => {
    _ = send("ann", create_abc)
    _ = send("bo", "GET abc\n")
    set_disk_fault(:full)
    expect write_bytes("ann", "EDIT abc 1 move 1 99-200\n", 1m).bytes() == "ERR unavailable\n"
    expect send("bo", "GET abc\n") == new_abc
    expect send("bo", "HISTORY abc\n") == "OK 0\n"

    set_disk_fault(:ok)
    wait(10s)
    expect send("ann", "EDIT abc 1 move 1 99-200\n").starts_with("OK abc 2 ")
    expect receive("bo") == "CHANGED abc 2 chr1\n"
  })
}

test "everyone is disconnected if an edit may have been saved with no notice" with scenarios {
  with_server(() => {
    _ = send("ann", create_abc)
    _ = send("bo", "GET abc\n")
    set_disk_fault(:error)
    expect write_bytes("ann", "EDIT abc 1 move 1 99-200\n", 1m).bytes() == "ERR unknown\n"
    reply = write_bytes("bo", "", 1s)
    expect reply.bytes() == "" and reply.is_closed()

    set_disk_fault(:ok)
    wait(10s)  // The engine retries the sync in this time.
    expect send("cy", "GET abc\n").starts_with("OK abc 2 ")
  })
}

// That edit gets no notice, so a client that read the old model would never learn of it.
test "a client that reconnects can't read a gene until a doubtful edit is settled" with scenarios {
  with_server(() => {
    _ = send("ann", create_abc)
    set_disk_fault(:error)
    expect write_bytes("ann", "EDIT abc 1 move 1 99-200\n", 1m).bytes() == "ERR unknown\n"
    for query in ["GET abc", "GET abc 1", "HISTORY abc", "LIST chr1"] {
      expect write_bytes("bo", "{query}\n", 1m).bytes() == "ERR unavailable\n"
    }

    set_disk_fault(:ok)
    wait(1m)
    expect send("bo", "LIST chr1\n") == "OK 1 abc 2\n"
  })
}

test "one doubtful edit in a batch is enough to disconnect everyone" with scenarios {
  with_server(() => {
    _ = send("ann", create_abc)
    _ = send("bo", "GET abc\n")
    set_disk_fault(:error)
    answers = write_bytes("ann", "GET abc\nEDIT abc 1 move 1 99-200\n", 1m)
    expect answers.bytes() == new_abc + "ERR unknown\n"
    reply = write_bytes("bo", "", 1s)
    expect reply.bytes() == "" and reply.is_closed()
  })
}

test "a shutdown answers the edit that's being saved" with scenarios {
  with_server(() => {
    _ = send("ann", create_abc)
    set_disk_fault(:slow(2s))
    expect send("ann", "EDIT abc 1 move 1 99-200\n") == ""
    send_sigterm()
    expect receive("ann").starts_with("OK abc 2 ")
  })
}

// Sends `count` lines, and returns the replies once they've all come.
fn send_many(connection: Str, count: Size, line: fn(Int) -> Text) -> List<Text> {
  text = List.filled_by(count, at => "{line(at)}\n").join("")
  reply = write_bytes_until(
    connection,
    text,
    30s,
    so_far => so_far.bytes().count(b => b == '\n') >= count,
  )
  reply.bytes().utf8_lossy().lines().map(each => copy each)
}

test "many requests at once are all answered, in order" with scenarios {
  with_server(() => {
    _ = send("ann", create_abc)
    answers = send_many("ann", 100, at => "EDIT abc {at + 1} move 3 501-{600 + at}")
    expect answers.size == 100
    for at, answer in answers { expect answer.starts_with("OK abc {at + 2} ") }
  })
}

test "a client that isn't reading holds up only its own requests, and loses none" with scenarios {
  with_server(() => {
    // Its replies come to more than the server would keep for one client.
    stall_bo("{create_big()}\n" + "GET big\n".repeat(200) + create_abc)
    expect send("ann", "GET abc\n") == "ERR no-gene\n"

    model = send("ann", "GET big\n")
    reply = write_bytes_until("bo", "", 30s, so_far => so_far.bytes().ends_with(new_abc))
    expect reply.bytes().utf8_lossy() == model.repeat(201) + new_abc
  })
}

test "a client can ask for many long histories at once, and isn't disconnected" with scenarios {
  with_server(() => {
    _ = send("ann", "{create_big(size: 3, stop: 3000)}\n")
    _ = send_many("ann", 100, at => "EDIT big {at + 1} stop 3; stop 3000")

    ids = List.filled_by(1000, at => "{at + 1}").join(",")
    history = "OK 100 {List.filled_by(100, at => "{at + 2}:{ids}").join(" ")}\n"
    stall_bo(create_abc + "HISTORY big\n".repeat(8) + "GET abc\n")

    expected = new_abc + history.repeat(8) + new_abc
    reply = write_bytes_until("bo", "", 30s, so_far => so_far.bytes().size >= expected.size)
    expect reply.bytes().size == expected.size and reply.bytes() == expected
  })
}

test "a history of over a megabyte holds up its client's next request" with scenarios {
  set_time_limit(120s)
  with_server(() => {
    merges = List.filled_by(999, at => "merge 1 {at + 2}").join(";")
    _ = send("ann", "{create_big(size: 3)}\nEDIT big 1 {merges}\n")
    _ = send_many("ann", 110, at => "UNDO big 2-{at + 2}")

    stall_bo(create_abc + "HISTORY big 11\n".repeat(2) + "GET abc\n")
    expect catch_up_bo().count(line => line.size > 1_150_000) == 2
  })
}

// ## Clients that fall behind

// Has bo send these requests, and read none of the replies. The first has to be one that's saved,
// so that the slow disk lets bo stop reading before any comes.
fn stall_bo(requests: Str) {
  set_disk_fault(:slow(2s))
  if send("bo", requests) != "" { panic("bo was answered before it stopped reading") }

  set_disk_fault(:ok)
  wait(5s)
}

// Their replies are far more than a socket holds.
const big_requests = "{create_big()}\n" + "GET big\n".repeat(40)

// Returns the lines that were waiting for bo, up to the reply to one more request.
fn catch_up_bo() -> List<Text> {
  reply = write_bytes_until("bo", "LIST chr9\n", 30s, so_far => so_far.bytes().ends_with("OK 0\n"))
  reply.bytes().utf8_lossy().lines().map(line => copy line)
}

test "a client that has fallen behind still hears of every edit, in order" with scenarios {
  with_server(() => {
    stall_bo(big_requests)
    _ = send("ann", create_abc)
    _ = send_many("ann", 40, at => "EDIT abc {at + 1} move 3 501-{600 + at}")

    lines = catch_up_bo()
    expect lines.filter(is_notice) == List.filled_by(41, at => "CHANGED abc {at + 1} chr1")
    expect lines.count(line => line.starts_with("OK big 1 ")) == 41
  })
}

test "a client that takes nothing for 60 s is disconnected" with scenarios {
  with_server(() => {
    stall_bo(big_requests)
    (pause, stays_connected) = each((50s, true), (60s, false))
    wait(pause)
    expect (catch_up_bo().last() == "OK 0") == stays_connected
  })
}

test "a shutdown gives a client that isn't reading 3 s" with scenarios {
  with_server(() => {
    stall_bo(big_requests)
    since = checkpoint()
    began = Clock.now()
    send_sigterm()
    expect 3s <= Clock.now() - began < 4s
    expect since.exit_codes() == [0]
  })
}

test "a client can listen in silence for 24 hours" with scenarios {
  with_server(() => {
    _ = send("bo", "GET abc\n")
    (silence, heard) = each((24h - 1m, "CHANGED abc 1 chr1\n"), (24h + 1m, ""))
    wait(silence, jumps: 4)
    _ = send("ann", create_abc)
    reply = write_bytes("bo", "", 1s)
    expect reply.bytes() == heard and reply.is_closed() == heard.is_empty()
  })
}

test "the 257th client waits until another has left" with scenarios {
  with_server(() => {
    for number in 1..=256 {
      expect send("curator-{number}", "GET abc\n") == "ERR no-gene\n"
    }

    expect send("late", "GET abc\n") == ""
    close("curator-1")
    expect receive("late") == "ERR no-gene\n"
  })
}

// ## Connections that the server ends

// Reads 16 KB after each pause, and then writes `more`. Returns all that came before the end, or
// none if the connection broke first.
fn read_while_writing(socket: net.Conn, pause: Duration, more: Str) -> Text? {
  var arrived = List<u8>()
  loop {
    _ = tasks.sleep(pause)
    match Net.read(socket, edit arrived, 16 << 10) {
      :ok(_) => if Net.write(socket, more) is not :sent { return none }
      :closed => return arrived.utf8_lossy()
      else => return none
    }
  }
}

type LastLine = typo | blank | overlong | doubtful_edit
type ReplyCount = Int where 0 <= it <= 30
type PauseInSeconds = Int where 0 <= it <= 10

test "a client that keeps reading gets every reply before the end, whatever it goes on to write" (
  last_line: LastLine,
  count: ReplyCount,
  pause: PauseInSeconds,
) with scenarios {
  with_server(() => {
    model = send("ann", "{create_big()}\n")
    edit_line = "EDIT big 1 stop 6\n"
    (line, more, last_reply) = match last_line {
      :typo => ("GTE big\n", edit_line, "ERR syntax\n")
      :blank => ("\n", edit_line, "ERR syntax\n")
      :overlong => ("x".repeat(70_000) + "\n", edit_line, "ERR syntax\n")
      :doubtful_edit => (edit_line, "an unfinished line", "ERR unknown\n")
    }

    if last_line is :doubtful_edit { set_disk_fault(:error) }
    socket = net.connect("127.0.0.1", 8090)
    (_, arrived) = tasks.all(
      () => socket.add("GET big\n".repeat(count) + line),
      () => read_while_writing(socket, 1s * pause, more),
    )

    expect arrived == model.repeat(count) + last_reply
    if last_line is not :doubtful_edit { expect send("ann", "GET big\n") == model }
  })
}

test "a bad line is answered even if the edit before it gets unknown" with scenarios {
  with_server(() => {
    _ = send("ann", create_abc)
    set_disk_fault(:error)
    reply = write_bytes("ann", "EDIT abc 1 move 1 99-200\ntypo\n", 1m)
    expect reply.bytes() == "ERR unknown\nERR syntax\n" and reply.is_closed()
  })
}

// Writes every second, and returns how long it takes for that to fail.
fn time_until_reset(socket: net.Conn) -> Duration {
  began = Clock.now()
  while Clock.now() - began < 5m and Net.write(socket, "GET abc\n") is :sent { _ = tasks.sleep(1s) }

  Clock.now() - began
}

test "a client that never closes is given a minute after its last reply, and no more"
    with scenarios {
  with_server(() => {
    model = send("ann", "{create_big()}\n")
    count = each(0, 8)  // Eight replies are more than its socket holds.
    socket = net.connect("127.0.0.1", 8090)
    socket.add("GET big\n".repeat(count) + "typo\n")
    if count > 0 { wait(50s) }

    expect read_while_writing(socket, 0s, "") == model.repeat(count) + "ERR syntax\n"
    expect 60s <= time_until_reset(socket) <= 65s
  })
}

test "silent clients give up their places a minute after a bad line" with scenarios {
  with_server(() => {
    var sockets = List<net.Conn>()
    for _ in 0..256 { sockets.push(net.connect("127.0.0.1", 8090)) }
    for socket in sockets { socket.add("typo\n") }

    expect send("late", "GET abc\n") == ""
    wait(55s)
    expect receive("late") == ""
    wait(8s)
    expect receive("late") == "ERR no-gene\n"
  })
}

// ## Stopping

test "a stop that can't save exits with 1, says why and loses nothing" with scenarios {
  with_server(() => {
    _ = send("ann", create_abc)
    set_disk_fault(:full)
    since = checkpoint()
    send_sigterm()
    expect since.exit_codes() == [1]
    expect since.was_logged("another build may refuse it")

    set_disk_fault(:ok)
    start([])
    expect send("bo", "GET abc\n") == new_abc
  })
}

// Stops a server that has one gene, with this fault on its disk. Returns its exit code and how long
// that took. If the code is 0, another build has to open the data, and otherwise the same one.
fn stop_under(fault: scenarios.DiskFault) -> (Int, Duration) {
  kill()
  server = start_command("--listen 127.0.0.1:8090 --data data")
  wait(1s)
  if send("ann", create_abc) != new_abc { panic("the gene wasn't created") }
  close("ann")

  set_disk_fault(fault, optional: true, checks_next_run: false)
  began = Clock.now()
  server.signal(:term)
  code = server.wait_for_exit(1h) else panic("it didn't stop")
  time = Clock.now() - began

  set_disk_fault(:ok)
  start_build(if code == 0 { 1 } else { 0 }, [])
  if send("bo", "GET abc\n") != new_abc { panic("after exit {code}, it didn't open") }
  (code, time)
}

// A save takes six or seven syncs.
test "a stop waits over two minutes for a slow save, but not for ever" with scenarios {
  with_server(() => {
    (sync_time, expected) = each((25s, 0), (55s, 1))
    since = checkpoint()
    (code, time) = stop_under(:slow(sync_time))
    expect code == expected and time > 2m
    expect since.was_logged("couldn't be saved whole within 180s") == (code == 1)
  })
}

type DiskTrouble = full | failing | slow
type Severity = Int where 0 <= it <= 10

test "whatever is wrong with the disk, another build opens the data if a stop exits with 0" (
  trouble: DiskTrouble,
  severity: Severity,
) with scenarios {
  with_server(() => {
    (code, _) = stop_under(match trouble {
      :full => :full
      :failing => :error_after(severity)
      :slow => :slow(20s * severity)
    })

    expect code == 0 or code == 1
  })
}

test "whatever fails during a stop, another build opens the data if it exits with 0"
    with scenarios {
  with_server(() => {
    _ = send("ann", create_abc)
    since = checkpoint()
    simulate(() => {
      (_, _) =
        tasks.all(() => exchange("curator", "EDIT abc 1 move 1 99-200"), () => send_sigterm())
      start_build(if since.exit_codes() == [0] { 1 } else { 0 }, [])
    })

    expect not since.exit_codes().has(2)
    expect send("reader", "GET abc 1\n") == new_abc
  })
}

// ## Curators at the same time

// Sends one request, and returns what has arrived by the time its reply has, notices included.
fn exchange(connection: Str, line: Str) -> Text {
  arrived = write_bytes_until(connection, "{line}\n", 5s, so_far => {
    text = so_far.bytes().utf8_lossy()
    text.ends_with("\n") and reply_in(text) is not none
  })

  arrived.bytes().utf8_lossy()
}

fn reply_in(text: Str) -> Text? {
  copy try text.lines().first_where(line => not is_notice(line))
}

fn is_notice(line: Str) -> Bool { line.starts_with("CHANGED ") }

type Action = get | get_at(Int) | history | propose(Proposal) | undo(Int, Int)

fn Action.draw(seen: Str) -> Action {
  revision = revision_in(seen)
  match Sim.below(10) {
    0 | 1 => :get
    2 => if Sim.below(2) == 0 { :history } else { :get_at(1 + Sim.below(revision)) }
    3 | 4 if revision > 1 => {
      last = revision - Sim.below(revision - 1)
      :undo(last - Sim.below(last - 1), last)
    }
    else => :propose(Proposal.draw_from(seen))
  }
}

fn Action.line(self) -> Text {
  match self {
    :get => "GET abc"
    :get_at(revision) => "GET abc {revision}"
    :history => "HISTORY abc"
    :propose(proposal) => proposal.line()
    :undo(first, last) => "UNDO abc {first}-{last}"
  }
}

// Each curator reads, edits or undoes, basing each edit on the last model that it was sent.
// Returns its calls, and the revisions that it learned of by a notice or by making them.
fn curate(name: Str, first_reply: Str) -> (List<concurrency_check.Call<Action, Text>>, List<Int>) {
  var calls = List<concurrency_check.Call<Action, Text>>(), heard = List<Int>()
  var seen = copy first_reply
  for _ in 0..6 {
    action = Action.draw(seen)
    call = concurrency_check.call(
      action,
      concurrency_check.Timing { gaps: [0s, 0s, 5ms] },
      step => exchange(name, step.line()),
    )

    for line in (call.result else "").lines() {
      is_model = line.starts_with("OK abc ")
      if is_model { seen = line }
      if is_notice(line) or (is_model and action is :propose(_) | :undo(_, _)) {
        heard.push(revision_in(line))
      }
    }

    calls.push(call)
  }

  (calls, heard)
}

fn revision_in(line: Str) -> Int {
  line.words().get(2)?.to_int() else panic("no revision in {line}")
}

test "concurrent curators' replies match some serial order, and each hears of every edit" (
  is_forward: Bool,
) with scenarios {
  with_server(() => {
    first = Reference.new(if is_forward { "+" } else { "-" })
    names = ["ann", "bo", "cy"]
    _ = exchange("ann", first.create_line())
    for name in names { expect exchange(name, "GET abc").trim() == first.reply() }

    sessions = simulate(only: [], () => tasks.map(names, name => curate(name, first.reply())))
    calls = concurrency_check.merge(sessions.map(session => session.0))
    expect calls.all(call => reply_in(call.result else "") is not none)

    violation = concurrency_check.find_violation(first, calls, (plain, call) => {
      reply = reply_in(call.result else "") else return false
      match call.request {
        :get => reply == plain.reply()
        :get_at(revision) => revision <= plain.revision() and reply == plain.reply_at(revision)
        :history => reply == plain.history(1)
        :propose(proposal) => verdict_of(reply) == plain.judge(proposal)
        :undo(from, to) => plain.judge_undo(from, to, reply)
      }
    })

    expect violation is none

    latest = revision_in(exchange("last", "GET abc"))
    for at, name in names {
      heard = sessions[at].1 + receive(name).lines().map(revision_in)
      expect heard == List.filled_by(latest - 1, earlier => earlier + 2)
    }
  })
}

test "of curators who edit one exon at once, exactly one succeeds" with scenarios {
  with_server(() => {
    _ = send("first", create_abc)
    arrived = simulate(only: [], () => {
      tasks.map_index(3, i => exchange("curator-{i}", "EDIT abc 1 move 1 {90 + i}-200"))
    })

    answers = arrived.filter_map(reply_in).sorted()
    expect answers[..2] == List.filled(2, "ERR conflict exon 1 was edited in revision 2")
    expect send("last", "GET abc\n") == "{answers[2]}\n"
  })
}

test "of curators who set the span at once, exactly one succeeds" with scenarios {
  with_server(() => {
    _ = send("first", create_abc)
    arrived = simulate(only: [], () => {
      tasks.map_index(3, i => exchange("curator-{i}", "EDIT abc 1 span 1-{900 + i}"))
    })

    answers = arrived.filter_map(reply_in).sorted()
    expect answers[..2] == List.filled(2, "ERR conflict the span was edited in revision 2")
    expect send("last", "GET abc\n") == "{answers[2]}\n"
  })
}

test "whatever fails, a span that's sent again is applied once" with scenarios {
  with_server(() => {
    _ = send("first", create_abc)
    line = "EDIT abc 1 span 1-2000"
    arrived = simulate(() => exchange("curator", line))

    power_loss()
    start([])
    widened = new_abc.replace("abc 1", "abc 2").replace("1-1000", "1-2000")
    if reply_in(arrived) == widened.trim() { expect send("reader", "GET abc\n") == widened }

    _ = exchange("reader", line)
    expect send("reader", "GET abc 1\nGET abc\n") == new_abc + widened
  })
}

test "whatever fails, what was confirmed is kept, and a retry isn't applied twice" with scenarios {
  with_server(() => {
    _ = send("first", create_abc)
    edits = ["EDIT abc 1 split 1 111-120", "EDIT abc 1 move 3 501-700"]
    effects = [" 4:121-200:0 ", " 3:501-700:0"]
    _ = send("watcher", "GET abc\n")
    arrived = simulate(() => tasks.map_index(2, i => exchange("curator-{i}", edits[i])))
    notices = receive("watcher").lines().count(is_notice)

    power_loss()
    start([])
    saved = send("reader", "GET abc\n")
    expect revision_in(saved) >= 1 + notices
    for i in 0..2 {
      if (reply_in(arrived[i]) else "").starts_with("OK ") { expect saved.contains(effects[i]) }
      if reply_in(arrived[i]) == "ERR unavailable" { expect not saved.contains(effects[i]) }
    }

    for line in edits { _ = exchange("reader", line) }

    expect send("reader", "GET abc\n")
      == "OK abc 3 chr1 + 1-1000 151 560 1:101-110:0 4:121-200:0 2:301-400:2 3:501-700:0\n"
  })
}

test "whatever fails, an undo that's sent twice is applied once, and the past is kept"
    with scenarios {
  with_server(() => {
    merged = send("first", create_abc + "EDIT abc 1 merge 1 2; move 1 101-399\n")
    arrived = simulate(() => tasks.map_index(2, i => exchange("curator-{i}", "UNDO abc 2")))

    power_loss()
    start([])
    undone = "OK abc 3 chr1 + 1-1000 151 560 1:101-200:0 4:301-400:2 3:501-600:0\n"
    confirmed = arrived.filter_map(reply_in).filter(reply => reply.starts_with("OK "))
    if not confirmed.is_empty() {
      expect confirmed == [undone.trim()] and send("reader", "GET abc\n") == undone
    }

    _ = exchange("reader", "UNDO abc 2")
    expect send("reader", "GET abc 1\nGET abc 2\nGET abc\n") == merged + undone
    expect send("reader", "HISTORY abc\n") == "OK 2 2:1,2 3:1,4\n"
  })
}

test "whatever fails, a client that's still connected has heard of every saved edit"
    with scenarios {
  with_server(() => {
    _ = send("first", create_abc)
    _ = send("watcher", "GET abc\n")
    edits = ["EDIT abc 1 move 1 99-200", "EDIT abc 1 move 2 304-400", "EDIT abc 1 move 3 501-700"]
    _ = simulate(() => tasks.map_index(3, i => exchange("curator-{i}", edits[i])))

    wait(1m)  // Every edit has been saved or given up by now.
    arrived = write_bytes("watcher", "", 1s)
    heard = arrived.bytes().utf8_lossy().lines().map(revision_in)
    expect heard == List.filled_by(heard.size, earlier => earlier + 2)
    if not arrived.is_closed() {
      expect revision_in(exchange("watcher", "GET abc")) == heard.size + 1
    }
  })
}
