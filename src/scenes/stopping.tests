// What SIGTERM does: the last replies, the last save and the exit code.
import tasks
import server/scenarios {
  checkpoint, close, kill, send_sigterm, set_disk_fault, start, start_build, start_command, wait,
}
import /src/main {
  big_requests, create_abc, exchange, new_abc, receive, send, stall_bo, with_server,
}

test "a shutdown answers the edit that's being saved" with scenarios {
  with_server(() => {
    _ = send("ann", create_abc)
    set_disk_fault(:slow(2s))
    expect send("ann", "EDIT abc 1 move 1 99-200\n") == ""
    send_sigterm()
    expect receive("ann").starts_with("OK abc 2 ")
  })
}

test "a shutdown gives a client that isn't reading 3 s" with scenarios {
  with_server(() => {
    stall_bo(big_requests)
    since = checkpoint()
    began = Clock.now()
    send_sigterm()
    expect 3s <= Clock.now() - began < 4s
    expect since.exit_codes() == [0]
  })
}

test "a stop that can't save exits with 1, says why and loses nothing" with scenarios {
  with_server(() => {
    _ = send("ann", create_abc)
    set_disk_fault(:full)
    since = checkpoint()
    send_sigterm()
    expect since.exit_codes() == [1]
    expect since.was_logged("another build may refuse it")

    set_disk_fault(:ok)
    start([])
    expect send("bo", "GET abc\n") == new_abc
  })
}

// Stops a server that has one gene, with this fault on its disk. Returns its exit code and how long
// that took. If the code is 0, another build has to open the data, and otherwise the same one.
fn stop_under(fault: scenarios.DiskFault) -> (Int, Duration) {
  kill()
  server = start_command("--listen 127.0.0.1:8090 --data data")
  wait(1s)
  if send("ann", create_abc) != new_abc { panic("the gene wasn't created") }
  close("ann")

  set_disk_fault(fault, optional: true, checks_next_run: false)
  began = Clock.now()
  server.signal(:term)
  code = server.wait_for_exit(1h) else panic("it didn't stop")
  time = Clock.now() - began

  set_disk_fault(:ok)
  start_build(if code == 0 { 1 } else { 0 }, [])
  if send("bo", "GET abc\n") != new_abc { panic("after exit {code}, it didn't open") }
  (code, time)
}

// A save takes six or seven syncs.
test "a stop waits over two minutes for a slow save, but not for ever" with scenarios {
  with_server(() => {
    (sync_time, expected) = each((25s, 0), (55s, 1))
    since = checkpoint()
    (code, time) = stop_under(:slow(sync_time))
    expect code == expected and time > 2m
    expect since.was_logged("couldn't be saved whole within 180s") == (code == 1)
  })
}

type DiskTrouble = full | failing | slow
type Severity = Int where 0 <= it <= 10

test "whatever is wrong with the disk, another build opens the data if a stop exits with 0" (
  trouble: DiskTrouble,
  severity: Severity,
) with scenarios {
  with_server(() => {
    (code, _) = stop_under(match trouble {
      :full => :full
      :failing => :error_after(severity)
      :slow => :slow(20s * severity)
    })

    expect code == 0 or code == 1
  })
}

test "whatever fails during a stop, another build opens the data if it exits with 0"
    with scenarios {
  with_server(() => {
    _ = send("ann", create_abc)
    since = checkpoint()
    simulate(() => {
      (_, _) =
        tasks.all(() => exchange("curator", "EDIT abc 1 move 1 99-200"), () => send_sigterm())
      start_build(if since.exit_codes() == [0] { 1 } else { 0 }, [])
    })

    expect not since.exit_codes().has(2)
    expect send("reader", "GET abc 1\n") == new_abc
  })
}
