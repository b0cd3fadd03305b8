// Clients that fall behind with their reading, as pacing.stet describes.
import server/scenarios { wait, write_bytes_until }
import /src/helpers { create_big }
import /src/main {
  big_requests, create_abc, is_notice, new_abc, send, send_many, stall_bo, with_server,
}

// Returns the lines that were waiting for bo, up to the reply to one more request.
fn catch_up_bo() -> List<Text> {
  reply = write_bytes_until("bo", "LIST chr9\n", 30s, so_far => so_far.bytes().ends_with("OK 0\n"))
  reply.bytes().utf8_lossy().lines().map(line => copy line)
}

test "a client that isn't reading holds up only its own requests, and loses none" with scenarios {
  with_server(() => {
    // Its replies come to more than the server would keep for one client.
    stall_bo("{create_big()}\n" + "GET big\n".repeat(200) + create_abc)
    expect send("ann", "GET abc\n") == "ERR no-gene\n"

    model = send("ann", "GET big\n")
    reply = write_bytes_until("bo", "", 30s, so_far => so_far.bytes().ends_with(new_abc))
    expect reply.bytes().utf8_lossy() == model.repeat(201) + new_abc
  })
}

test "a client can ask for many long histories at once, and isn't disconnected" with scenarios {
  with_server(() => {
    _ = send("ann", "{create_big(size: 3, stop: 3000)}\n")
    _ = send_many("ann", 100, at => "EDIT big {at + 1} stop 3; stop 3000")

    ids = List.filled_by(1000, at => "{at + 1}").join(",")
    history = "OK 100 {List.filled_by(100, at => "{at + 2}:{ids}").join(" ")}\n"
    stall_bo(create_abc + "HISTORY big\n".repeat(8) + "GET abc\n")

    expected = new_abc + history.repeat(8) + new_abc
    reply = write_bytes_until("bo", "", 30s, so_far => so_far.bytes().size >= expected.size)
    expect reply.bytes().size == expected.size and reply.bytes() == expected
  })
}

test "a history of over a megabyte holds up its client's next request" with scenarios {
  set_time_limit(120s)
  with_server(() => {
    merges = List.filled_by(999, at => "merge 1 {at + 2}").join(";")
    _ = send("ann", "{create_big(size: 3)}\nEDIT big 1 {merges}\n")
    _ = send_many("ann", 110, at => "UNDO big 2-{at + 2}")

    stall_bo(create_abc + "HISTORY big 11\n".repeat(2) + "GET abc\n")
    expect catch_up_bo().count(line => line.size > 1_150_000) == 2
  })
}

test "a client that has fallen behind still hears of every edit, in order" with scenarios {
  with_server(() => {
    stall_bo(big_requests)
    _ = send("ann", create_abc)
    _ = send_many("ann", 40, at => "EDIT abc {at + 1} move 3 501-{600 + at}")

    lines = catch_up_bo()
    expect lines.filter(is_notice) == List.filled_by(41, at => "CHANGED abc {at + 1} chr1")
    expect lines.count(line => line.starts_with("OK big 1 ")) == 41
  })
}

test "a client that takes nothing for 60 s is disconnected" with scenarios {
  with_server(() => {
    stall_bo(big_requests)
    (pause, stays_connected) = each((50s, true), (60s, false))
    wait(pause)
    expect (catch_up_bo().last() == "OK 0") == stays_connected
  })
}
