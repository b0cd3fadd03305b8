// A connection that has been given its last reply. If it were closed, anything more that the client
// wrote would draw a reset, which loses the replies that are still on their way. So the server only
// stops sending, and drops what arrives until the client closes too.
import net

// It's closed anyway once the client has taken nothing for this long, as when it has everything.
const patience = 60s

pub type Parting {
  socket: net.ConnId,
  backlog: (Size, Int)? = none,  // what the server and the system held for it, at the last look
  progressed_at: MonotonicTime,
}

pub fn Parting.new(socket: net.ConnId) -> Parting {
  Parting { socket, progressed_at: Clock.monotonic() }
}

// Call this every so often, with the number of bytes that haven't been passed to the system yet.
pub fn Parting.has_run_out(edit self, unsent_bytes: Size) -> Bool {
  now = Clock.monotonic()
  backlog = (unsent_bytes, Net.unacked_bytes(@socket))
  if @backlog != backlog {
    @backlog = backlog
    @progressed_at = now
  }

  now - @progressed_at >= patience
}
