// Keeps what's waiting to be sent to a client under 2 MB. It takes three rules together:
//
// 1. A client gets a limited share of each round, so one round's replies to it are well under 2 MB.
// 2. If a round leaves it with over 64 KB waiting, it has fallen behind, and gets no share until it
//    has taken everything. So its replies never pile up, however many requests it sends.
// 3. Notices can't be held back, so they do pile up for a client that isn't reading. At 2 MB it's
//    disconnected.
import conns { Conns }
import ./client { ClientId }
import ./genome { Request }

// This also limits how long one client can hold up the others.
pub const max_requests_per_share = 16

const max_unsent_bytes_to_keep_up = 64 << 10

pub const max_unsent_bytes = 2 << 20

// A HISTORY's reply can be over a megabyte, so there's no room for others beside it.
pub fn takes_whole_share(request: Request) -> Bool { request is :look_up(:history(_, _)) }

// If this returns true, a :writable event will say when the client has taken everything.
pub fn has_fallen_behind(edit sockets: Conns<ClientId>, id: ClientId) -> Bool {
  if sockets.unsent_bytes(id) <= max_unsent_bytes_to_keep_up { return false }

  // That event only follows a send that was refused. An empty one never is, so this offers one byte
  // under a limit that has already been passed.
  sockets.set_max_unsent(id, max_unsent_bytes_to_keep_up)
  if sockets.send(id, " ") is :queued { panic("a send over the limit is refused") }
  sockets.set_max_unsent(id, max_unsent_bytes)
  true
}

// `sockets` has `max_unsent_bytes` as its limit, but takes a line of any length if nothing is
// waiting.
pub fn send_or_disconnect(edit sockets: Conns<ClientId>, id: ClientId, line: Str) {
  if line.size > max_unsent_bytes or sockets.send(id, line) is :full { sockets.abort(id) }
}
