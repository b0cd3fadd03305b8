// The event loop that serves every client. In each round it reads what has arrived, has the engine
// run those requests as one batch, and sends the replies and notices once the batch is on disk. So
// every client sees the edits in the order in which they were applied.
import conns { Conns }
import net
import tasks
import server/state_machine
import ./client { Client, ClientId }
import ./genome { Engine, Reply, Request }
import ./pacing
import ./parting { Parting }
import ./replies

const batch_timeout = 30s
const drain_timeout = 3s

// No event says when a parting client has taken its replies, so the loop looks this often.
const parting_interval = 1s

const limits = conns.Limits {
  max_unsent_bytes: pacing.max_unsent_bytes,
  max_connections: 256,
  idle_timeout: 24h,  // A curator may only listen for hours.
  write_timeout: 60s,
}

type Hub {
  sockets: Conns<ClientId> = Conns<ClientId>.new(limits),
  clients: Map<ClientId, Client> = Map(),
  partings: Map<ClientId, Parting> = Map(),  // These are no longer among the clients.
  accepted_count: Int = 0,
}

// One round's requests, and the client that sent each.
data Batch { senders: List<ClientId> = [], requests: List<Request> = [] }

// Serves clients until the program is told to stop, and then sends what they're still owed.
pub fn serve(listener: net.Conn) {
  var hub = Hub {}
  tasks.cancel_when(() => hub.run(listener), () => _ = Signal.wait_for_term())
  tasks.limit_waits(drain_timeout, () => hub.drain())
}

fn Hub.run(edit self, listener: net.Conn) {
  while not tasks.is_canceled() {
    for id, client in @clients { @sockets.pause(id, not client.needs_input()) }

    tasks.limit_waits(@longest_wait(), () => @sockets.wait_and_accept([listener.id()]))
    @handle_events()
    @answer_requests()
    @part_with_finished()
    @close_overdue()
  }
}

fn Hub.longest_wait(self) -> Duration {
  if @clients.any((_, client) => client.is_ready()) { return 0s }
  if @partings.is_empty() { forever } else { parting_interval }
}

fn Hub.handle_events(edit self) {
  while @sockets.next() is some(event) {
    match take event {
      :accepted(socket, _) => {
        @accepted_count += 1
        id = ClientId(@accepted_count)
        client = Client.new(socket.id())
        if @sockets.add(id, take socket) { @clients[id] = client }
      }
      :data(id, bytes) => if edit @clients.get(id) is some(client) { client.add_input(bytes) }
      :read_closed(id) => if edit @clients.get(id) is some(client) { client.end_input() }
      :writable(id) => if edit @clients.get(id) is some(client) { client.is_behind = false }
      :closed(id, _) => {
        _ = @clients.swap_remove(id)
        _ = @partings.swap_remove(id)
      }
    }
  }
}

fn Hub.answer_requests(edit self) {
  Batch { senders, requests } = @take_batch()
  if requests.is_empty() { return }

  // A shutdown lets the batch finish, so that its senders learn what became of it.
  outcomes = tasks.uncanceled(batch_timeout, () => state_machine.call_all(Engine, requests))
  @send_replies(senders, outcomes)
  @mark_those_behind()
  if outcomes.any(is_in_doubt) { @end_every_connection() }
}

fn Hub.take_batch(edit self) -> Batch {
  var batch = Batch {}
  for id, edit client in @clients {
    for request in client.take_requests() {
      batch.senders.push(id)
      batch.requests.push(request)
    }
  }

  batch
}

fn Hub.send_replies(edit self, senders: [ClientId], outcomes: [Reply]) {
  for index, reply in outcomes {
    sender = senders.get(index) else panic("the engine gives one reply for each request")
    @send(sender, replies.text(reply))
    if reply is :answered(model) { @tell_others(sender, replies.notice(model)) }
  }
}

fn Hub.tell_others(edit self, sender: ClientId, notice: Str) {
  for id in @clients.keys() {
    if id != sender { @send(id, notice) }
  }
}

fn Hub.send(edit self, id: ClientId, line: Str) {
  pacing.send_or_disconnect(edit @sockets, id, line)
}

fn Hub.mark_those_behind(edit self) {
  for id, edit client in @clients {
    if not client.is_behind {
      client.is_behind = pacing.has_fallen_behind(edit @sockets, id)
    }
  }
}

fn is_in_doubt(reply: Reply) -> Bool { reply is :failed(cause) and not cause.had_no_effect() }

// An edit that's in doubt may have been saved with no notice, so clients have to reconnect and read
// again. One that has sent a bad line is still told so.
fn Hub.end_every_connection(edit self) {
  Log.line("closing every connection, since an edit may or may not have been saved")
  for _, edit client in @clients {
    if client.intake is :open { client.intake = :ended }
  }
}

fn Hub.part_with_finished(edit self) {
  finished = @clients.filter_map((id, client) => if client.intake is :open { none } else { id })
  for id in finished {
    client = @clients.swap_remove(id) else panic("parting with one client removes no other")
    if client.intake is :bad_line { @send(id, replies.bad_syntax) }
    @sockets.pause(id, false)
    @sockets.shutdown(id)
    @partings[id] = Parting.new(client.socket)
  }
}

fn Hub.close_overdue(edit self) {
  for id, edit parting in @partings {
    if parting.has_run_out(@sockets.unsent_bytes(id)) { @sockets.close(id) }
  }
}

fn Hub.drain(edit self) {
  for id in @clients.keys() + @partings.keys() {
    @sockets.pause(id, false)  // Unread input would make the close a reset, which can lose replies.
    @sockets.close(id)
  }

  while not @sockets.is_empty() and not tasks.is_canceled() {
    @sockets.wait()
    while @sockets.next() is not none {}
  }
}
