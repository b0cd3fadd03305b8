// The event loop that serves every client. In each round it reads what has arrived, has the engine
// run those requests as one batch, and sends the replies and notices once the batch is on disk. So
// every client sees the edits in the order in which they were applied.
import conns { Conns }
import net
import streams { LineReader }
import tasks
import server/state_machine
import ./genome { Engine, Request }
import ./replies
import ./requests

const max_line_bytes = 64 << 10
const batch_timeout = 30s
const drain_timeout = 3s

const limits = conns.Limits {
  max_unsent_bytes: 256 << 10,
  max_connections: 256,
  idle_timeout: 24h,  // A curator may only listen for hours.
  write_timeout: 60s,
}

type ClientId = distinct Int

// Whether more of a client's requests can come. Those before a bad line are still answered.
type Intake = open | ended | bad_line

type Client {
  input: List<u8> = [],
  lines: LineReader = LineReader.new_fail_fast(max_line_bytes),
  has_stopped_sending: Bool = false,
  intake: Intake = :open,
}

// Returns none if no whole request has arrived. A last line with no newline is dropped, since it
// may have been cut short and still parse.
fn Client.next_request(edit self) -> Request? {
  has_line = @lines.next_from_buffer(edit @input, ended: false) catch _ {
    @intake = :bad_line
    return none
  }

  if not has_line {
    if @has_stopped_sending { @intake = :ended }
    return none
  }

  // A bad line ends the connection, since a web page can make a browser post commands here.
  request = requests.parse(@lines.line())
  if request is none { @intake = :bad_line }
  request
}

type Hub {
  sockets: Conns<ClientId> = Conns<ClientId>.new(limits),
  clients: Map<ClientId, Client> = Map(),
  accepted_count: Int = 0,
}

// Serves clients until the program is told to stop, and then sends what they're still owed.
pub fn serve(listener: net.Conn) {
  var hub = Hub {}
  tasks.cancel_when(() => hub.run(listener), () => _ = Signal.wait_for_term())
  tasks.limit_waits(drain_timeout, () => hub.drain())
}

fn Hub.run(edit self, listener: net.Conn) {
  while not tasks.is_canceled() {
    @sockets.wait_and_accept([listener.id()])
    @handle_events()
    @answer_requests()
    @close_finished()
  }
}

fn Hub.handle_events(edit self) {
  while @sockets.next() is some(event) {
    match take event {
      :accepted(socket, _) => {
        @accepted_count += 1
        id = ClientId(@accepted_count)
        if @sockets.add(id, take socket) { @clients[id] = Client {} }
      }
      :data(id, bytes) => if edit @clients.get(id) is some(client) { client.input.extend(bytes) }
      :read_closed(id) => if edit @clients.get(id) is some(client) {
        client.has_stopped_sending = true
      }
      :writable(_) => {}
      :closed(id, _) => _ = @clients.swap_remove(id)
    }
  }
}

fn Hub.answer_requests(edit self) {
  var senders = List<ClientId>(), batch = List<Request>()
  for id, edit client in @clients {
    while client.next_request() is some(request) {
      senders.push(id)
      batch.push(request)
    }
  }

  if batch.is_empty() { return }

  // A shutdown lets the batch finish, so that its senders learn what became of it.
  outcomes = tasks.uncanceled(batch_timeout, () => state_machine.call_all(Engine, batch))
  for index, reply in outcomes {
    @send(senders[index], replies.text(reply))
    if reply is :answered(model) { @tell_others(senders[index], replies.notice(model)) }
  }

  // An edit may have been saved with no notice, so clients have to reconnect and read again.
  if outcomes.any(reply => reply is :failed(cause) and not cause.had_no_effect()) {
    Log.line("closing every connection, since an edit may or may not have been saved")
    for _, edit client in @clients { client.intake = :ended }
  }
}

fn Hub.tell_others(edit self, sender: ClientId, notice: Str) {
  for id in @clients.keys() {
    if id != sender { @send(id, notice) }
  }
}

fn Hub.send(edit self, id: ClientId, line: Str) {
  if @sockets.send(id, line) is :full { @sockets.abort(id) }
}

fn Hub.close_finished(edit self) {
  for id in @clients.keys() {
    match @clients[id].intake {
      :open => continue
      :ended => {}
      :bad_line => @send(id, replies.bad_syntax)
    }

    @sockets.close(id)
    _ = @clients.swap_remove(id)
  }
}

fn Hub.drain(edit self) {
  for id, _ in @clients { @sockets.close(id) }

  while not @sockets.is_empty() and not tasks.is_canceled() {
    @sockets.wait()
    while @sockets.next() is not none {}
  }
}
