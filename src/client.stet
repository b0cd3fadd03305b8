// What the event loop keeps for one connection, and how it's cut into requests.
import net
import streams { LineReader }
import ./genome { Request }
import ./pacing
import ./requests

const max_line_bytes = 64 << 10

pub type ClientId = distinct Int

// Whether more of a client's requests can come. Those before a bad line are still answered.
pub type Intake = open | ended | bad_line

pub type Client {
  pub readonly socket: net.ConnId,
  input: List<u8> = [],
  lines: LineReader = LineReader.new_fail_fast(max_line_bytes),
  has_stopped_sending: Bool = false,
  has_input_to_parse: Bool = false,
  postponed: Request? = none,  // It was parsed too late to have a share to itself.
  pub intake: Intake = :open,
  pub is_behind: Bool = false,  // Its requests wait until it has read what it was sent.
}

pub fn Client.new(socket: net.ConnId) -> Client { Client { socket } }

pub fn Client.add_input(edit self, bytes: [u8]) {
  @input.extend(bytes)
  @has_input_to_parse = true
}

pub fn Client.end_input(edit self) {
  @has_stopped_sending = true
  @has_input_to_parse = true
}

// Reading only goes on once the input so far is used up, which limits how much of it is kept.
pub fn Client.needs_input(self) -> Bool { not @has_input_to_parse }

pub fn Client.is_ready(self) -> Bool { @has_input_to_parse and not @is_behind }

// Returns this client's share of the next round. pacing.stet says why that's limited.
pub fn Client.take_requests(edit self) -> List<Request> {
  var taken = List<Request>()
  while @is_ready() and taken.size < pacing.max_requests_per_share {
    request = @postponed.take() else @next_request() else break
    if pacing.takes_whole_share(request) {
      if taken.is_empty() { taken.push(request) } else { @postponed = request }
      break
    }

    taken.push(request)
  }

  taken
}

// Returns none if no whole request has arrived. A last line with no newline is dropped, since it
// may have been cut short and still parse.
fn Client.next_request(edit self) -> Request? {
  has_line = @lines.next_from_buffer(edit @input, ended: false) catch _ {
    @intake = :bad_line
    return none
  }

  if not has_line {
    @has_input_to_parse = false
    if @has_stopped_sending { @intake = :ended }
    return none
  }

  // A bad line ends the connection, since a web page can make a browser post commands here.
  request = requests.parse(@lines.line())
  if request is none { @intake = :bad_line }
  request
}
