// Lets a script start the built server and talk to it.
import exec
import net
import streams { LineReader }
import tasks
import unix

pub data Server { process: exec.Child, port: net.Port }

// The command that runs it on a port that's free, with these other options.
pub fn server_command(options: [Text]) -> exec.Command {
  program = Env.get("PROGRAM") else panic("PROGRAM isn't set")
  exec.any_program(program, ["--listen", "127.0.0.1:0"] + options)
}

// Returns once it's listening.
pub fn Server.start(folder: Str, memory: Str = "4G") -> Server {
  command = server_command(["--data", folder])
  settings = [exec.any_env("STET_MEMORY", memory)]
  :started(process) = exec.start(command, exec.Start { output: :pipe, error: :inherit, settings })
    else panic("the server didn't start")

  greeting = Exec.stream(process, :output)?.next() else panic("the server didn't start")
  number = greeting.trim().cut_last(':').1?.to_int() else panic("it names its port")
  Server { process, port: net.Port.of(number) else panic("it names its port") }
}

pub fn Server.signal(self, kind: unix.SignalKind) {
  if Exec.signal(@process, kind, group: false) is not :done { panic("it wasn't signaled") }
}

pub fn Server.kill(self) { _ = exec.stop(@process, :kill, 10s) }

// Sends SIGTERM, and returns the exit code.
pub fn Server.stop(self) -> Int {
  :exited(code) = exec.stop(@process, :term, 60s) else panic("the server didn't stop")
  code
}

pub data Client { socket: net.Conn, lines: LineReader = LineReader.new(2 << 20) }

pub fn Client.new(port: net.Port) -> Client { Client { socket: net.connect("127.0.0.1", port) } }

// Returns none once the server has closed the connection.
pub fn Client.next_line(edit self) -> Text? {
  if not tasks.limit_waits(60s, () => @socket.next_line(edit @lines)) { return none }
  @lines.line().utf8_lossy()
}

pub fn Client.reply(edit self) -> Text {
  loop {
    line = @next_line() else panic("the server closed the connection")
    if not line.starts_with("CHANGED ") { return line }
  }
}

pub fn Client.ask(edit self, request: Str) -> Text {
  @socket.add("{request}\n")
  @reply()
}

pub fn check_start(reply: Str, expected: Str) {
  if not reply.starts_with(expected) { panic("expected {expected}, got {reply.first_bytes(200)}") }
}

// The spans `1-50 101-150` and so on.
pub fn even_exons(count: Size) -> Text {
  List.filled_by(count, at => "{100 * at + 1}-{100 * at + 50}").join(" ")
}
