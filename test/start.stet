// The exit codes of a server that can't start.
import exec
import io
import net
import ./driver { Client, Server, check_start, server_command }

fn check_exit(options: [Text], expected: Int) {
  code = exec.run(server_command(options), timeout: 60s).code()
  if code != expected { panic("with {options}, it exited with {code}") }
}

// Moves the end of revision 2's exon 101-160, which only the history has, and leaves the checksum.
fn damage_history(folder: Path) {
  saved_span: [u8; 4] = [0x18, 101, 0x18, 160]
  for name in io.list_names(folder) {
    file: Path = "{folder}/{name}"
    var contents = io.read(file)
    at = contents.find_bytes(saved_span) else continue
    contents[at + 3] += 1
    return io.save(file, contents)
  }

  panic("no file has the history")
}

fn main() {
  check_exit([], 2)

  server = Server.start("data")
  var client = Client.new(server.port)
  check_start(client.ask("CREATE g chr1 + 1-1000 1 3 1-50 101-150 201-250"), "OK g 1 ")
  check_exit(["--data", "data"], 3)
  check_start(client.ask("EDIT g 1 move 2 101-160"), "OK g 2 ")
  check_start(client.ask("EDIT g 2 move 2 101-170"), "OK g 3 ")

  Net.close(client.socket)
  if server.stop() != 0 { panic("the server didn't stop cleanly") }
  damage_history("data")
  check_exit(["--data", "data"], 4)
}
