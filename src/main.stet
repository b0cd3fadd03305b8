// curation --listen HOST:PORT --data FOLDER
//
// A server on which curators edit gene models. README.md describes its protocol.

// One loop serves everyone, so a panic in any module would end the server.
must only panic explicitly

import cli
import net
import serving
import system
import server/state_machine
import ./genome { Engine, Genome }
import ./hub

// Serves gene models to curators' clients.
data Options is cli.Cli {
  listen: net.Address,  // where clients connect
  data: cli.File,       // the folder that holds the models
}

// The exit code is 2 for a bad option, 3 if the data is in use, 4 if it's damaged, and 1 for any
// other failure.
fn main() {
  system.private_file_modes()  // so that this machine's other users can't read what it saves
  options = cli.read<Options>("curation")
  _serving = serving.begin()
  with Engine = state_machine.new() {
    state_machine.run(
      Engine,
      options.data.path(),
      Genome.new,
      execute: Genome.execute,
      look_up: Genome.look_up,
      serve: () => listen(options.listen),
    )
  }
}

fn listen(address: net.Address) {
  listener = net.listen(address.host, address.port)
  port = LocalPort.of_conn(listener) else panic("a TCP listener has a port")
  Console.line("listening on {address.line_with_port(port)}")
  hub.serve(listener)
}
