// curation --listen HOST:PORT --data FOLDER
//
// A server on which curators edit gene models. README.md describes its protocol.

// One loop serves everyone, so a panic in any module would end the server.
must only panic explicitly

import cli
import error
import net
import serving
import system
import tasks
import server/state_machine
import ./genome { Engine, Genome }
import ./hub

const save_timeout = 3m

// The code of the failure by which `save_and_stop` stops the engine once its save has worked.
const stopped_after_saving = "saved"

// Serves gene models to curators' clients.
data Options is cli.Cli {
  listen: net.Address,  // where clients connect
  data: cli.File,       // the folder that holds the models
}

// The exit code is 2 for a bad option, 3 if the data is in use, 4 if it's damaged, and 1 for any
// other failure, such as a stop that couldn't save.
fn main() {
  system.private_file_modes()  // so that this machine's other users can't read what it saves
  options = cli.read<Options>("curation")
  _serving = serving.begin()
  with Engine = state_machine.new() {
    state_machine.run(
      Engine,
      options.data.path(),
      Genome.new,
      execute: Genome.execute,
      look_up: Genome.look_up,
      serve: () => {
        listen(options.listen)
        save_and_stop()
      },
    ) catch e {
      if e.code != stopped_after_saving { fail e }
    }
  }
}

// Another build can only open the data once it's been saved whole. If `serve` returned, the engine
// would do that itself, but wouldn't say whether it had worked. So this saves, and then fails
// either way, which stops the engine without a second save.
fn save_and_stop() {
  match tasks.within(save_timeout, () => state_machine.snapshot_now(Engine)) {
    :whole(true) | :cut_short(true) =>
      fail error.with_code(error.stopped("it was told to"), stopped_after_saving)
    :whole(false) => fail not_saved("with this memory and disk")
    :cut_short(false) => fail not_saved("within {save_timeout}")
  }
}

fn not_saved(reason: LogLine) -> error.Error {
  error.other("the data couldn't be saved whole {reason}, so another build may refuse it")
}

fn listen(address: net.Address) {
  listener = net.listen(address.host, address.port)
  port = LocalPort.of_conn(listener) else panic("a TCP listener has a port")
  Console.line("listening on {address.line_with_port(port)}")
  hub.serve(listener)
}
