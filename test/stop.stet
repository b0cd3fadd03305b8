// Stops that can't save for lack of memory, or that take long to.
import net
import tasks
import ./driver { Client, Server, check_start, even_exons }

fn try_stop_in_256_mb(gene_count: Size, exit_code: Int) {
  folder = "genes-{gene_count}"
  server = Server.start(folder, memory: "256M")
  var client = Client.new(server.port)
  place = "chr1 + 1-1000 1 3 {even_exons(10)}"
  for first in 0..gene_count by 100 {
    client.socket.add(List.filled_by(100, at => "CREATE g{first + at} {place}\n").join(""))
    for number in first..first + 100 { check_start(client.reply(), "OK g{number} 1 ") }
  }

  code = server.stop()
  if code != exit_code { panic("with {gene_count} genes, it exited with {code}") }

  restarted = Server.start(folder, memory: "256M")
  client = Client.new(restarted.port)
  check_start(client.ask("GET g{gene_count - 1}"), "OK g{gene_count - 1} 1 ")
}

// The server is paused for 21 s as it saves 5,000 revisions that each touched 1,000 exons.
fn try_slow_save() {
  server = Server.start("slow")
  var client = Client.new(server.port)
  check_start(client.ask("CREATE big chr1 + 1-100000 1 3 {even_exons(1000)}"), "OK big 1 ")
  for base in 1..=5000 {
    check_start(client.ask("EDIT big {base} stop 99901; stop 3"), "OK big {base + 1} ")
  }

  Net.close(client.socket)
  server.signal(:term)
  _ = tasks.sleep(100ms)
  server.signal(:stop)
  _ = tasks.sleep(21s)
  server.signal(:cont)
  if server.stop() != 0 { panic("it didn't stop cleanly") }
}

fn main() {
  try_stop_in_256_mb(90_000, exit_code: 1)
  try_stop_in_256_mb(60_000, exit_code: 0)
  try_slow_save()
}
