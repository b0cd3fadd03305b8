import ./genome { Genome }
import ./helpers { abc_requests, ask, genome_after }

fn ask_abc(line: Str) -> Text {
  var genome = genome_after(abc_requests)
  reply = ask(edit genome, line)
  if genome != genome_after(abc_requests) { panic("a read changed the genome") }
  reply
}

test ask_abc {
  "GET abc 1"   => "OK abc 1 chr1 + 1-1000 151 560 1:101-200:0 2:301-400:2 3:501-600:0"
  "GET abc 2"   => "OK abc 2 chr1 + 1-1000 151 560 1:101-200:0 2:301-310:2 4:341-400:0 3:501-600:0"
  "GET abc 3"   => "OK abc 3 chr1 + 1-1000 151 620 1:101-200:0 2:301-310:2 4:341-400:0 3:501-650:0"
  "GET abc 4"   => "ERR revision the latest is 3"
  "GET nope 1"  => "ERR no-gene"
  "GET abc 0"   => "ERR syntax"
  "GET abc 1 2" => "ERR syntax"
}

test "a new gene can be read at its only revision" {
  var genome = genome_after(abc_requests[..1])
  expect ask(edit genome, "GET abc 1") == ask(edit genome, "GET abc")
}

test "each revision of a long history reads back as it was answered, also once it's been saved" {
  var genome = Genome.new()
  var answers = [ask(edit genome, abc_requests[0])].list()
  for base in 1..=250 {
    steps = match base % 4 {
      1 => "split 2 311-340"
      2 => "move 1 {base % 100 + 1}-200; start {151 + base % 5 * 3}"
      3 => "merge 2 {4 + base / 4}"
      else => "move 3 501-{700 + base}; stop {560 + base % 7 * 3}"
    }

    answers.push(ask(edit genome, "EDIT abc {base} {steps}"))
    expect answers[base].starts_with("OK abc {base + 1} ")
  }

  genome = bytes.try_decode<Genome>(bytes.encode(genome)) else panic("it didn't load")
  for at, answer in answers { expect ask(edit genome, "GET abc {at + 1}") == answer }
}
