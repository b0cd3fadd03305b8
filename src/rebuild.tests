import ./genome { Genome }
import ./helpers { abc_requests, ask, genome_after }

test read_abc {
  "GET abc 1"   => "OK abc 1 chr1 + 1-1000 151 560 1:101-200:0 2:301-400:2 3:501-600:0"
  "GET abc 2"   => "OK abc 2 chr1 + 1-1000 151 560 1:101-200:0 2:301-310:2 4:341-400:0 3:501-600:0"
  "GET abc 3"   => "OK abc 3 chr1 + 1-1000 151 620 1:101-200:0 2:301-310:2 4:341-400:0 3:501-650:0"
  "GET abc 4"   => "ERR revision the latest is 3"
  "GET nope 1"  => "ERR no-gene"
  "GET abc 0"   => "ERR syntax"
  "GET abc 1 2" => "ERR syntax"
}

test "a new gene can be read at its only revision" {
  var genome = genome_after(abc_requests[..1])
  expect ask(edit genome, "GET abc 1") == ask(edit genome, "GET abc")
  expect ask(edit genome, each("HISTORY abc", "HISTORY abc 1")) == "OK 0"
}

test "each revision of a long history reads back as it was answered, also once it's been saved" {
  var genome = Genome.new()
  var answers = [ask(edit genome, abc_requests[0])].list()
  for base in 1..=250 {
    steps = match base % 4 {
      1 => "split 2 311-340"
      2 => "move 1 {base % 100 + 1}-200; start {151 + base % 5 * 3}"
      3 => "merge 2 {4 + base / 4}"
      else => "move 3 501-{700 + base}; stop {560 + base % 7 * 3}"
    }

    answers.push(ask(edit genome, "EDIT abc {base} {steps}"))
    expect answers[base].starts_with("OK abc {base + 1} ")
  }

  genome = bytes.try_decode<Genome>(bytes.encode(genome)) else panic("it didn't load")
  for at, answer in answers { expect ask(edit genome, "GET abc {at + 1}") == answer }
}

test "each revision keeps its own span, on either side of those that are kept whole" {
  var genome = Genome.new()
  var answers = [ask(edit genome, abc_requests[0])].list()
  interval = each(1, 7, 99, 100, 101)
  for revision in 2..=250 {
    step = if revision % interval == 0 { "span 1-{1000 + revision}" } else { "move 3 501-600" }
    answers.push(ask(edit genome, "EDIT abc {revision - 1} {step}"))
    expect answers[revision - 1].starts_with("OK abc {revision} ")
  }

  genome = bytes.try_decode<Genome>(bytes.encode(genome)) else panic("it didn't load")
  for at, answer in answers { expect ask(edit genome, "GET abc {at + 1}") == answer }
}

// ## Histories that have been altered

const g_requests: List<Text> = [
  "CREATE g chr1 + 1-1000 1 3 1-50 101-150 201-250",
  "EDIT g 1 move 2 101-160",
]

test "a request that needs a revision which isn't valid gets no-history, and changes nothing" {
  var genome = altered(genome_after(g_requests), "g", past => {
    past.changes[0].exons[0].span = Span { low: 32, high: 150 }
  })

  before = genome
  expect ask(edit genome, each("GET g 1", "UNDO g 2")) == "ERR no-history"
  expect genome == before
  expect ask(edit genome, "GET g") == "OK g 2 chr1 + 1-1000 1 3 1:1-50:0 2:101-160:0 3:201-250:0"
}

test "an undo can reach across a revision that isn't valid" {
  var genome = altered(genome_after(g_requests + ["EDIT g 2 move 2 101-170"]), "g", past => {
    past.changes[1].exons[0].span = Span { low: 32, high: 160 }
  })

  for line in ["GET g 2", "UNDO g 2", "UNDO g 3"] {
    expect ask(edit genome, line) == "ERR no-history"
  }

  expect ask(edit genome, "GET g 1") == "OK g 1 chr1 + 1-1000 1 3 1:1-50:0 2:101-150:0 3:201-250:0"
  expect ask(edit genome, "HISTORY g") == "OK 2 2:2 3:2"
  expect ask(edit genome, "UNDO g 2-3")
    == "OK g 4 chr1 + 1-1000 1 3 1:1-50:0 2:101-150:0 3:201-250:0"
}

test "each rule for a model is checked as an earlier revision is rebuilt" {
  var genome = altered(genome_after(g_requests), "g", past => {
    edit exon = past.changes[0].exons[0]
    match each("mark", "id", "phase", "span", "stop") {
      "mark" => exon.edited_at = each(2, 9)
      "id" => exon.id = ExonId(each(1, 4))
      "phase" => exon.phase = 1
      "span" => exon.span = Span { low: 901, high: 1001 }
      else => past.changes[0].stop = 4
    }
  })

  expect ask(edit genome, each("GET g 1", "UNDO g 2")) == "ERR no-history"
}
