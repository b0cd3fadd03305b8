import ./helpers { abc_requests, ask, genome_after }

test read_abc {
  "HISTORY abc"   => "OK 2 2:2,4 3:3"
  "HISTORY abc 1" => "OK 2 2:2,4 3:3"
  "HISTORY abc 2" => "OK 1 3:3"
  "HISTORY abc 3" => "OK 0"
  "HISTORY abc 4" => "ERR revision the latest is 3"
  "HISTORY nope"  => "ERR no-gene"
  "HISTORY abc 0" => "ERR syntax"
  "HISTORY"       => "ERR syntax"
}

test "a revision's exons are listed by id, with those that it removed or only passed" {
  var genome = genome_after(abc_requests + ["EDIT abc 3 start 504", "EDIT abc 4 merge 4 3"])
  expect ask(edit genome, "HISTORY abc 3") == "OK 2 4:1,2,3,4 5:3,4"
}

test "a long history comes in pages" {
  edits = List.filled_by(102, at => "EDIT abc {at + 1} move 3 501-600")
  var genome = genome_after(abc_requests[..1] + edits)
  page = List.filled_by(100, at => "{at + 2}:3").join(" ")
  expect ask(edit genome, "HISTORY abc") == "OK 100 {page}"
  expect ask(edit genome, "HISTORY abc 101") == "OK 2 102:3 103:3"
}

// Listing them all would use up the memory.
test "a history that says a revision created more exons than a gene holds isn't listed" {
  var genome = altered(genome_after(abc_requests), "abc", past => {
    past.changes[1].ids_used = each(1004, 1 << 40)
  })

  expect ask(edit genome, "HISTORY abc") == "ERR no-history"
}
