import ./helpers { ask, genome_after }

test "a request can have extra white space, leading zeros and a semicolon in a name" {
  var genome = genome_after(["CREATE x;y chr1 + 1-1000000000000 1 999999999999 1-1000000000000"])
  expect ask(edit genome, "  EDIT\tx;y 01 stop 3;stop 006 ")
    == "OK x;y 2 chr1 + 1-1000000000000 1 6 1:1-1000000000000:0"
  expect ask(edit genome, "get x;y") == "ERR syntax"
}
