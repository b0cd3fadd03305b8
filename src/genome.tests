import ./helpers { SavedGenome, ask }

fn create_named(edit genome: Genome, name: Str, chromosome: Str) -> Text {
  ask(edit genome, "CREATE {name} {chromosome} + 1-100 1 3 1-50")
}

test "a listing has one chromosome's genes, oldest first, with their latest revisions" {
  var genome = Genome.new()
  _ = create_named(edit genome, "xyz", "chr1")
  _ = create_named(edit genome, "other", "chr2")
  _ = create_named(edit genome, "abc", "chr1")
  expect create_named(edit genome, "other", "chr1") == "ERR exists"
  _ = ask(edit genome, "EDIT abc 1 stop 6")

  expect ask(edit genome, "LIST chr1") == "OK 2 xyz 1 abc 2"
  expect ask(edit genome, "LIST chr2") == "OK 1 other 1"
  expect ask(edit genome, "LIST chr3") == "OK 0"
}

test "a long listing comes in pages" {
  var genome = Genome.new()
  for number in 1..=502 { _ = create_named(edit genome, "g{number}", "chr1") }

  first_page = ask(edit genome, "LIST chr1")
  expect first_page.starts_with("OK 500 g1 1 g2 1 ") and first_page.ends_with(" g500 1")
  expect ask(edit genome, "LIST chr1 500") == "OK 2 g501 1 g502 1"
  expect ask(edit genome, "LIST chr1 {each(502, 9999)}") == "OK 0"
  expect ask(edit genome, "LIST chr1 -1") == "ERR syntax"
}

test "a saved genome isn't loaded if a listing has a gene that isn't on its chromosome" {
  var genome = Genome.new()
  _ = create_named(edit genome, "abc", "chr1")
  _ = create_named(edit genome, "other", "chr2")
  expect bytes.try_decode<Genome>(bytes.encode(genome)) == genome

  var saved = SavedGenome.of(genome)
  expect saved.load() == genome

  saved.names_by_chromosome["chr1"].push(each("missing", "other"))
  expect saved.load() is none
}

test "a name is 1 to 64 visible ASCII characters" {
  var genome = Genome.new()
  expect create_named(edit genome, "n".repeat(64), "HLA-A*01:01").starts_with("OK ")
  expect create_named(edit genome, each("n".repeat(65), "gène", "a\u{1b}b"), "chr1") == "ERR syntax"
}
