import ./genome { Genome }
import ./helpers { ask, create_big }

// Creates a gene at 100-999, and returns its exons or the refusal.
fn exons_of_new_gene(sign: Str, coding: Str, exons: Str) -> Text {
  var genome = Genome.new()
  reply = ask(edit genome, "CREATE abc chr1 {sign} 100-999 {coding} {exons}")
  reply.trim_prefix("OK abc 1 chr1 {sign} 100-999 {coding} ")
}

test "a phase is the coding length before its exon, in the direction of transcription" {
  exons = "100-110 201-210 301-310 401-410 990-999"
  expect exons_of_new_gene("+", "204 404", exons)
    == "1:100-110:0 2:201-210:0 3:301-310:1 4:401-410:2 5:990-999:0"
  expect exons_of_new_gene("-", "404 204", exons)
    == "1:100-110:0 2:201-210:2 3:301-310:1 4:401-410:0 5:990-999:0"
}

test "a partial codon is refused at the exon that holds the stop" {
  exons = "100-110 201-210 301-310 401-410 990-999"
  expect exons_of_new_gene("+", "204 405", exons)
    == "ERR phase exon 4 ends the coding region 1/3 into a codon"
  expect exons_of_new_gene("-", "406 204", exons)
    == "ERR phase exon 2 ends the coding region 2/3 into a codon"
  expect exons_of_new_gene("+", "204 204", exons)
    == "ERR phase exon 2 ends the coding region 1/3 into a codon"
}

test exons_of_new_gene {
  "+", "100 105", "100-102 103-999"   => "1:100-102:0 2:103-999:0"
  "+", "100 105", "100-103 103-999"   => "ERR overlap exon 2 doesn't begin after exon 1 ends"
  "+", "100 102", "200-300 100-102"   => "ERR overlap exon 2 doesn't begin after exon 1 ends"
  "+", "100 102", "99-200"            => "ERR outside exon 1 isn't within the gene"
  "+", "100 102", "100-200 300-1000"  => "ERR outside exon 2 isn't within the gene"
  "+", "100 102", ""                  => "ERR coding the start isn't in an exon"
  "+", "201 303", "100-200 301-400"   => "ERR coding the start isn't in an exon"
  "+", "198 300", "100-200 301-400"   => "ERR coding the stop isn't in an exon"
  "+", "102 100", "100-200"           => "ERR coding the stop comes before the start"
  "-", "100 102", "100-200"           => "ERR coding the stop comes before the start"
  "+", "100 102", "200-100"           => "ERR syntax"
  "+", "0 2", "100-200"               => "ERR syntax"
  "+", "100 1000000000001", "100-200" => "ERR syntax"
  ".", "100 102", "100-200"           => "ERR syntax"
}

test "a gene can have a thousand exons, and no more" {
  var genome = Genome.new()
  longer = create_big().replace(" 1-1000 ", " 1-2000 ")
  expect ask(edit genome, "{longer} 2000-2000") == "ERR too-many-exons"
  expect ask(edit genome, longer).ends_with(" 1000:1000-1000:0")
}
