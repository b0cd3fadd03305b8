import ./genome { Genome }
import ./helpers { ask, ask_briefly, genome_after, utr_requests }
import ./reference { Proposal, Reference, verdict_of }

// On either strand, exons 2 to 4 have 50, 100 and 60 coding bases, and 1 and 5 have none.
const exons = "11-50 101-200 301-400 501-600 701-800"

fn genome_on(sign: Str) -> Genome {
  var genome = Genome.new()
  coding = if sign == "+" { "151 560" } else { "560 151" }
  _ = ask(edit genome, "CREATE abc chr1 {sign} 1-1000 {coding} {exons}")
  genome
}

fn revise(edit genome: Genome, base: Int, steps: Str) -> Text {
  ask_briefly(edit genome, "EDIT abc {base} {steps}")
}

fn revise_new(sign: Str, steps: Str) -> Text {
  var genome = genome_on(sign)
  revise(edit genome, 1, steps)
}

test "a boundary can move by whole codons, or by any amount outside the coding region" {
  expect revise_new("+", "move 3 304-406")
    == "r2 151 560 1:11-50:0 2:101-200:0 3:304-406:2 4:501-600:0 5:701-800:0"
  expect revise_new("-", "move 2 100-200; move 5 702-1000")
    == "r2 560 151 1:11-50:0 2:100-200:1 3:301-400:0 4:501-600:0 5:702-1000:0"
}

test "a frameshift is refused at the first exon downstream that the edit doesn't touch" {
  expect revise_new("+", "move 2 101-201") == "ERR phase exon 3 would go from phase 2 to 0"
  expect revise_new("+", "move 3 301-401") == "ERR phase exon 4 would go from phase 0 to 1"
  expect revise_new("-", "move 3 301-401") == "ERR phase exon 2 would go from phase 1 to 2"
  expect revise_new("-", "move 4 500-600") == "ERR phase exon 3 would go from phase 0 to 1"
}

test "with no such exon, it's refused at the stop, and not at a non-coding exon after it" {
  expect revise_new("+", "move 4 500-600")
    == "ERR phase exon 4 ends the coding region 1/3 into a codon"
  expect revise_new("-", "move 2 101-199")
    == "ERR phase exon 2 ends the coding region 2/3 into a codon"
}

test "shifts that cancel out have to name the exons between them" {
  shifts = "move 2 101-201; move 4 502-600"
  expect revise_new("+", shifts) == "ERR phase exon 3 would go from phase 2 to 0"
  expect revise_new("+", "{shifts}; move 3 301-400")
    == "r2 151 560 1:11-50:0 2:101-201:0 3:301-400:0 4:502-600:1 5:701-800:0"
}

test revise_new {
  "+", "move 3 200-400"               => "ERR overlap exon 3 doesn't begin after exon 2 ends"
  "+", "move 1 901-950"               => "ERR overlap exon 2 doesn't begin after exon 1 ends"
  "+", "move 5 701-1001"              => "ERR outside exon 5 isn't within the gene"
  "+", "move 2 152-200"               => "ERR coding the start isn't in an exon"
  "+", "move 1 11-40; move 6 901-950" => "ERR no-exon exon 6 isn't in the model"
  "+", "move 0 11-40"                 => "ERR syntax"
  "+", "move 1 11-40;"                => "ERR syntax"
  "+", ""                             => "ERR syntax"
}

test "a stale edit is accepted only if no later edit touched its exons" {
  var genome = genome_on("+")
  expect revise(edit genome, 1, "move 3 304-400").starts_with("r2 ")
  expect revise(edit genome, 2, "move 1 12-50").starts_with("r3 ")
  expect revise(edit genome, 1, "move 5 701-801; move 3 301-403")
    == "ERR conflict exon 3 was edited in revision 2"
  expect revise(edit genome, 2, "move 1 11-51") == "ERR conflict exon 1 was edited in revision 3"
  expect revise(edit genome, 1, "move 5 701-801")
    == "r4 151 560 1:12-50:0 2:101-200:0 3:304-400:2 4:501-600:0 5:701-801:0"
  expect revise(edit genome, 2, "move 3 301-400").starts_with("r5 ")
}

test "a stale edit's exons are found on the latest model" {
  var genome = genome_after(["CREATE t chr1 + 1-100 2 4 1-10 51-60", "EDIT t 1 move 2 71-80"])
  expect ask(edit genome, "EDIT t 1 stop 54; stop 4")
    == "OK t 3 chr1 + 1-100 2 4 1:1-10:0 2:71-80:0"
  expect ask(edit genome, "EDIT t 1 stop 75; stop 4")
    == "ERR conflict exon 1 was edited in revision 3"
  expect ask(edit genome, "HISTORY t") == "OK 2 2:2 3:1"
}

test "two disjoint edits can't add up to an overlap" {
  var genome = genome_on("+")
  expect revise(edit genome, 1, "move 4 501-660").starts_with("r2 ")
  expect revise(edit genome, 1, "move 5 650-800")
    == "ERR overlap exon 5 doesn't begin after exon 4 ends"
}

test "an edit needs a gene and a revision that exist" {
  var genome = genome_on("+")
  expect revise(edit genome, 2, "move 1 11-40") == "ERR revision the latest is 1"
  expect revise(edit genome, 0, "move 1 11-40") == "ERR syntax"
  expect ask(edit genome, "EDIT ABC 1 move 1 11-40") == "ERR no-gene"
}

test "a split cuts out an intron, and a merge undoes it" {
  var genome = genome_on("+")
  expect revise(edit genome, 1, "split 3 311-340")
    == "r2 151 560 1:11-50:0 2:101-200:0 3:301-310:2 6:341-400:0 4:501-600:0 5:701-800:0"
  expect revise(edit genome, 2, "merge 3 6")
    == "r3 151 560 1:11-50:0 2:101-200:0 3:301-400:2 4:501-600:0 5:701-800:0"

  // The id 6 isn't used again.
  expect revise(edit genome, 3, "split 1 30-49; split 1 12-20")
    == "r4 151 560 1:11-11:0 8:21-29:0 7:50-50:0 2:101-200:0 3:301-400:2 4:501-600:0 5:701-800:0"
}

test "splits and merges have to keep the frame" {
  expect revise_new("+", "split 3 311-341") == "ERR phase exon 4 would go from phase 0 to 2"
  expect revise_new("+", "merge 2 3") == "ERR phase exon 4 would go from phase 0 to 1"
  expect revise_new("+", "merge 2 3; move 2 101-399")
    == "r2 151 560 1:11-50:0 2:101-399:0 4:501-600:0 5:701-800:0"
}

test "a split or a merge has to make sense" {
  expect revise_new("+", "split 1 {each("11-20", "40-50", "60-70", "1-99")}")
    == "ERR split exon 1 doesn't extend past both ends of the intron"
  expect revise_new("+", "split 2 150-152") == "ERR coding the start isn't in an exon"
  expect revise_new("+", "merge 1 3") == "ERR merge exon 3 isn't the next one after exon 1"
  expect revise_new("+", "merge 2 1") == "ERR merge exon 1 isn't the next one after exon 2"
  expect revise_new("+", "merge 1 1") == "ERR merge exon 1 isn't the next one after exon 1"
  expect revise_new("+", "move 1 901-950; merge 1 2")
    == "ERR overlap exon 2 doesn't begin after exon 1 ends"
  expect revise_new("+", "split 1 20-30; move 6 32-50") == "ERR no-exon exon 6 isn't in the model"
}

const create_p = "CREATE p chr1 + 101-600 151 560 101-200 301-400 501-600"

fn revise_p(steps: Str) -> Text {
  var genome = genome_after([create_p])
  ask(edit genome, "EDIT p 1 {steps}")
}

// In a rejection, the higher part of a split goes by the id of the exon that it's cut from.
test revise_p {
  "split 3 511-520"                  => "ERR phase exon 3 ends the coding region 2/3 into a codon"
  "move 3 501-700; split 3 571-580"  => "ERR outside exon 3 isn't within the gene"
  "move 2 301-520; split 2 331-360"  => "ERR overlap exon 3 doesn't begin after exon 2 ends"
  "split 2 331-360; move 2 301-370"  => "ERR overlap exon 2 would be split into parts that overlap"
  "split 1 111-120; split 3 511-520" => "ERR phase exon 3 ends the coding region 2/3 into a codon"
  "split 3 511-520; split 1 111-120" => "ERR phase exon 3 ends the coding region 2/3 into a codon"
  "split 2 311-340; move 4 341-400"  => "ERR no-exon exon 4 isn't in the model"
}

test "once a split is accepted, its higher part goes by its own id" {
  var genome = genome_after([create_p])
  expect ask(edit genome, "EDIT p 1 split 2 311-340")
    == "OK p 2 chr1 + 101-600 151 560 1:101-200:0 2:301-310:2 4:341-400:0 3:501-600:0"
  expect ask(edit genome, "EDIT p 2 move 4 341-520")
    == "ERR overlap exon 3 doesn't begin after exon 4 ends"
}

test "on the reverse strand, a split's higher part is upstream, and is named in the same way" {
  var genome = genome_after(["CREATE r chr1 - 101-600 560 151 101-200 301-400 501-600"])
  expect ask(edit genome, "EDIT r 1 move 1 101-199; split 1 111-120")
    == "ERR phase exon 1 ends the coding region 2/3 into a codon"
  expect ask(edit genome, "EDIT r 1 split 1 111-120")
    == "OK r 2 chr1 - 101-600 560 151 1:101-110:0 4:121-200:1 2:301-400:0 3:501-600:0"
  expect ask(edit genome, "EDIT r 2 move 4 121-199")
    == "ERR phase exon 4 ends the coding region 2/3 into a codon"
}

test "a stale edit conflicts with both parts of a split, and with both sides of a merge" {
  var genome = genome_on("+")
  expect revise(edit genome, 1, "split 5 741-760").starts_with("r2 ")
  expect revise(edit genome, 1, "merge 1 2").starts_with("r3 ")
  expect revise(edit genome, 1, "merge 4 5") == "ERR conflict exon 5 was edited in revision 2"
  expect revise(edit genome, 1, "move 6 761-801") == "ERR conflict exon 6 was edited in revision 2"
  expect revise(edit genome, 2, "move 1 12-50") == "ERR conflict exon 1 was edited in revision 3"
  expect revise(edit genome, 2, "move 2 99-200")
    == "ERR conflict exon 2 has been merged into another"
  expect revise(edit genome, 2, "merge 3 4; merge 2 3")
    == "ERR conflict exon 2 has been merged into another"
  expect revise(edit genome, 1, "split 3 311-340").starts_with("r4 ")
}

test "an edit that names an exon after merging it away is told so, and not that it conflicts" {
  step = each("merge 2 3", "move 2 101-200", "split 2 111-120", "merge 1 2")
  expect revise_new("+", "merge 1 2; {step}")
    == "ERR merge exon 2 is merged into another by an earlier step"
}

test "three exons are joined by naming the first one twice" {
  expect revise_new("+", "merge 1 2; merge 1 3; move 1 11-399")
    == "r2 151 560 1:11-399:0 4:501-600:0 5:701-800:0"
}

test "the start and the stop can move in frame, even to another exon" {
  expect revise_new("+", "start 302")
    == "r2 302 560 1:11-50:0 2:101-200:0 3:301-400:0 4:501-600:0 5:701-800:0"
  expect revise_new("+", "stop 702")
    == "r2 151 702 1:11-50:0 2:101-200:0 3:301-400:2 4:501-600:0 5:701-800:1"
  expect revise_new("-", "start 702; stop 154")
    == "r2 702 154 1:11-50:0 2:101-200:1 3:301-400:0 4:501-600:2 5:701-800:0"
}

test "the start and the stop have to stay in frame, in order and in exons" {
  expect revise_new("+", "start 152") == "ERR phase exon 3 would go from phase 2 to 1"
  expect revise_new("+", "start 152; stop 561") == "ERR phase exon 3 would go from phase 2 to 1"
  expect revise_new("+", "stop 561") == "ERR phase exon 4 ends the coding region 1/3 into a codon"
  expect revise_new("+", "start 250") == "ERR coding the start isn't in an exon"
  expect revise_new("+", "stop 2000") == "ERR coding the stop isn't in an exon"
  expect revise_new("+", "stop 149") == "ERR coding the stop comes before the start"
}

test "moving the start touches each exon that it passes, and no other" {
  var genome = genome_on("+")
  expect revise(edit genome, 1, "start 504").starts_with("r2 ")
  expect revise(edit genome, 1, "move 2 99-200") == "ERR conflict exon 2 was edited in revision 2"
  expect revise(edit genome, 1, "move 3 304-400") == "ERR conflict exon 3 was edited in revision 2"
  expect revise(edit genome, 1, "stop 563") == "ERR conflict exon 4 was edited in revision 2"
  expect revise(edit genome, 1, "move 1 12-50; move 5 702-800").starts_with("r3 ")
}

test "two curators can move the start and the stop at once, but can't both move the start" {
  var genome = genome_on("+")
  expect revise(edit genome, 1, "start 154").starts_with("r2 154 560 ")
  expect revise(edit genome, 1, "stop 563").starts_with("r3 154 563 ")
  expect revise(edit genome, 1, "start {each(49, 148, 154, 302)}")
    == "ERR conflict exon 2 was edited in revision 2"
}

test "only a span step makes room for an exon, and it can come before or after the move" {
  var genome = genome_after(utr_requests[..1])
  expect ask(edit genome, "EDIT utr 1 move 1 51-200") == "ERR outside exon 1 isn't within the gene"

  steps = each("move 1 51-200; span 51-600", "span 51-600; move 1 51-200")
  expect ask(edit genome, "EDIT utr 1 {steps}")
    == "OK utr 2 chr2 + 51-600 151 560 1:51-200:0 2:301-400:2 3:501-600:0"
}

test "a span touches no exon, so it doesn't conflict with work on them" {
  var genome = genome_after(utr_requests[..2])
  expect ask(edit genome, "EDIT utr 2 span 51-900")
    == "OK utr 3 chr2 + 51-900 151 560 1:51-200:0 2:301-400:2 3:501-600:0"
  expect ask(edit genome, "HISTORY utr") == "OK 2 2:1 3:"
  expect ask(edit genome, "EDIT utr 2 move 3 501-700")
    == "OK utr 4 chr2 + 51-900 151 560 1:51-200:0 2:301-400:2 3:501-700:0"

  _ = ask(edit genome, "CREATE minus chr2 - 1-1000 560 151 101-200 301-400 501-600")
  _ = ask(edit genome, "EDIT minus 1 split 2 311-340")
  expect ask(edit genome, "EDIT minus 1 span 101-600")
    == "OK minus 3 chr2 - 101-600 560 151 1:101-200:1 2:301-310:0 4:341-400:0 3:501-600:0"
}

test "the exons are checked against the edit's last span" {
  var genome = genome_after(utr_requests[..4])
  expect ask(edit genome, "EDIT utr {each(3, 4)} {each("", "span 1-999;")} span 51-699")
    == "ERR outside exon 3 isn't within the gene"
  expect ask(edit genome, "EDIT utr 4 span 52-900") == "ERR outside exon 1 isn't within the gene"
  expect genome == genome_after(utr_requests[..4])

  expect ask(edit genome, "EDIT utr 4 span 1-10; span 51-650; move 3 501-650")
    == "OK utr 5 chr2 + 51-650 151 560 1:51-200:0 2:301-400:2 3:501-650:0"
  expect ask(edit genome, "EDIT utr 4 move 1 50-200") == "ERR outside exon 1 isn't within the gene"
}

test revise_new {
  "-", "span 600-101"         => "ERR syntax"
  "-", "span 0-600"           => "ERR syntax"
  "-", "span 600"             => "ERR syntax"
  "+", "span 1-1000000000001" => "ERR syntax"
  "+", "span 1 1-1000"        => "ERR syntax"
}

test "a span that its curator hadn't seen isn't overwritten, even by the same edit" {
  var genome = genome_on("+")
  first = each("span 1-2000", "span 1-1000")
  expect revise(edit genome, 1, first).starts_with("r2 ")
  expect revise(edit genome, 2, "move 1 12-50").starts_with("r3 ")
  expect revise(edit genome, 1, each(first, "span 1-900", "move 5 701-900; span 1-900"))
    == "ERR conflict the span was edited in revision 2"
  expect revise(edit genome, 1, "span 1-900; move 1 13-50")
    == "ERR conflict exon 1 was edited in revision 3"
  expect revise(edit genome, 2, "span 1-900").starts_with("r4 ")
}

test "two spans conflict though they move opposite ends, or one of them changes nothing" {
  var genome = genome_after([
    "CREATE s chr1 + 101-600 151 180 101-200 301-400 501-600",
    "EDIT s 1 span 101-900",
  ])
  expect ask(edit genome, "EDIT s 1 span 51-600; move 1 51-200")
    == "ERR conflict the span was edited in revision 2"
  expect ask(edit genome, "EDIT s 2 span 101-900")
    == "OK s 3 chr1 + 101-900 151 180 1:101-200:0 2:301-400:0 3:501-600:0"
  expect ask(edit genome, "EDIT s 2 span 51-900")
    == "ERR conflict the span was edited in revision 3"
}

type Damage =
  | repeated_id
  | id_not_given_out
  | mark_from_the_future
  | span_from_the_future
  | overlap
  | outside
  | wrong_phase
  | partial_codon

test "a saved gene that breaks a rule isn't loaded" {
  var genome = genome_on(each("+", "-"))
  expect revise(edit genome, 1, "split 3 311-340").starts_with("r2 ")
  :model(model) = genome.look_up(:get("abc")) else panic("it was just created")
  expect bytes.try_decode<Gene>(bytes.encode(model.gene)) == model.gene

  var saved = model.gene.stand_in()
  edit layout = saved.layout
  match each(Damage.all) {
    :repeated_id => layout.exons[5].id = layout.exons[0].id
    :id_not_given_out => layout.ids_used = 5
    :mark_from_the_future => layout.exons[0].edited_at = 3
    :span_from_the_future => layout.span_edited_at = 3
    :overlap => layout.exons[0].span = Span { low: 11, high: 101 }
    :outside => layout.span = Span { low: 12, high: 1000 }
    :wrong_phase => layout.exons[2].phase = 1
    :partial_codon => layout.stop += 1
  }

  expect bytes.try_decode<Gene>(bytes.encode(saved)) is none
}

test "a gene loads at any revision" {
  :model(model) = genome_on("+").look_up(:get("abc")) else panic("it was just created")
  saved = SavedGene { ..model.gene.stand_in(), revision: Int.max_value() }
  expect bytes.try_decode<Gene>(bytes.encode(saved))?.revision == Int.max_value()
}

type Staleness = Int where 0 <= it <= 3

test "a series of edits gets the same verdicts as from the plain version" (
  is_forward: Bool,
  series: [Staleness; 40],
) {
  var plain = Reference.new(if is_forward { "+" } else { "-" }), genome = Genome.new()
  expect ask(edit genome, plain.create_line()) == plain.reply()

  for staleness in series {
    base = max(plain.revision() - staleness, 1)
    proposal = Proposal.draw(base, plain.versions[base - 1])
    expect verdict_of(ask(edit genome, proposal.line())) == plain.judge(proposal)
    expect ask(edit genome, "GET abc") == plain.reply()
  }
}
