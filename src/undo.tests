import sim
import ./genome { Genome }
import ./helpers { abc_requests, ask, ask_briefly, create_big, genome_after, utr_requests }
import ./reference { Proposal, Reference, verdict_of }

test "an undo keeps later work on other exons, and counts as an edit" {
  var genome = genome_after(abc_requests)
  expect ask(edit genome, "UNDO abc 2")
    == "OK abc 4 chr1 + 1-1000 151 620 1:101-200:0 2:301-400:2 3:501-650:0"
  expect ask_briefly(edit genome, "UNDO abc 2") == "ERR conflict exon 2 was edited in revision 4"
  expect ask_briefly(edit genome, "EDIT abc 3 move 2 304-400")
    == "ERR conflict exon 2 was edited in revision 4"
  expect ask_briefly(edit genome, "EDIT abc 4 move 4 341-400")
    == "ERR conflict exon 4 has been merged into another"
  expect ask_briefly(edit genome, "EDIT abc 1 move 1 91-200").starts_with("r5 ")
}

test "an exon that was removed comes back under a new id, and an undo can be undone" {
  var genome = genome_after(abc_requests + ["UNDO abc 2", "EDIT abc 4 merge 1 2; move 1 101-399"])
  expect ask_briefly(edit genome, "UNDO abc 5") == "r6 151 620 1:101-200:0 5:301-400:2 3:501-650:0"
  expect ask(edit genome, "HISTORY abc 3") == "OK 3 4:2,4 5:1,2 6:1,5"

  expect ask_briefly(edit genome, "UNDO abc 2-5") == "ERR conflict exon 1 was edited in revision 6"
  expect ask_briefly(edit genome, "UNDO abc 2-6")
    == "r7 151 560 1:101-200:0 6:301-400:2 3:501-600:0"
  expect ask_briefly(edit genome, "UNDO abc 7") == "r8 151 620 1:101-200:0 7:301-400:2 3:501-650:0"
  expect ask(edit genome, "HISTORY abc 6") == "OK 2 7:1,3,5,6 8:1,3,6,7"
}

test "two exons with no bases between them can be joined and parted again" {
  var genome = genome_after(["CREATE j chr1 + 1-100 1 9 1-4 5-9"])
  expect ask(edit genome, "EDIT j 1 merge 1 2") == "OK j 2 chr1 + 1-100 1 9 1:1-9:0"
  expect ask(edit genome, "UNDO j 2") == "OK j 3 chr1 + 1-100 1 9 1:1-4:0 3:5-9:1"
  expect ask(edit genome, "HISTORY j") == "OK 2 2:1,2 3:1,3"
}

const create_rev = "CREATE rev chr1 - 1-1000 560 151 101-200 301-400 501-600"

test "new ids are given from the lowest position up, on the reverse strand too" {
  var genome =
    genome_after([create_rev, "EDIT rev 1 merge 2 3; merge 1 2; move 1 101-600; stop 153"])
  expect ask_briefly(edit genome, "UNDO rev 2") == "r3 560 151 1:101-200:1 4:301-400:0 5:501-600:0"
}

test "an exon can't go back onto one that stays" {
  var genome = genome_after([create_rev, "EDIT rev 1 move 2 361-400", "EDIT rev 2 move 1 101-320"])
  expect ask_briefly(edit genome, "UNDO rev 2")
    == "ERR overlap exon 2 doesn't begin after exon 1 ends"
  expect ask_briefly(edit genome, "UNDO rev 3").starts_with("r4 ")
  expect ask(edit genome, "UNDO rev 2")
    == "OK rev 5 chr1 - 1-1000 560 151 1:101-200:1 2:301-400:0 3:501-600:0"
}

// Makes one edit after another to a gene whose only coding exon is 1, and then undoes the first.
fn undo_first(edits: Str) -> Text {
  var genome = genome_after(["CREATE g chr1 + 1-1000 1 9 1-30 101-200 301-400 501-600"])
  for done, steps in edits.split('/').list() {
    reply = ask_briefly(edit genome, "EDIT g {done + 1} {steps}")
    if reply.starts_with("ERR") { panic("{steps} got {reply}") }
  }

  ask_briefly(edit genome, "UNDO g 2")
}

// Nor can it go past one, even if it had been removed, or the other is new.
test undo_first {
  "move 3 451-480 / move 2 411-440"                   => "ERR overlap exon 3 doesn't begin after exon 2 ends"
  "move 3 211-240 / move 4 251-280"                   => "ERR overlap exon 4 doesn't begin after exon 3 ends"
  "move 3 211-240 / move 4 251-600 / split 4 281-500" => "ERR overlap exon 4 doesn't begin after exon 3 ends"
  "merge 2 3; move 2 101-200 / move 4 251-280"        => "ERR overlap exon 4 doesn't begin after exon 3 ends"
  "move 3 451-480 / move 2 101-301"                   => "ERR overlap exon 3 doesn't begin after exon 2 ends"
  "move 3 451-480 / move 2 101-300"                   => "r4 1 9 1:1-30:0 2:101-300:0 3:301-400:0 4:501-600:0"
}

// It conflicts with whatever has touched or removed its exons, even if that changed nothing.
test undo_first {
  "move 3 301-401 / move 3 301-401"  => "ERR conflict exon 3 was edited in revision 3"
  "move 3 301-401 / merge 2 3"       => "ERR conflict exon 3 has been merged into another"
  "split 3 311-320 / move 5 322-400" => "ERR conflict exon 5 was edited in revision 3"
  "stop 504 / move 3 301-403"        => "ERR conflict exon 3 was edited in revision 3"
}

test "an undo moves back only the end of the coding region that its revisions moved" {
  var genome = genome_after(abc_requests + ["EDIT abc 3 start 154"])
  expect ask_briefly(edit genome, "UNDO abc 3")
    == "r5 154 560 1:101-200:0 2:301-310:2 4:341-400:0 3:501-600:0"
  expect ask_briefly(edit genome, "EDIT abc 4 stop 563")
    == "ERR conflict exon 3 was edited in revision 5"
}

test "the exons of an undo get their phases back" {
  var genome = genome_after([create_rev, "EDIT rev 1 move 3 500-600; move 2 302-400"])
  expect ask_briefly(edit genome, "GET rev") == "r2 560 151 1:101-200:1 2:302-400:1 3:500-600:0"
  expect ask_briefly(edit genome, "UNDO rev 2") == "r3 560 151 1:101-200:1 2:301-400:0 3:501-600:0"
}

test "an undo can't take a gene past 1,000 exons" {
  var genome =
    genome_after([create_big(size: 9, gap: 1), "EDIT big 1 merge 2 3", "EDIT big 2 split 5 44-45"])
  expect ask_briefly(edit genome, "UNDO big 2") == "ERR too-many-exons"
  expect ask_briefly(edit genome, "UNDO big 2-3")
    .starts_with("r4 1 3 1:1-9:0 2:11-19:0 1002:21-29:0 4:")
}

test "an undo takes back the span that its revisions set" {
  var genome = genome_after(utr_requests)
  expect ask(edit genome, "UNDO utr 5")
    == "OK utr 6 chr2 + 51-900 151 560 1:51-200:0 2:301-400:2 3:501-700:0"
  expect ask(edit genome, "UNDO utr 2-6")
    == "OK utr 7 chr2 + 101-600 151 560 1:101-200:0 2:301-400:2 3:501-600:0"
}

test "an undo of a span alone touches no exon, and counts as setting the span" {
  var genome = genome_after(abc_requests + ["EDIT abc 3 span {each("1-900", "1-1000")}"])
  expect ask_briefly(edit genome, "EDIT abc 3 move 1 91-200").starts_with("r5 ")
  expect ask(edit genome, "UNDO abc 4")
    == "OK abc 6 chr1 + 1-1000 151 620 1:91-200:0 2:301-310:2 4:341-400:0 3:501-650:0"
  expect ask(edit genome, "HISTORY abc 3") == "OK 3 4: 5:1 6:"
  expect ask_briefly(edit genome, each("UNDO abc 4", "EDIT abc 5 span 1-800"))
    == "ERR conflict the span was edited in revision 6"
}

test "an undo keeps a later span if its own revisions didn't set one" {
  var genome = genome_after(abc_requests + ["EDIT abc 3 span 1-900"])
  expect ask(edit genome, "UNDO abc 2-3")
    == "OK abc 5 chr1 + 1-900 151 560 1:101-200:0 2:301-400:2 3:501-600:0"
  expect ask(edit genome, "EDIT abc 4 span 1-800").starts_with("OK abc 6 chr1 + 1-800 ")
}

// It can't overwrite a later span, or leave an exon beyond the one that it ends with.
test undo_first {
  "span 1-2000 / span 1-3000"                 => "ERR conflict the span was edited in revision 3"
  "span 1-2000 / span 1-2000"                 => "ERR conflict the span was edited in revision 3"
  "span 1-1000; move 3 301-401 / span 1-3000" => "ERR conflict the span was edited in revision 3"
  "span 1-2000 / move 4 501-1001"             => "ERR outside exon 4 isn't within the gene"
  "move 4 501-550 / span 1-599"               => "ERR outside exon 4 isn't within the gene"
}

test "an undo that conflicts on both an exon and the span is told of the exon" {
  var genome = genome_after([
    "CREATE b chr1 + 1-1000 1 3 1-50 101-150",
    "EDIT b 1 span 1-2000; move 2 101-160",
    "EDIT b 2 span 1-3000; move 2 101-170",
  ])
  expect ask(edit genome, "UNDO b 2") == "ERR conflict exon 2 was edited in revision 3"
  expect ask(edit genome, "UNDO b 2-3") == "OK b 4 chr1 + 1-1000 1 3 1:1-50:0 2:101-150:0"
}

test "in a rejection, an exon that would come back goes by the id that it had" {
  var genome = genome_after([
    "CREATE u chr1 + 101-600 151 180 101-200 301-400 501-600",
    "EDIT u 1 merge 2 3; move 2 301-400",
    "EDIT u 2 span 101-400",
  ])
  expect ask_briefly(edit genome, "UNDO u 2") == "ERR outside exon 3 isn't within the gene"
  expect ask(edit genome, "UNDO u 2-3")
    == "OK u 4 chr1 + 101-600 151 180 1:101-200:0 2:301-400:0 4:501-600:0"
}

// It may be any of several that would come back.
test undo_first {
  "merge 2 3; merge 2 4; move 2 101-200 / span 1-300" => "ERR outside exon 3 isn't within the gene"
  "merge 2 3; merge 2 4; move 2 101-200 / span 1-400" => "ERR outside exon 4 isn't within the gene"
}

fn undo_abc(line: Str) -> Text {
  var genome = genome_after(abc_requests)
  ask_briefly(edit genome, line)
}

test undo_abc {
  "UNDO abc 3-3"   => "r4 151 560 1:101-200:0 2:301-310:2 4:341-400:0 3:501-600:0"
  "UNDO abc 4"     => "ERR revision the latest is 3"
  "UNDO abc 3-4"   => "ERR revision the latest is 3"
  "UNDO abc 1"     => "ERR revision the first can't be undone"
  "UNDO abc 1-3"   => "ERR revision the first can't be undone"
  "UNDO nope 2"    => "ERR no-gene"
  "UNDO abc 3-2"   => "ERR syntax"
  "UNDO abc 0"     => "ERR syntax"
  "UNDO abc 0-2"   => "ERR syntax"
  "UNDO abc 2-"    => "ERR syntax"
  "UNDO abc 2-3-3" => "ERR syntax"
  "UNDO abc"       => "ERR syntax"
}

type Turn = revise | jump | undo
type Staleness = Int where 0 <= it <= 4

test "a series of edits and undos gets the same answers as from the plain version" (
  is_forward: Bool,
  series: [(Turn, Staleness); 60],
) {
  var plain = Reference.new(if is_forward { "+" } else { "-" }), genome = Genome.new()
  expect ask(edit genome, plain.create_line()) == plain.reply()

  for (turn, staleness) in series {
    base = max(plain.revision() - staleness, 1)
    if turn is :undo {
      first = max(base - sim.one_of([0, 0, 0, 1, 2, 7]), 1)
      reply = ask(edit genome, "UNDO abc {first}-{base}")
      expect plain.judge_undo(first, base, reply)
    } else {
      seen = plain.versions[base - 1]
      proposal = if turn is :jump {
        Proposal.draw_jump(base, seen)
      } else {
        Proposal.draw(base, seen)
      }

      expect verdict_of(ask(edit genome, proposal.line())) == plain.judge(proposal)
    }
  }

  for revision in 1..=plain.revision() {
    expect ask(edit genome, "GET abc {revision}") == plain.reply_at(revision)
    expect ask(edit genome, "HISTORY abc {revision}") == plain.history(revision)
  }
}
