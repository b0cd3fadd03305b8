// Loading a saved history. The tests of history.stet and rebuild.stet use these helpers too.
import codec
import ./gene { Name }
import ./genome { Genome }
import ./helpers { SavedGenome, abc_requests, ask, genome_after }

fn read_abc(line: Str) -> Text {
  var genome = genome_after(abc_requests)
  reply = ask(edit genome, line)
  if genome != genome_after(abc_requests) { panic("a read changed the genome") }
  reply
}

// ## Histories that have been altered

// Saves the genome, alters the history of the gene `name` and loads it again.
fn altered(genome: Genome, name: Name, alter: fn(edit Past)) -> Genome {
  var saved = SavedGenome.of(genome)
  edit past = saved.pasts.get(name) else panic("it has no history")
  alter(edit past)
  saved.load() else panic("it didn't load")
}

type ChangeIndex = Int where 0 <= it <= 3

type Alteration =
  | start(Position)
  | stop(Position)
  | ids_used(Size)
  | exon(Exon)
  | extra_exon(Exon)
  | no_exons
  | untouched(List<Exon>)
  | span(EarlierSpan)

fn Past.alter(edit self, at: ChangeIndex, alteration: Alteration) {
  edit change = @changes[at]
  match alteration {
    :start(position) => change.start = position
    :stop(position) => change.stop = position
    :ids_used(count) => change.ids_used = count
    :exon(exon) => change.exons = [exon] + change.exons[min(1, change.exons.size)..]
    :extra_exon(exon) => change.exons.push(exon)
    :no_exons => change.exons.clear()
    :untouched(exons) => change.untouched = exons
    :span(earlier) => @spans.insert(at % 2, earlier)
  }
}

test "however a history is altered, each request is answered, and a refusal changes nothing" (
  alterations: [(ChangeIndex, Alteration); 2],
) {
  requests = abc_requests + ["EDIT abc 3 span 1-900", "UNDO abc 2"]
  before = altered(genome_after(requests), "abc", past => {
    for (at, alteration) in alterations { past.alter(at, alteration) }
  })

  for first in 1..=5 {
    undos = List.filled_by(6 - first, more => "UNDO abc {first}-{first + more}")
    for line in undos + ["GET abc {first}", "HISTORY abc {first}"] {
      var genome = copy before
      reply = ask(edit genome, line)
      expect genome == before or reply.starts_with("OK abc 6 ")

      // Each of four revisions has a few exons, and can't have created more than a gene holds.
      expect reply.count(",") < 4 * 1010
      expect bytes.try_decode<Genome>(bytes.encode(genome)) == genome
    }
  }
}

// ## Data from before there was any history

fn load(hex: Str) -> Genome {
  bytes.try_decode<Genome>(codec.from_hex(hex) else panic("it's hex")) else panic("it didn't load")
}

// What the last build without history saved after `abc_requests`.
const old_genome =
  "82ec5c9bd2624463687231614361626362436162638315443eb68eb94463687231862958f4615b84c0abb6e1"
    + "53e3041897c0451c82d02520840119e803196c02a404fc26d85dc0ab78e8010182d0252084186518c8000202"
    + "82d0252084192d0119360102020482d025208419550119900100030382d025208419f501198a020003"

test "an old gene's history starts at the revision that it had" {
  var genome = load(old_genome)
  third = read_abc("GET abc")
  expect ask(edit genome, "GET abc") == third and ask(edit genome, "GET abc 3") == third
  expect ask(edit genome, "HISTORY abc") == "OK 0"
  expect ask(edit genome, "GET abc 2") == "ERR no-history"
  expect ask(edit genome, "HISTORY abc 2") == "ERR no-history"
  expect ask(edit genome, "UNDO abc 3") == "ERR no-history"
  expect ask(edit genome, "UNDO abc 1-3") == "ERR revision the first can't be undone"
  expect ask(edit genome, "UNDO abc 2-4") == "ERR revision the latest is 3"
  expect ask(edit genome, "EDIT abc 1 move 2 304-310")
    == "ERR conflict exon 2 was edited in revision 2"

  expect ask(edit genome, "EDIT abc 1 move 1 91-200").starts_with("OK abc 4 ")
  expect ask(edit genome, each("HISTORY abc", "HISTORY abc 3")) == "OK 1 4:1"
  expect ask(edit genome, "GET abc 3") == third
  expect ask(edit genome, "GET abc 2") == "ERR no-history"
  expect ask(edit genome, "UNDO abc 3-4") == "ERR no-history"
  expect ask(edit genome, "UNDO abc 4")
    == "OK abc 5 chr1 + 1-1000 151 620 1:101-200:0 2:301-310:2 4:341-400:0 3:501-650:0"
}

// ## Data from before a span could change

// What the last such build saved after creating utr and `EDIT utr 1 move 3 501-590`.
const fixed_span_genome =
  "83ec5c9bd2ffd3624463687232614375747262437574728315443eb68eb94463687232862958f4615b84c0ab"
    + "b6e153e3031897c0451c82d02520841865195802193002a304fc26d85dc0ab78e8010182d0252084186518c8"
    + "00010282d0252084192d0119900102020382d025208419f501194e02000262437574728163eca1052958f461"
    + "18c3b6e153e3031897e0193002a104fc26d85dc0ab78e8010382d025208419f50119580200"

test "an old gene's span can be changed from any revision, and its history keeps the old one" {
  var genome = load(fixed_span_genome)
  expect ask(edit genome, "EDIT utr 1 span 101-590")
    == "OK utr 3 chr2 + 101-590 151 560 1:101-200:0 2:301-400:2 3:501-590:0"
  expect ask(edit genome, "GET utr 1")
    == "OK utr 1 chr2 + 101-600 151 560 1:101-200:0 2:301-400:2 3:501-600:0"
  expect ask(edit genome, "HISTORY utr") == "OK 2 2:3 3:"
}

// The same gene with a history that starts at revision 98, so that it has a model that's kept
// whole. Revisions 99 to 101 moved the end of exon 3 to 588, 589 and 590.
const fixed_span_genome_at_101 =
  "83ec5c9bd2ffd3624463687232614375747262437574728315443eb68eb94463687232862958f4615b84c0ab"
    + "b6e153e3031897c0451c82d02520841865195802193002a304fc26d85dc0ab78e8010182d0252084186518c8"
    + "00010282d0252084192d011990010218650382d025208419f501194e0200186562437574728163eca3052958"
    + "f46118c3b6e153e3031897e0193002a104fc26d85dc0ab78e8010382d025208419f50119580200031897a204"
    + "fc26d85dc0ab78e8010182d0252084186518c800010282d0252084192d0119900102193002a104fc26d85dc0"
    + "ab78e818630382d025208419f501194c0200031897e0193002a104fc26d85dc0ab78e818640382d025208419"
    + "f501194d0200"

test "a model that an old build kept whole reads back with the span that it had" {
  var genome = load(fixed_span_genome_at_101)
  expect ask(edit genome, "EDIT utr 1 span 101-590").starts_with("OK utr 102 chr2 + 101-590 ")
  expect ask(edit genome, "EDIT utr 102 span 1-900").starts_with("OK utr 103 chr2 + 1-900 ")
  for (revision, end) in [(98, 600), (99, 588), (100, 589), (101, 590)] {
    expect ask(edit genome, "GET utr {revision}")
      == "OK utr {revision} chr2 + 101-600 151 560 1:101-200:0 2:301-400:2 3:501-{end}:0"
  }
}
