// Words the lines that the server sends. README.md describes them.
import ./coordinates { Span }
import ./genome { Model, Reply }
import ./past { Entry }
import ./refusal { Refusal }

pub const bad_syntax = "ERR syntax\n"

pub fn text(reply: Reply) -> Text {
  match reply {
    :answered(model) | :looked_up(:model(model)) => "OK {model_text(model)}\n"
    :looked_up(:history(entries)) => {
      "OK {entries.size}{entries.map(entry => " {entry_text(entry)}").join("")}\n"
    }
    :looked_up(:revisions(genes)) => {
      "OK {genes.size}{genes.map(((name, revision)) => " {name} {revision}").join("")}\n"
    }
    :refused(refusal) | :looked_up(:refused(refusal)) => "ERR {refusal_text(refusal)}\n"
    :failed(cause) => if cause.had_no_effect() { "ERR unavailable\n" } else { "ERR unknown\n" }
  }
}

pub fn notice(model: Model) -> Text {
  "CHANGED {model.name} {model.gene.revision} {model.gene.chromosome}\n"
}

fn model_text(model: Model) -> Text {
  layout = model.gene.layout
  exons = layout.exons.map(exon => "{exon.id}:{span_text(exon.span)}:{exon.phase}").join(" ")
  place = "{model.gene.chromosome} {layout.strand.sign} {span_text(layout.span)}"
  "{model.name} {model.gene.revision} {place} {layout.start} {layout.stop} {exons}"
}

fn entry_text(entry: Entry) -> Text { "{entry.revision}:{entry.exons.map(id => "{id}").join(",")}" }

fn span_text(span: Span) -> Text { "{span.low}-{span.high}" }

fn refusal_text(refusal: Refusal) -> Text {
  match refusal {
    :exists => "exists"
    :no_gene => "no-gene"
    :no_exon(exon) => "no-exon exon {exon} isn't in the model"
    :future_revision(current) => "revision the latest is {current}"
    :first_revision => "revision the first can't be undone"
    :no_history => "no-history"
    :conflict(exon, revision) => "conflict exon {exon} was edited in revision {revision}"
    :span_conflict(revision) => "conflict the span was edited in revision {revision}"
    :gone(exon) => "conflict exon {exon} has been merged into another"
    :merged_by_own_step(exon) => "merge exon {exon} is merged into another by an earlier step"
    :intron_not_inside(exon) => "split exon {exon} doesn't extend past both ends of the intron"
    :not_neighbors(first, second) => "merge exon {second} isn't the next one after exon {first}"
    :too_many_exons => "too-many-exons"
    :outside(exon) => "outside exon {exon} isn't within the gene"
    :overlap(first, second) if first == second =>
      "overlap exon {first} would be split into parts that overlap"
    :overlap(first, second) => "overlap exon {second} doesn't begin after exon {first} ends"
    :start_not_in_exon => "coding the start isn't in an exon"
    :stop_not_in_exon => "coding the stop isn't in an exon"
    :stop_before_start => "coding the stop comes before the start"
    :frameshift(exon, from, to) => "phase exon {exon} would go from phase {from} to {to}"
    :partial_codon(exon, bases) => "phase exon {exon} ends the coding region {bases}/3 into a codon"
  }
}
