// Words the lines that the server sends. README.md describes them.
import ./coordinates { Span }
import ./genome { Model, Reply }
import ./refusal { Refusal }

pub const bad_syntax = "ERR syntax\n"

pub fn text(reply: Reply) -> Text {
  match reply {
    :answered(model) | :looked_up(:model(model)) => "OK {model_text(model)}\n"
    :looked_up(:no_gene) => "ERR no-gene\n"
    :refused(refusal) => "ERR {refusal_text(refusal)}\n"
    :failed(cause) => if cause.had_no_effect() { "ERR unavailable\n" } else { "ERR unknown\n" }
  }
}

fn model_text(model: Model) -> Text {
  outline = model.gene.outline
  exons = outline.exons.map(exon => span_text(exon)).join(" ")
  place = "{outline.chromosome} {outline.strand.sign} {span_text(outline.span)}"
  "{model.name} {model.gene.revision} {place} {outline.start} {outline.stop} {exons}"
}

fn span_text(span: Span) -> Text { "{span.low}-{span.high}" }

fn refusal_text(refusal: Refusal) -> Text {
  match refusal {
    :exists => "exists"
  }
}
