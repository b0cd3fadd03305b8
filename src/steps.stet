// The steps that an edit is made of. They're taken in order on a draft, which only has to be a
// valid model after the last one.
import ./coordinates { Span }
import ./layout { Exon, ExonId, Layout }
import ./refusal { Refusal }

pub type Step = move(ExonId, to: Span)

// Every edit touches an exon, so one that's sent twice conflicts with itself.
pub type Steps = List<Step> where it.size >= 1

// Whether `exon` is one of this step's exons.
pub fn Step.touches(self, exon: Exon) -> Bool {
  match self {
    :move(id, _) => exon.id == id
  }
}

pub fn Step.apply(self, edit draft: Layout) {
  match self {
    :move(id, span) => draft.exons[find_exon(draft, id)].span = span
  }
}

fn find_exon(draft: Layout, id: ExonId) -> Size {
  draft.exons.find_where(exon => exon.id == id) else fail Refusal.no_exon(id)
}
