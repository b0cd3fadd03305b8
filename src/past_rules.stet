// The rules for reading a gene's past, in the terms that claims use. `models` has each revision
// that's kept, oldest first. Nothing here calls the code that it judges.
import ./gene { Gene }
import ./layout { ExonId, Revisions }
import ./past { Entry }
import ./refusal { Refusal }
import ./undo { Undo }

pub spec fn has_revision(models: [Gene], revision: Int) -> Bool {
  models.size > 0 and 0 <= revision - models[0].revision < models.size
}

pub spec fn model_at(models: [Gene], revision: Int) -> Gene {
  require has_revision(models, revision)

  models[revision - models[0].revision]
}

// Why a revision isn't kept.
pub spec fn is_reason(refusal: Refusal, models: [Gene], revision: Int) -> Bool {
  match refusal {
    :future_revision(current) => models.last()?.revision == current and revision > current
    :no_history => models.size > 0 and 1 <= revision < models[0].revision
    else => false
  }
}

// ## HISTORY

pub spec fn is_page(page: [Entry], models: [Gene], after: Int) -> Bool {
  require has_revision(models, after)

  skip = after - models[0].revision
  page.size == min(models.size - 1 - skip, 100)
    and every at, entry in page { is_entry(entry, models[skip + at], models[skip + at + 1]) }
}

pub spec fn is_entry(entry: Entry, before: Gene, after: Gene) -> Bool {
  entry.revision == after.revision and are_exons_of(entry.exons, before, after)
}

// The ids ascend, and are those of the exons that the revision touched, removed or created.
pub spec fn are_exons_of(ids: [ExonId], before: Gene, after: Gene) -> Bool {
  (every at in 1..ids.size { ids[at - 1] < ids[at] })
    and every id: ExonId { ids.has(id) == is_exon_of(id, before, after) }
}

pub spec fn is_exon_of(id: ExonId, before: Gene, after: Gene) -> Bool {
  (any exon in before.layout.exons { exon.id == id and not after.layout.exons.has(exon) })
    or before.layout.ids_used < Int(id) <= after.layout.ids_used
}

// ## UNDO

pub spec fn can_be_undone(models: [Gene], range: Revisions) -> Bool {
  has_revision(models, range.first - 1) and has_revision(models, range.last)
}

pub spec fn undo_of(models: [Gene], range: Revisions) -> Undo {
  require can_be_undone(models, range)

  Undo { before: model_at(models, range.first - 1), after: model_at(models, range.last) }
}

pub spec fn is_range_flaw(refusal: Refusal, models: [Gene], range: Revisions) -> Bool {
  match refusal {
    :first_revision => range.first == 1
    :future_revision(_) => is_reason(refusal, models, range.last)
    else => is_reason(refusal, models, range.first - 1)
  }
}
