// Rebuilds the earlier models that a GET or an UNDO needs, from the changes that followed them.
part of past

pub fn Past.undo_of(self, latest: Gene, range: Revisions) -> Undo {
  claim never panics
  claim every models: List<Gene> {
    if @keeps(models, latest) {
      succeeds == past_rules.can_be_undone(models, range)
        and (if succeeds { result == past_rules.undo_of(models, range) })
        and (if fails refusal { past_rules.is_range_flaw(refusal, models, range) })
    }
  }

  if range.last > latest.revision { fail Refusal.future_revision(latest.revision) }
  if range.first == 1 { fail Refusal.first_revision }
  Undo { before: @gene_at(latest, range.first - 1), after: @gene_at(latest, range.last) }
}

// The gene as it was at `revision`. It's checked now, and not when the history is loaded, so one
// that's been altered there counts as not kept.
pub fn Past.gene_at(self, latest: Gene, revision: Revision) -> Gene {
  claim every models: List<Gene> {
    if @keeps(models, latest) {
      succeeds == past_rules.has_revision(models, revision)
        and (if succeeds { result == past_rules.model_at(models, revision) })
        and (if fails refusal { past_rules.is_reason(refusal, models, revision) })
    }
  }

  layout = @layout_after(latest, @count_at(latest, revision))
  Gene.from_stand_in(SavedGene { chromosome: latest.chromosome, revision, layout })
    else fail Refusal.no_history
}

// The layout that the first `count` changes left.
fn Past.layout_after(self, latest: Gene, count: Size) -> Layout {
  proved require count <= @changes.size
  claim every models: List<Gene> {
    if @keeps(models, latest) { result == models[count].layout }
  }

  var layout = latest.layout
  if @changes.get(count) is some(next) {
    layout.start = next.start
    layout.stop = next.stop
    layout.ids_used = next.ids_used
    layout.exons = @exons_after(latest, count)
  }

  revision = @revision_after(latest, count)
  if @spans.get(@spans.partition_point(each => each.replaced_at <= revision)) is some(earlier) {
    layout.span = earlier.span
    layout.span_edited_at = earlier.edited_at
  }

  layout
}

// Each exon of that layout was replaced by a later change, or is still in the next whole model. So
// they're picked out by their marks, and none of the models in between is built.
fn Past.exons_after(self, latest: Gene, count: Size) -> List<Exon> {
  proved require count < @changes.size
  claim every models: List<Gene> {
    if @keeps(models, latest) { result == models[count].layout.exons }
  }

  revision = @revision_after(latest, count)
  whole = @changes[count..].find_where(change => change.untouched is not none)
  end = if whole is some(at) { count + at + 1 } else { @changes.size }

  var exons = List<Exon>()
  if whole is none {
    gather(edit exons, latest.layout.exons, revision, latest.revision)
  }

  for at in reverse count..end {
    invariant if at == end and whole is not none { exons.is_empty() }
    invariant every models: List<Gene> {
      if @keeps(models, latest) and (at < end or whole is none) {
        is_permutation(exons, there_at(models[at].layout.exons, revision))
      }
    }

    @changes[at].gather_earlier_exons(edit exons, revision, had_at: @revision_after(latest, at))
  }

  exons.sort_by(exon => exon.span.low)
  prove every models: List<Gene> {
    if @keeps(models, latest) { exons == models[count].layout.exons }
  } by {
    sorting_gives_the_model(models[count], exons)
  }

  exons
}

// Those that have been as they are since `revision`.
spec fn there_at(exons: [Exon], revision: Int) -> [Exon] {
  exons.filter(exon => exon.edited_at <= revision)
}

// `found` has the exons from `revision` that this change left, or none if it keeps those itself.
// This adds the rest of those that the gene had just before it, at `had_at`.
fn Change.gather_earlier_exons(self, edit found: List<Exon>, revision: Int, had_at: Int) {
  claim every before: Gene, after: Gene {
    if @is_between(before, after)
        and revision <= had_at
        and had_at == before.revision
        and (if @untouched is none {
          is_permutation(old found, there_at(after.layout.exons, revision))
        } else {
          (old found).is_empty()
        }) {
      is_permutation(found, there_at(before.layout.exons, revision))
    }
  }

  spec given = found
  if @untouched is some(exons) { gather(edit found, exons, revision, had_at) }
  spec kept = found
  gather(edit found, @exons, revision, had_at)
  prove every before: Gene, after: Gene {
    if @is_between(before, after) and revision <= had_at and had_at == before.revision {
      found == kept + there_at(@exons, revision)
        and (if @untouched is not none and given.is_empty() {
          kept == there_at(after.layout.exons, revision)
        })
        and (if is_permutation(kept, there_at(after.layout.exons, revision)) {
          is_permutation(found, there_at(before.layout.exons, revision))
        })
    }
  } by {
    parts_make_the_whole(before, after, revision)
    prove every exon in @exons { exon.edited_at <= had_at }
  }
}

// Adds those that were already there at `revision`, of some exons that the gene had at `had_at`. A
// mark that's later still is from an altered history, and is kept for the checks to find.
fn gather(edit found: List<Exon>, exons: [Exon], revision: Int, had_at: Int) {
  claim if every exon in exons { exon.edited_at <= had_at } {
    found == old found + there_at(exons, revision)
  }

  for exon in exons {
    if exon.edited_at <= revision or exon.edited_at > had_at { found.push(exon) }
  }
}
