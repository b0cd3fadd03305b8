// HISTORY's pages, which list each revision's exons. They're read from the changes as those were
// saved, and no model is rebuilt.
part of past

const revisions_per_page = 100

// A revision's exons are those that it touched, created or removed.
pub data Entry { revision: Int, exons: List<ExonId> }

// The first revisions that follow `after`, or else the oldest one that's kept.
pub fn Past.entries(self, latest: Gene, after: Revision?) -> List<Entry> {
  claim every models: List<Gene> {
    if @keeps(models, latest) {
      from = after else models[0].revision
      succeeds == past_rules.has_revision(models, from)
        and (if succeeds { past_rules.is_page(result, models, from) })
        and (if fails refusal { past_rules.is_reason(refusal, models, from) })
    }
  }

  skip = if after is some(revision) { @count_at(latest, revision) } else { 0 }
  var page = List<Entry>()
  for at in skip..min(skip + revisions_per_page, @changes.size) {
    invariant page.size == at - skip
    invariant every models: List<Gene> {
      if @keeps(models, latest) {
        every row, entry in page {
          past_rules.is_entry(entry, models[skip + row], models[skip + row + 1])
        }
      }
    }

    page.push(@entry(latest, at))
  }

  page
}

fn Past.entry(self, latest: Gene, at: Size) -> Entry {
  proved require at < @changes.size
  claim every models: List<Gene> {
    if @keeps(models, latest) {
      succeeds and past_rules.is_entry(result, models[at], models[at + 1])
    }
  }

  ids_used_after = @changes.get(at + 1)?.ids_used else latest.layout.ids_used

  // Only an altered history says so, and listing all those ids could use up the memory.
  if ids_used_after - @changes[at].ids_used > max_exons { fail Refusal.no_history }

  Entry { revision: @revision_after(latest, at + 1), exons: @changes[at].exon_ids(ids_used_after) }
}

fn Change.exon_ids(self, ids_used_after: Size) -> List<ExonId> {
  claim every before: Gene, after: Gene {
    if @is_between(before, after) and ids_used_after == after.layout.ids_used {
      past_rules.are_exons_of(result, before, after)
    }
  }

  var ids = @exons.map(exon => exon.id).sorted()
  spec replaced = ids
  prove every before: Gene, after: Gene {
    if @is_between(before, after) {
      replaced.all_distinct(id => id)
        and (every at in 1..replaced.size { replaced[at - 1] < replaced[at] })
        and every id in replaced { Int(id) <= @ids_used }
    }
  } by {
    rules.exons_are_apart(before.layout)
    prove @exons.all_distinct(exon => exon.id)
  }

  prove every id: ExonId {
    replaced.has(id) == any exon in @exons { exon.id == id }
  }

  for used in @ids_used..ids_used_after {
    invariant ids.size == replaced.size + used - @ids_used and ids[..replaced.size] == replaced
    invariant every at in replaced.size..ids.size {
      Int(ids[at]) == @ids_used + 1 + at - replaced.size
    }

    invariant every id: ExonId {
      ids.has(id) == (replaced.has(id) or @ids_used < Int(id) <= used)
    }

    ids.push(ExonId(used + 1))
  }

  ids
}
