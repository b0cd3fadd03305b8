// The lemmas by which rebuild.stet proves that it finds exactly an earlier model's exons.
part of past

proof fn parts_make_the_whole(before: Gene, after: Gene, revision: Int) {
  require rules.follows(before, after), revision <= before.revision

  spec replaced = before.layout.exons.filter(exon => not after.layout.exons.has(exon))
  claim there_at(untouched_in(after), revision) == there_at(after.layout.exons, revision)
  claim is_permutation(
    there_at(after.layout.exons, revision) + there_at(replaced, revision),
    there_at(before.layout.exons, revision),
  )

  earlier = before.layout.exons
  later = after.layout.exons
  rules.exons_are_apart(before.layout)
  rules.exons_are_apart(after.layout)
  marks_before_the_last(later, revision, after.revision)
  same_members_sorted(
    untouched_in(after),
    earlier.filter(exon => later.has(exon)),
    (one, other) => one.span.low < other.span.low,
  )
  permutation_partition(earlier, exon => later.has(exon), exon => not later.has(exon))
  permutation_filter(untouched_in(after) + replaced, earlier, exon => exon.edited_at <= revision)
  filter_join(untouched_in(after), replaced, exon => exon.edited_at <= revision)
}

proof fn marks_before_the_last(exons: [Exon], revision: Int, last: Int) {
  require revision < last
  claim there_at(exons.filter(exon => exon.edited_at != last), revision)
    == there_at(exons, revision)
  decreases exons.size

  if exons.size > 0 {
    marks_before_the_last(exons[..exons.size - 1], revision, last)
  }
}

proof fn sorting_gives_the_model(model: Gene, sorted: [Exon]) {
  require is_permutation(sorted, there_at(model.layout.exons, model.revision))
  require sorted.sorted((one, other) => one.span.low < other.span.low)
  claim sorted == model.layout.exons
}
