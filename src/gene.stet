// One gene's model, and the rule for accepting an edit to it. Other modules can't write its fields.
import bytes { Bytes }
import ./coordinates { Position, Span, Strand }
import ./edit_rules { after_steps, is_touched, marked }
import ./layout { Exon, ExonId, Layout, Revision }
import ./refusal { Refusal }
import ./rules
import ./steps { Steps, aliases_for }
import ./undo { Undo }
import ./undo_rules

// The name of a gene or a chromosome.
pub type Name = Text where 1 <= it.size <= 64 and it.bytes.all(byte => byte is '!'..='~')

// A new model as a curator describes it.
pub data Outline {
  chromosome: Name,
  strand: Strand,
  span: Span,
  start: Position,
  stop: Position,
  exons: List<Span>,
}

pub type Gene {
  pub readonly chromosome: Name,
  pub readonly revision: Revision,
  pub readonly layout: Layout,
}
  claim rules.is_well_shaped(@layout) and rules.is_in_frame(@layout)
  claim rules.has_distinct_ids(@layout)
  claim every exon in @layout.exons { exon.edited_at <= @revision }
  claim @layout.span_edited_at <= @revision

pub data SavedGene is Bytes { chromosome: Name, revision: Revision, layout: Layout }

// A gene is checked again as it's loaded, in time that's linear in its exons.
pub Gene is StandIn {
  fn stand_in(self) -> SavedGene {
    SavedGene { chromosome: @chromosome, revision: @revision, layout: @layout }
  }

  fn from_stand_in(take saved: SavedGene) -> Gene? {
    layout = take saved.layout
    if layout.exons.any(exon => exon.edited_at > saved.revision) { return none }
    if layout.span_edited_at > saved.revision { return none }
    if not layout.has_distinct_ids() { return none }
    layout.check_shape() catch _ { return none }
    if not layout.is_in_frame() { return none }
    Gene { chromosome: saved.chromosome, revision: saved.revision, layout }
  }
}

// Loading refuses no gene that was saved, and keeps the marks and ids that conflicts are found by.
pub proof fn loads_as_it_was_saved(gene: Gene) { claim Gene.from_stand_in(gene.stand_in()) == gene }

// The exons get the ids 1, 2, 3 and so on.
pub fn Gene.new(outline: Outline) -> Gene {
  claim succeeds == rules.can_be_saved(rules.first_draft(outline), revision: 1)
  claim if succeeds { rules.is_created_from(result, outline) }
  claim if fails refusal {
    rules.is_flaw(refusal, rules.first_draft(outline), revision: 1)
  }

  Outline { chromosome, strand, span, start, stop, exons: spans } = outline
  exons =
    List.filled_by(spans.size, at => Exon { id: ExonId(at + 1), span: spans[at], edited_at: 1 })
  var layout = Layout { strand, span, start, stop, exons, ids_used: exons.size }
  layout.check_shape()
  layout.set_phases(revision: 1)
  Gene { chromosome, revision: 1, layout }
}

// An undo asks this of every exon, so it's a binary search.
pub fn Gene.has(self, exon: Exon) -> Bool {
  claim result == @layout.exons.has(exon)

  @layout.exons.get(@layout.exons.partition_point(each => each.span.low < exon.span.low)) == exon
}

// Applies an edit from a curator who last saw the revision `base`.
pub fn Gene.apply(edit self, base: Revision, steps: Steps) {
  claim succeeds == edit_rules.is_fair(old self, base, steps)
  claim if succeeds { edit_rules.follows_steps(old self, steps, self) }
  claim if succeeds { edit_rules.does_no_harm(old self, base, steps, self) }
  claim @layout.ids_used - old @layout.ids_used <= 1000
  claim if fails refusal { edit_rules.is_reason(refusal, old self, base, steps) }
  claim if fails { identical(self, old self) }
  claim every id: ExonId {
    if fails refusal and rules.mentions(refusal, id) {
      Int(id) <= @layout.ids_used or any step in steps { edit_rules.names(step, id) }
    }
  }

  if base > @revision { fail Refusal.future_revision(@revision) }
  @check_ids(steps)

  revision = next_revision(@revision)
  var draft = @draft_for(base, steps)
  prove steps[0] is :span(_)
    or any exon in @layout.exons { edit_rules.touches(steps[0], exon, @layout) }
  for done, step in steps {
    invariant draft == after_steps(marked(self, steps), steps[..done])
    invariant edit_rules.spares_untouched_exons(@layout, steps, draft)
    invariant edit_rules.marks_its_exons(@layout, steps, draft, revision)
    invariant rules.has_distinct_ids(draft) and rules.reuses_no_id(@layout, draft)
    invariant edit_rules.spares_start_and_stop(@layout, steps, draft)
    invariant edit_rules.has_last_span(@layout, steps[..done], draft)
    invariant edit_rules.marks_the_span(@layout, steps, draft, revision)
    invariant edit_rules.bears_mark(draft, revision)
    invariant draft.ids_used == @layout.ids_used + edit_rules.aliases(steps[..done]).size
    invariant draft.ids_used == @layout.ids_used + rules.count_after(draft, @layout.ids_used)

    proof edit_rules.first_failure_is_final(marked(self, steps), steps, done + 1)
    step.apply(edit draft)
  }

  finish(edit draft, revision) catch flaw {
    fail flaw.with_aliases(@layout.ids_used, aliases_for(steps))
  }

  prove edit_rules.spares_untouched_exons(@layout, steps, draft)
  @layout = draft
  @revision = revision
}

// Takes back some of this gene's revisions, as an edit that's based on the last of them.
pub fn Gene.undo(edit self, undo: Undo) {
  claim if succeeds { undo_rules.is_outcome(old self, undo, self) }
  claim if fails refusal { undo_rules.is_reason(refusal, old self, undo) }
  claim if fails { identical(self, old self) }
  claim every id: ExonId {
    if fails refusal and rules.mentions(refusal, id) {
      Int(id) <= max(@layout.ids_used, max(undo.before.layout.ids_used, undo.after.layout.ids_used))
    }
  } by {
    if fails refusal {
      undo_rules.reasons_name_given_ids(refusal, old self, undo, id)
    }
  }

  undo.check_conflicts(self)
  undo.check_room(self)

  revision = next_revision(@revision)
  var draft = undo.draft(self, revision)
  finish(edit draft, revision) catch flaw {
    fail flaw.with_aliases(@layout.ids_used, undo.aliases())
  }

  @layout = draft
  @revision = revision
}

// Checks a draft, and gives its marked exons their phases.
fn finish(edit draft: Layout, revision: Revision) {
  claim if fails flaw { rules.is_flaw(flaw, old draft, revision) }

  draft.check_shape()
  draft.set_phases(revision)
}

// A step can only name an exon that's in the model, and not one that its own edit creates. The
// curator would have to guess that id, and someone else's split could make it a different exon's.
fn Gene.check_ids(self, steps: Steps) {
  claim succeeds == edit_rules.names_only_present_exons(@layout, steps)
  claim if fails refusal {
    (refusal is :no_exon(_) | :gone(_)) and edit_rules.is_reason(refusal, self, @revision, steps)
  }

  for step in steps {
    for id in step.named_exons() {
      if Int(id) > @layout.ids_used { fail Refusal.no_exon(id) }
      if not @layout.exons.any(exon => exon.id == id) { fail Refusal.gone(id) }
    }
  }
}

// Returns a copy of the layout in which the edit's exons, and the span if it sets that, are marked
// with the next revision. Fails if another edit has marked one of them since `base`.
fn Gene.draft_for(self, base: Revision, steps: Steps) -> Layout {
  claim succeeds == edit_rules.is_free_of_conflicts(@layout, base, steps)
  claim if fails refusal {
    (refusal is :conflict(_, _) | :span_conflict(_))
      and edit_rules.is_reason(refusal, self, base, steps)
  }

  claim if succeeds { result == marked(self, steps) }
  claim if succeeds {
    result == Layout { ..@layout, exons: result.exons, span_edited_at: result.span_edited_at }
      and result.exons.size == @layout.exons.size
      and edit_rules.marks_the_span(@layout, steps, result, @revision + 1)
  }

  claim if succeeds {
    every at, exon in @layout.exons {
      if is_touched(exon, steps, @layout) {
        exon.edited_at <= base and result.exons[at].edited_at == @revision + 1
      } else {
        result.exons[at] == exon
      }
    }
  }

  var draft = @layout
  for edit exon in draft.exons {
    if not steps.any(step => step.touches(exon, @layout)) { continue }
    if exon.edited_at > base { fail Refusal.conflict(exon.id, exon.edited_at) }
    exon.edited_at = next_revision(@revision)
  }

  if steps.any(step => step is :span(_)) {
    if draft.span_edited_at > base { fail Refusal.span_conflict(draft.span_edited_at) }
    draft.span_edited_at = next_revision(@revision)
  }

  draft
}

fn next_revision(revision: Revision) -> Revision {
  revision.checked_add(1) else panic("no gene is edited 2^63 times")
}
