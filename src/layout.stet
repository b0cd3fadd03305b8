// A gene's exons and coding region, and the checks that they have to pass before they're saved.
import ./coordinates { Position, Span, Strand }
import ./refusal { Refusal }
import ./rules

pub const max_exons = 1000  // Titin has the most of any human gene, at 363.

// An exon keeps its id while it's edited, and a gene never gives the same id to another.
pub type ExonId = distinct Int where Int(it) >= 1

pub type Phase = Int where 0 <= it <= 2

pub type Revision = Int where it >= 1

pub data Revisions { first: Revision, last: Revision } where first <= last

pub data Exon {
  id: ExonId,
  span: Span,
  phase: Phase = 0,
  edited_at: Revision,  // the latest revision that touched it
}

// This may be a draft that breaks any rule. The one in a Gene has passed the checks.
pub data Layout {
  strand: Strand,
  span: Span,
  start: Position,  // the first base of the start codon
  stop: Position,   // the last base of the stop codon
  exons: List<Exon>,
  ids_used: Size,
  span_edited_at: Revision = 1,  // the latest revision that set the span
}

// Refuses exons or a coding region that no gene could have.
pub fn Layout.check_shape(self) {
  claim succeeds == rules.is_well_shaped(self)
  claim if fails refusal { rules.is_shape_flaw(refusal, self) }

  if @exons.size > max_exons { fail Refusal.too_many_exons }

  for at, exon in @exons {
    if exon.span.low < @span.low or exon.span.high > @span.high { fail Refusal.outside(exon.id) }
    if at > 0 and exon.span.low <= @exons[at - 1].span.high {
      fail Refusal.overlap(@exons[at - 1].id, exon.id)
    }
  }

  if not @exons.any(exon => exon.span.has(@start)) { fail Refusal.start_not_in_exon }
  if not @exons.any(exon => exon.span.has(@stop)) { fail Refusal.stop_not_in_exon }

  is_reversed = match @strand {
    :forward => @start > @stop
    :backward => @start < @stop
  }

  if is_reversed { fail Refusal.stop_before_start }
}

// Edits keep this true by themselves, so only a model that's being loaded has to be checked.
pub fn Layout.has_distinct_ids(self) -> Bool {
  claim result == rules.has_distinct_ids(self)

  var seen = Set<ExonId>()
  for exon in @exons {
    if Int(exon.id) > @ids_used or not seen.add(exon.id) { return false }
  }

  true
}

fn Layout.coding_bases(self, exon: Exon) -> Int {
  claim result == rules.bases_between(exon.span, @start, @stop)

  exon.span.overlap(Span.between(@start, @stop))
}

// The phase that each exon should have.
fn Layout.phases(self) -> List<Phase> {
  proved require @exons.size <= max_exons
  claim result.size == @exons.size
  claim every at, phase in result { phase == rules.coding_length_before(self, at) % 3 }

  total = @coding_length()
  var phases = List<Phase>(), below = 0
  for at, exon in @exons {
    invariant below == rules.coding_length(self, @exons[..at]) and phases.size == at

    own = @coding_bases(exon)
    above = total - below - own
    phases.push((if @strand is :forward { below } else { above }) % 3)
    below += own
  }

  phases
}

fn Layout.coding_length(self) -> Int {
  proved require @exons.size <= max_exons  // so that the sum can't overflow
  claim result == rules.coding_length(self, @exons)

  @exons.sum(exon => @coding_bases(exon))
}

pub fn Layout.is_in_frame(self) -> Bool {
  proved require rules.is_well_shaped(self)
  claim result == rules.is_in_frame(self)

  @coding_length() % 3 == 0 and @exons.map(exon => exon.phase) == @phases()
}

// Gives new phases to the exons that `revision` touches. The others have to keep theirs.
pub fn Layout.set_phases(edit self, revision: Revision) {
  proved require rules.is_well_shaped(self)
  claim succeeds == rules.keeps_frame(old self, revision)
  claim if succeeds { rules.is_in_frame(self) }
  claim if fails refusal { rules.is_frame_flaw(refusal, old self, revision) }

  // Only phases change, and only those of the edit's exons.
  claim self == Layout { ..old self, exons: @exons } and @exons.size == old @exons.size
  claim every at, was in old @exons {
    @exons[at]
      == if was.edited_at == revision { Exon { ..was, phase: @exons[at].phase } } else { was }
  }

  phases = @phases()
  @check_frame(phases, revision)
  spec before = self
  for at, edit exon in @exons { exon.phase = phases[at] }

  proof rules.phases_dont_affect_lengths(before, self)
}

// Fails with the first exon, in the direction of transcription, at which the frame breaks.
fn Layout.check_frame(self, phases: [Phase], revision: Revision) {
  proved require phases.size == @exons.size and rules.is_well_shaped(self)
  proved require every at, phase in phases { phase == rules.coding_length_before(self, at) % 3 }
  claim succeeds == rules.keeps_frame(self, revision)
  claim if fails refusal { rules.is_frame_flaw(refusal, self, revision) }

  extra_bases = @coding_length() % 3
  for done in 0..@exons.size {
    invariant every at in 0..@exons.size {
      if (if @strand is :forward { at < done } else { at >= @exons.size - done }) {
        not rules.breaks_frame(self, revision, at)
      }
    }

    next = if @strand is :forward { done } else { @exons.size - 1 - done }
    Exon { id, span, phase, edited_at } = @exons[next]
    if edited_at != revision and phase != phases[next] {
      fail Refusal.frameshift(id, phase, phases[next])
    }

    if extra_bases != 0 and span.has(@stop) { fail Refusal.partial_codon(id, extra_bases) }
  }
}
