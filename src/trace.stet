// What a trace has found so far, and how it crosses to a neighboring edition.
must not panic

import ./column { Damaged }
import ./crossing { Change, Direction, NeighborCounts, Step, gives_way, has_neighbors }
import ./dormancy { Dormancy, Holder }
import ./index { Index }
import ./lineage { Revision }
import ./links { NameId }
import ./origin { Origin }
import ./span { Edition }
import ./tie { Tie, Waiting }

// Why a curator has to look at the specimen.
pub type Doubt =
  | label_unlisted    // The checklist of the label's year doesn't have the name.
  | split(Edition)    // More names fit in this edition than before.
  | merger(Edition)   // Going back, more names fit in this edition than in the one after it.
  | no_name(Edition)  // No name fits in this edition.

// Whether a trace from one edition to another could have met this. A split is only met at the start
// or going forward, and a merger only going back.
pub spec fn Doubt.is_on_way(self, from: Edition, to: Edition) -> Bool {
  match self {
    :label_unlisted => true
    :split(edition) => edition == from or from < edition <= to
    :merger(edition) => to <= edition < from
    :no_name(edition) => from <= edition <= to or to <= edition <= from
  }
}

// `names` are the accepted names that fit in the last edition reached.
pub type Trace {
  pub readonly names: Set<NameId>,
  pub readonly steps: List<Step>,
  pub readonly doubts: List<Doubt>,
  trail: Set<NameId>,  // the label's name, and every name that has fitted since
  pub readonly waiting: Waiting = Waiting.new(),
}
  // Anything but exactly one name is marked for a curator.
  claim @names.size == 1 or not @doubts.is_empty()
  // The steps join up. Each is about the first step's name, or one that an earlier step led to, and
  // some step leads to each name that fits.
  claim not @steps.is_empty() and are_joined(@steps)
  claim every name in @names { lead_to(@steps, name) }
  claim every name in @trail { name == @steps[0].name or lead_to(@steps, name) }
  claim every _, tie in @waiting.ties { lead_to(@steps, tie.species) }
  // The label is looked up in every edition.
  claim @trail.has(@steps[0].name)

spec fn lead_to(steps: [Step], name: NameId) -> Bool {
  any step in steps { step.names.has(name) }
}

pub spec fn Trace.has_met(self, species: NameId) -> Bool { lead_to(@steps, species) }

spec fn are_joined(steps: [Step]) -> Bool {
  every at, step in steps {
    step.name == steps[0].name or any before in 0..at { steps[before].names.has(step.name) }
  }
}

// Whether going from one species to the next, by any choice of successors, can lead from the label
// to this name. Going back, the choice is among predecessors. Every split that's later than the
// label counts, even one in the edition that the trace starts from.
pub spec fn descends(index: Index, origin: Origin, name: NameId, edition: Edition) -> Bool {
  decreases (Int(edition) - origin.edition).abs()

  if edition == origin.edition {
    return lineage.stands_for(index, origin.label, name, edition)
      or origin.is_after_label
        and crossing.listed_as(index, origin.label, edition, :forward) returns found
        and found.has(name)
  }

  any was: NameId {
    if edition > origin.edition {
      descends(index, origin, was, edition - 1)
        and gives_way(index, was, name, Revision { earlier: edition - 1, later: edition }, :forward)
    } else {
      descends(index, origin, was, edition + 1)
        and gives_way(index, was, name, Revision { earlier: edition, later: edition + 1 }, :back)
    }
  }
}

// Whether the label has more than one descendant in the edition.
pub spec fn has_several_descendants(index: Index, origin: Origin, edition: Edition) -> Bool {
  any one: NameId {
    any other: NameId {
      one != other
        and descends(index, origin, one, edition)
        and descends(index, origin, other, edition)
    }
  }
}

// Whether a trace that has come as far as this edition has every descendant, and has been marked if
// there were several in any edition on the way.
pub spec fn Trace.is_complete(self, index: Index, origin: Origin, edition: Edition) -> Bool {
  (every name: NameId {
    if descends(index, origin, name, edition) { @names.has(name) }
  })
    and every passed: Edition {
      if (origin.edition <= passed <= edition or edition <= passed <= origin.edition)
          and has_several_descendants(index, origin, passed) {
        not @doubts.is_empty()
      }
    }
}

pub spec fn Trace.has_true_steps(self, index: Index) -> Bool {
  every step in @steps { step.is_true(index) }
}

pub fn Trace.start(index: Index, origin: Origin, is_label_listed: Bool) -> Trace fails Damaged {
  claim if succeeds {
    result.steps[0].edition == origin.edition and result.waiting.ties.is_empty()
  }

  claim if succeeds { result.doubts.has(:label_unlisted) != is_label_listed }
  claim if succeeds {
    result.has_true_steps(index) and result.steps[0].name == origin.label
  }

  claim if succeeds and is_label_listed and result.names.size == 1 { result.doubts.is_empty() }
  claim if succeeds {
    every doubt in result.doubts { doubt.is_on_way(origin.edition, origin.edition) }
  }

  claim if succeeds { lineage.are_accepted(index, result.names, origin.edition) }
  claim if succeeds {
    every name: NameId {
      result.names.has(name) == descends(index, origin, name, origin.edition)
    }
  }

  (label, edition) = (origin.label, origin.edition)
  accepted = lineage.accepted_for(index, label, edition)
  change: Change = if accepted == [label] { :accepted } else { :synonym }
  var names = Set.of(accepted)
  var steps: List<Step> = [Step { edition, name: label, change, names: accepted }]

  // Without this step, the proof that every name is accepted takes a long search.
  prove lineage.are_accepted(index, names, edition)

  // Any part that this edition moves away was still in the species when the label was written.
  if origin.is_after_label {
    take_up(index, label, edition, :forward, edit names, edit steps)
  }

  var doubts: List<Doubt> = if is_label_listed { [] } else { [:label_unlisted] }
  if doubt_about(1, names.size, edition, :forward) is some(doubt) { doubts.push(doubt) }
  Trace { names, steps, doubts, trail: Set.of([label]).union(names) }
}

// Adds what the edition lists the name as, with a step if any of that is new.
fn take_up(
  index: Index,
  name: NameId,
  edition: Edition,
  direction: Direction,
  edit reached: Set<NameId>,
  edit steps: List<Step>,
) fails Damaged {
  claim (old steps).is_prefix_of(steps) and reached.has_all(old reached)
  claim every at in old steps.size..steps.size {
    steps[at].name == name and steps[at].is_true(index)
  }

  claim every each in reached {
    (old reached).has(each) or any at in old steps.size..steps.size { steps[at].names.has(each) }
  }

  claim if succeeds { lineage.has_meanings(index, reached, name, edition) }
  claim if lineage.are_accepted(index, old reached, edition) {
    lineage.are_accepted(index, reached, edition)
  }

  names = crossing.listed_as(index, name, edition, direction)
  if reached.has_all(names) { return }
  reached.add_all(names)
  steps.push(Step { edition, name, change: :relisted, names: names.into_list() })
}

// Given how many names fitted before this edition and how many fit in it, says what's newly unsure.
fn doubt_about(before: Size, now: Size, edition: Edition, direction: Direction) -> Doubt? {
  if now > max(before, 1) {
    return if direction == :forward { :split(edition) } else { :merger(edition) }
  }

  if now == 0 and before > 0 { return :no_name(edition) }
  none
}

// What's true of the steps after a crossing, and of the names that it has reached.
spec fn Trace.is_followed_by(
  self,
  index: Index,
  steps: [Step],
  reached: Set<NameId>,
  revision: Revision,
  direction: Direction,
) -> Bool {
  @steps.is_prefix_of(steps)
    and are_joined(steps)
    and (every at in @steps.size..steps.size { steps[at].is_true(index) })
    and lineage.are_accepted(index, reached, direction.end_of(revision))
    // A name is only reached if a new step leads to it, or it fitted before and carries on.
    and every name in reached {
      (any at in @steps.size..steps.size { steps[at].names.has(name) })
        or @names.has(name) and gives_way(index, name, name, revision, direction)
    }
}

// Moves the trace to the neighboring edition. `revived` and `dormancy` only count going forward.
pub fn Trace.cross(
  edit self,
  index: Index,
  revision: Revision,
  direction: Direction,
  revived: [Tie],
  edit dormancy: Dormancy,
) fails Damaged {
  proved require revision.later == revision.earlier + 1
  proved require dormancy.is_true(index) and @waiting.is_true(index)
  proved require every tie in revived { @has_met(tie.species) and tie.is_true(index) }
  claim if succeeds { dormancy.is_true(index) and @waiting.is_true(index) }
  claim if succeeds {
    (old self).is_followed_by(index, @steps, @names, revision, direction)
  }

  // Nothing is left out that a name gives way to, or that the label stands for here.
  claim if succeeds {
    lineage.has_meanings(index, @names, @steps[0].name, direction.end_of(revision))
      and every was in old @names { has_neighbors(index, @names, was, revision, direction) }
  }

  // A mark is never taken off, even if the parts of a split come together again.
  claim (old @doubts).is_prefix_of(@doubts)

  // A new mark is about this crossing.
  claim every doubt in @doubts {
    (old @doubts).has(doubt)
      or doubt.is_on_way(direction.start_of(revision), direction.end_of(revision))
        and doubt != :split(direction.start_of(revision))
        and doubt != :label_unlisted
  }

  // An edition in which one name fits adds no mark.
  claim if succeeds and @names.size == 1 { @doubts == old @doubts }

  if direction == :forward {
    @gather_ties(index, revision.earlier, revived, edit dormancy)
  }

  var reached = @follow_species(index, revision, direction)
  @follow_trail(index, revision, direction, edit reached)
  @follow_ties(index, revision, direction, edit reached)

  edition = direction.end_of(revision)
  if doubt_about(@names.size, reached.size, edition, direction) is some(doubt) {
    @doubts.push(doubt)
  }

  @trail.add_all(reached)
  @names = reached
}

// Before a crossing forward, adds the ties that its two editions don't show: those of the dormant
// names of the species that fit, and `revived`. Like any other tie, one lasts until its name is
// listed, even if the species has no heir. Otherwise an edition could cost a trace an answer just
// by not repeating a synonym.
fn Trace.gather_ties(
  edit self,
  index: Index,
  edition: Edition,
  revived: [Tie],
  edit dormancy: Dormancy,
) fails Damaged {
  proved require dormancy.is_true(index) and @waiting.is_true(index)
  proved require every tie in revived { @has_met(tie.species) and tie.is_true(index) }
  claim if succeeds { dormancy.is_true(index) and @waiting.is_true(index) }
  claim identical(self, Trace { ..old self, waiting: @waiting })

  for species in @names {
    for tie in dormancy.ties_of(index, Holder { species, edition }) { @waiting.add(tie) }
  }

  for tie in revived { @waiting.add(tie) }
}

// Returns what the species that fit give way to, and adds a step for each that changes.
fn Trace.follow_species(
  edit self,
  index: Index,
  revision: Revision,
  direction: Direction,
) -> Set<NameId> fails Damaged {
  proved require revision.later == revision.earlier + 1
  claim identical(self, Trace { ..old self, steps: @steps })
  claim if succeeds {
    (old self).is_followed_by(index, @steps, result, revision, direction)
  }

  claim if succeeds {
    every was in @names { has_neighbors(index, result, was, revision, direction) }
  }

  var reached = Set<NameId>(), counts: NeighborCounts = Map()
  for name in @names {
    invariant crossing.are_counted(index, counts, revision, direction)
    invariant (old self).is_followed_by(index, @steps, reached, revision, direction)
    invariant every was in @names {
      _rest.has(was) or has_neighbors(index, reached, was, revision, direction)
    }

    if crossing.step_for(index, name, revision, direction, edit counts) is some(step) {
      reached.extend(step.names)
      @steps.push(step)
    } else {
      reached.add(name)
    }
  }

  reached
}

// Whether true steps have been added that lead to every name in `reached` that wasn't in `before`.
spec fn Trace.is_extended_by(
  self,
  index: Index,
  steps: [Step],
  before: Set<NameId>,
  reached: Set<NameId>,
  edition: Edition,
) -> Bool {
  @steps.is_prefix_of(steps)
    and are_joined(steps)
    and (every at in @steps.size..steps.size { steps[at].is_true(index) })
    and reached.has_all(before)
    and lineage.are_accepted(index, reached, edition)
    and every name in reached {
      before.has(name) or any at in @steps.size..steps.size { steps[at].names.has(name) }
    }
}

// Looks up each name that has fitted, since an edition may leave one out and a later one list it.
fn Trace.follow_trail(
  edit self,
  index: Index,
  revision: Revision,
  direction: Direction,
  edit reached: Set<NameId>,
) fails Damaged {
  spec end = direction.end_of(revision)
  proved require lineage.are_accepted(index, reached, end)
  claim identical(self, Trace { ..old self, steps: @steps })
  claim if succeeds {
    (old self).is_extended_by(index, @steps, old reached, reached, end)
  }

  claim if succeeds { lineage.has_meanings(index, reached, @steps[0].name, end) }

  for name in @trail {
    invariant (old self).is_extended_by(index, @steps, old reached, reached, end)
    invariant _rest.has(@steps[0].name) or lineage.has_meanings(index, reached, @steps[0].name, end)

    take_up(index, name, direction.end_of(revision), direction, edit reached, edit @steps)
  }
}

// Follows each tie whose name is listed again, with a step only if it leads somewhere new. The
// others go on waiting, with those that this edition is the first to leave out.
fn Trace.follow_ties(
  edit self,
  index: Index,
  revision: Revision,
  direction: Direction,
  edit reached: Set<NameId>,
) fails Damaged {
  spec end = direction.end_of(revision)
  proved require lineage.are_accepted(index, reached, end) and @waiting.is_true(index)
  claim identical(self, Trace { ..old self, steps: @steps, waiting: @waiting })
  claim if succeeds {
    (old self).is_extended_by(index, @steps, old reached, reached, end)
  }

  claim if succeeds { @waiting.is_true(index) }

  edition = direction.end_of(revision)
  var waiting = newly_left_out(index, @names, reached, revision, direction)
  for _, tie in @waiting.ties {
    invariant (old self).is_extended_by(index, @steps, old reached, reached, end)

    if not index.lists(tie.name, edition) {
      waiting.add(tie)
    } else if not reached.has_all(crossing.tied_by(index, tie, edition, direction)) {
      @steps.push(Step.of_tie(tie, edition))
      take_up(index, tie.name, edition, direction, edit reached, edit @steps)
    }
  }

  @waiting = waiting
}

// Returns these species' ties by the names that the edition reached leaves out.
fn newly_left_out(
  index: Index,
  names: Set<NameId>,
  reached: Set<NameId>,
  revision: Revision,
  direction: Direction,
) -> Waiting fails Damaged {
  claim if succeeds {
    result.is_true(index) and every _, tie in result.ties { names.has(tie.species) }
  }

  edition = direction.start_of(revision)
  var waiting = Waiting.new()
  for species in names {
    // Most species carry on, and have no other name.
    if reached.has(species) and index.links_to(species, edition).is_empty() { continue }
    for tie in crossing.ties_left_out(index, species, revision, direction) { waiting.add(tie) }
  }

  waiting
}
