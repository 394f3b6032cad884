// Follows a label's name from the edition that it was taken from to another, one edition at a time.
must not panic

import ./checklist { Year }
import ./column { Damaged }
import ./crossing { Change, Direction, Step, NeighborCounts, gives_way, has_neighbors }
import ./dormancy { Dormancy, Holder }
import ./index { Index }
import ./lineage { Revision }
import ./links { NameId }
import ./origin { Origin, edition_in_force, is_last_to_accept, starting_edition, was_listed }
import ./revival { Revival, revivals_of }
import ./span { Edition }
import ./tie { Tie, Waiting }

// Why a curator has to look at the specimen.
pub type Doubt =
  | label_unlisted    // The checklist of the label's year doesn't have the name.
  | split(Edition)    // More names fit in this edition than before.
  | merger(Edition)   // Going back, more names fit in this edition than in the one after it.
  | no_name(Edition)  // No name fits in this edition.

// Whether a trace from one edition to another could have met this. A split is only met at the start
// or going forward, and a merger only going back.
spec fn Doubt.is_on_way(self, from: Edition, to: Edition) -> Bool {
  match self {
    :label_unlisted => true
    :split(edition) => edition == from or from < edition <= to
    :merger(edition) => to <= edition < from
    :no_name(edition) => from <= edition <= to or to <= edition <= from
  }
}

// `names` are the accepted names that fit in the last edition reached.
pub type Trace {
  pub readonly names: Set<NameId>,
  pub readonly steps: List<Step>,
  pub readonly doubts: List<Doubt>,
  trail: Set<NameId>,  // the label's name, and every name that has fitted since
  waiting: Waiting = Waiting.new(),
}
  // Anything but exactly one name is marked for a curator.
  claim @names.size == 1 or not @doubts.is_empty()
  // The steps join up. Each is about the first step's name, or one that an earlier step led to, and
  // some step leads to each name that fits.
  claim not @steps.is_empty() and are_joined(@steps)
  claim every name in @names { lead_to(@steps, name) }
  claim every name in @trail { name == @steps[0].name or lead_to(@steps, name) }
  claim every _, tie in @waiting.ties { lead_to(@steps, tie.species) }
  // The label is looked up in every edition.
  claim @trail.has(@steps[0].name)

spec fn lead_to(steps: [Step], name: NameId) -> Bool {
  any step in steps { step.names.has(name) }
}

spec fn are_joined(steps: [Step]) -> Bool {
  every at, step in steps {
    step.name == steps[0].name or any before in 0..at { steps[before].names.has(step.name) }
  }
}

// Whether going from one species to the next, by any choice of successors, can lead from the label
// to this name. Going back, the choice is among predecessors. Every split that's later than the
// label counts, even one in the edition that the trace starts from.
pub spec fn descends(index: Index, origin: Origin, name: NameId, edition: Edition) -> Bool {
  decreases (Int(edition) - origin.edition).abs()

  if edition == origin.edition {
    return lineage.stands_for(index, origin.label, name, edition)
      or origin.is_after_label
        and crossing.listed_as(index, origin.label, edition, :forward) returns found
        and found.has(name)
  }

  any was: NameId {
    if edition > origin.edition {
      descends(index, origin, was, edition - 1)
        and gives_way(index, was, name, Revision { earlier: edition - 1, later: edition }, :forward)
    } else {
      descends(index, origin, was, edition + 1)
        and gives_way(index, was, name, Revision { earlier: edition, later: edition + 1 }, :back)
    }
  }
}

// Whether the label has more than one descendant in the edition.
pub spec fn has_several_descendants(index: Index, origin: Origin, edition: Edition) -> Bool {
  any one: NameId {
    any other: NameId {
      one != other
        and descends(index, origin, one, edition)
        and descends(index, origin, other, edition)
    }
  }
}

// Whether a trace that has come as far as this edition has every descendant, and has been marked if
// there were several in any edition on the way.
pub spec fn Trace.is_complete(self, index: Index, origin: Origin, edition: Edition) -> Bool {
  (every name: NameId {
    if descends(index, origin, name, edition) { @names.has(name) }
  })
    and every passed: Edition {
      if (origin.edition <= passed <= edition or edition <= passed <= origin.edition)
          and has_several_descendants(index, origin, passed) {
        not @doubts.is_empty()
      }
    }
}

pub spec fn Trace.has_true_steps(self, index: Index) -> Bool {
  every step in @steps { step.is_true(index) }
}

pub fn follow(index: Index, label: NameId, year: Year, wanted: Edition) -> Trace fails Damaged {
  // A split gives every successor, and is marked for a curator even if it's undone later.
  claim if succeeds {
    edition = starting_edition(index, label, year)
    is_after_label = index.years()[edition] > year
    result.is_complete(index, Origin { label, edition, is_after_label }, wanted)
  }

  // A label is read by the latest edition that its writer could have taken the name from.
  claim if succeeds {
    is_last_to_accept(index, label, year, result.steps[0].edition)
  }

  // The first step is in the starting edition.
  claim if succeeds {
    result.steps[0].edition == starting_edition(index, label, year)
  }

  // A name that the label's own edition lacks is marked, but one that's only outdated isn't.
  claim if succeeds {
    has_row = edition_in_force(index.years(), year) is some(own)
      and Edition.of(own) is some(edition)
      and not index.has_no_row(label, edition)
    result.doubts.has(:label_unlisted) != has_row
  }

  // No mark blames an edition that wasn't on the way, or takes a merger for a split.
  claim if succeeds {
    every doubt in result.doubts {
      doubt.is_on_way(starting_edition(index, label, year), wanted)
    }
  }

  // Whatever came between, nothing is missed that the wanted edition itself lists the label as.
  claim if succeeds { lineage.has_meanings(index, result.names, label, wanted) }

  // Every answer is a name that the edition accepts.
  claim if succeeds { lineage.are_accepted(index, result.names, wanted) }

  // The steps, which every Trace joins up, begin at the label, and each has the right words.
  claim if succeeds {
    result.has_true_steps(index) and result.steps[0].name == label
  }

  start = starting_edition(index, label, year)
  years = index.years()
  origin = Origin { label, edition: start, is_after_label: years[start] > year }
  is_listed = was_listed(index, label, year)
  var trace = Trace.start(index, origin, is_listed)
  var at = start, dormant = Dormancy.new(), revivals = List<Revival>()
  while at != wanted {
    invariant start <= at <= wanted or wanted <= at <= start
    invariant trace.has_true_steps(index) and trace.steps[0].name == label
    invariant trace.steps[0].edition == start
    invariant trace.doubts.has(:label_unlisted) != is_listed
    invariant trace.waiting.is_true(index) and dormant.is_true(index)
    invariant trace.has_met(index, revivals)
    invariant trace.is_complete(index, origin, at)
    invariant every doubt in trace.doubts { doubt.is_on_way(start, at) }
    invariant lineage.are_accepted(index, trace.names, at)
    invariant lineage.has_meanings(index, trace.names, label, at)

    if at < wanted {
      revision = Revision { earlier: at, later: at + 1 }
      trace.tie_dormant_names(index, at, edit dormant)
      trace.tie_revived_names(index, revision, edit revivals, edit dormant)
      trace.cross(index, revision, :forward)
      at += 1
    } else {
      trace.cross(index, Revision { earlier: at - 1, later: at }, :back)
      at -= 1
    }
  }

  trace
}

fn Trace.start(index: Index, origin: Origin, is_label_listed: Bool) -> Trace fails Damaged {
  claim if succeeds {
    result.steps[0].edition == origin.edition and result.waiting.ties.is_empty()
  }

  claim if succeeds { result.doubts.has(:label_unlisted) != is_label_listed }
  claim if succeeds {
    result.has_true_steps(index) and result.steps[0].name == origin.label
  }

  claim if succeeds and is_label_listed and result.names.size == 1 { result.doubts.is_empty() }
  claim if succeeds {
    every doubt in result.doubts { doubt.is_on_way(origin.edition, origin.edition) }
  }

  claim if succeeds { lineage.are_accepted(index, result.names, origin.edition) }
  claim if succeeds {
    every name: NameId {
      result.names.has(name) == descends(index, origin, name, origin.edition)
    }
  }

  (label, edition) = (origin.label, origin.edition)
  accepted = lineage.accepted_for(index, label, edition)
  change: Change = if accepted == [label] { :accepted } else { :synonym }
  var names = Set.of(accepted)
  var steps: List<Step> = [Step { edition, name: label, change, names: accepted }]

  // Without this step, the proof that every name is accepted takes a long search.
  prove lineage.are_accepted(index, names, edition)

  // Any part that this edition moves away was still in the species when the label was written.
  if origin.is_after_label {
    take_up(index, label, edition, :forward, edit names, edit steps)
  }

  var doubts: List<Doubt> = if is_label_listed { [] } else { [:label_unlisted] }
  if doubt_about(1, names.size, edition, :forward) is some(doubt) { doubts.push(doubt) }
  Trace { names, steps, doubts, trail: Set.of([label]).union(names) }
}

// Adds what the edition lists the name as, with a step if any of that is new.
fn take_up(
  index: Index,
  name: NameId,
  edition: Edition,
  direction: Direction,
  edit reached: Set<NameId>,
  edit steps: List<Step>,
) fails Damaged {
  claim (old steps).is_prefix_of(steps) and reached.has_all(old reached)
  claim every at in old steps.size..steps.size {
    steps[at].name == name and steps[at].is_true(index)
  }

  claim every each in reached {
    (old reached).has(each) or any at in old steps.size..steps.size { steps[at].names.has(each) }
  }

  claim if succeeds { lineage.has_meanings(index, reached, name, edition) }
  claim if lineage.are_accepted(index, old reached, edition) {
    lineage.are_accepted(index, reached, edition)
  }

  names = crossing.listed_as(index, name, edition, direction)
  if reached.has_all(names) { return }
  reached.add_all(names)
  steps.push(Step { edition, name, change: :relisted, names: names.into_list() })
}

// Given how many names fitted before this edition and how many fit in it, says what's newly unsure.
fn doubt_about(before: Size, now: Size, edition: Edition, direction: Direction) -> Doubt? {
  if now > max(before, 1) {
    return if direction == :forward { :split(edition) } else { :merger(edition) }
  }

  if now == 0 and before > 0 { return :no_name(edition) }
  none
}

// Ties the species that fit to the names that this edition already leaves out. Like any other tie,
// one lasts until its name is listed, even if the species has no heir. Otherwise an edition could
// cost a trace an answer just by not repeating a synonym.
fn Trace.tie_dormant_names(edit self, index: Index, edition: Edition, edit dormant: Dormancy)
    fails Damaged {
  proved require dormant.is_true(index) and @waiting.is_true(index)
  claim if succeeds { dormant.is_true(index) and @waiting.is_true(index) }
  claim identical(self, Trace { ..old self, waiting: @waiting })

  for species in @names {
    for tie in dormant.ties_of(index, Holder { species, edition }) { @waiting.add(tie) }
  }
}

spec fn Trace.has_met(self, index: Index, revivals: [Revival]) -> Bool {
  every each in revivals {
    lead_to(@steps, each.tie.species) and each.tie.is_true(index)
  }
}

// Ties the divided names that the later edition accepts to the species on the way that had them.
// `revivals` has those that are still to come, and those that have made a tie.
fn Trace.tie_revived_names(
  edit self,
  index: Index,
  revision: Revision,
  edit revivals: List<Revival>,
  edit dormant: Dormancy,
) fails Damaged {
  proved require dormant.is_true(index) and @waiting.is_true(index) and @has_met(index, revivals)
  claim if succeeds {
    dormant.is_true(index) and @waiting.is_true(index) and @has_met(index, revivals)
  }

  claim identical(self, Trace { ..old self, waiting: @waiting })

  revivals.append(revivals_of(index, @names, revision))

  // Such a name is never a species' only tie. That's found out once, however many names it had.
  var carries_on = Map<Holder, Bool>()
  for each in revivals {
    if each.accepted != revision.later { continue }
    counts = carries_on.get(each.holder()) else has_other_tie(index, each, revivals, edit dormant)
    carries_on[each.holder()] = counts
    if counts { @waiting.add(each.tie) }
  }

  revivals.retain(each => each.accepted != revision.later or carries_on.get(each.holder()) == true)
}

// Whether the species has a name in the edition of the revival anyway. It's traced by itself, since
// other species that fit may carry on where it doesn't.
fn has_other_tie(index: Index, due: Revival, revivals: [Revival], edit dormant: Dormancy) -> Bool
    fails Damaged {
  proved require dormant.is_true(index) and every each in revivals { each.tie.is_true(index) }
  claim if succeeds { dormant.is_true(index) }

  if index.lists(due.tie.species, due.accepted) { return true }

  origin = Origin { label: due.tie.species, edition: due.tie.last_listed, is_after_label: false }
  var alone = Trace.start(index, origin, true)
  for at in due.tie.last_listed..due.accepted {
    invariant alone.waiting.is_true(index) and dormant.is_true(index)

    revision = Revision { earlier: at, later: at + 1 }
    alone.tie_dormant_names(index, at, edit dormant)
    for earlier in revivals {
      if earlier.accepted < due.accepted
          and earlier.tie.last_listed == at
          and alone.names.has(earlier.tie.species) {
        alone.waiting.add(earlier.tie)
      }
    }

    alone.cross(index, revision, :forward)
  }

  not alone.names.is_empty()
}

// What's true all the way through `cross`, of the steps so far and the names that they've reached.
spec fn Trace.is_followed_by(
  self,
  index: Index,
  steps: [Step],
  reached: Set<NameId>,
  revision: Revision,
  direction: Direction,
) -> Bool {
  @steps.is_prefix_of(steps)
    and are_joined(steps)
    and (every at in @steps.size..steps.size { steps[at].is_true(index) })
    and lineage.are_accepted(index, reached, direction.end_of(revision))
    // A name is only reached if a new step leads to it, or it fitted before and carries on.
    and every name in reached {
      (any at in @steps.size..steps.size { steps[at].names.has(name) })
        or @names.has(name) and gives_way(index, name, name, revision, direction)
    }
}

// Moves the trace to the neighboring edition.
fn Trace.cross(edit self, index: Index, revision: Revision, direction: Direction) fails Damaged {
  proved require revision.later == revision.earlier + 1 and @waiting.is_true(index)
  claim if succeeds { @waiting.is_true(index) }
  claim if succeeds {
    (old self).is_followed_by(index, @steps, @names, revision, direction)
  }

  // Nothing is left out that a name gives way to, or that the label stands for here.
  claim if succeeds {
    lineage.has_meanings(index, @names, @steps[0].name, direction.end_of(revision))
      and every was in old @names { has_neighbors(index, @names, was, revision, direction) }
  }

  // A mark is never taken off, even if the parts of a split come together again.
  claim (old @doubts).is_prefix_of(@doubts)

  // A new mark is about this crossing.
  claim every doubt in @doubts {
    (old @doubts).has(doubt)
      or doubt.is_on_way(direction.start_of(revision), direction.end_of(revision))
        and doubt != :split(direction.start_of(revision))
        and doubt != :label_unlisted
  }

  // An edition in which one name fits adds no mark.
  claim if succeeds and @names.size == 1 { @doubts == old @doubts }

  edition = direction.end_of(revision)
  var reached = Set<NameId>(), counts: NeighborCounts = Map()
  for name in @names {
    invariant crossing.are_counted(index, counts, revision, direction)
    invariant (old self).is_followed_by(index, @steps, reached, revision, direction)
    invariant every was in @names {
      _rest.has(was) or has_neighbors(index, reached, was, revision, direction)
    }

    if crossing.step_for(index, name, revision, direction, edit counts) is some(step) {
      reached.extend(step.names)
      @steps.push(step)
    } else {
      reached.add(name)
    }
  }

  // An edition may leave a name out, and a later one take it up again.
  for name in @trail {
    invariant (old self).is_followed_by(index, @steps, reached, revision, direction)
    invariant every was in @names { has_neighbors(index, reached, was, revision, direction) }
    invariant _rest.has(@steps[0].name)
      or lineage.has_meanings(index, reached, @steps[0].name, edition)

    take_up(index, name, edition, direction, edit reached, edit @steps)
  }

  // An edition that says nothing of a name doesn't cut the tie that it made.
  var waiting = newly_left_out(index, @names, reached, revision, direction)
  for _, tie in @waiting.ties {
    invariant (old self).is_followed_by(index, @steps, reached, revision, direction)
    invariant every was in @names { has_neighbors(index, reached, was, revision, direction) }
    invariant lineage.has_meanings(index, reached, @steps[0].name, edition)

    if not index.lists(tie.name, edition) {
      waiting.add(tie)
    } else if not reached.has_all(crossing.tied_by(index, tie, edition, direction)) {
      @steps.push(Step.of_tie(tie, edition))
      take_up(index, tie.name, edition, direction, edit reached, edit @steps)
    }
  }

  if doubt_about(@names.size, reached.size, edition, direction) is some(doubt) {
    @doubts.push(doubt)
  }

  @trail.add_all(reached)
  @names = reached
  @waiting = waiting
}

// Returns the names that tie these species to others, and that the edition reached doesn't list.
fn newly_left_out(
  index: Index,
  names: Set<NameId>,
  reached: Set<NameId>,
  revision: Revision,
  direction: Direction,
) -> Waiting fails Damaged {
  claim if succeeds {
    result.is_true(index) and every _, tie in result.ties { names.has(tie.species) }
  }

  edition = direction.start_of(revision)
  var waiting = Waiting.new()
  for species in names {
    // Most species carry on, and have no other name.
    if reached.has(species) and index.links_to(species, edition).is_empty() { continue }
    for tie in crossing.ties_left_out(index, species, revision, direction) { waiting.add(tie) }
  }

  waiting
}
