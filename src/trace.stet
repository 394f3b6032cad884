// Follows a label's name from the edition of its year to another, one edition at a time.
must not panic

import ./checklist { Year }
import ./column { Damaged }
import ./index { Index }
import ./lineage { Revision }
import ./links { NameId }
import ./span { Edition }

pub type Change =
  // in the edition that the trace starts from
  | accepted
  | synonym
  // going forward
  | renamed
  | merged
  | split
  | dropped
  // going back
  | renamed_from
  | split_from
  | merged_from
  | not_yet_listed
  // a name from earlier in the trace leads somewhere new
  | relisted

// On reaching `edition`, `name` gave way to `names`.
pub data Step { edition: Edition, name: NameId, change: Change, names: List<NameId> }

// Why a curator has to look at the specimen.
pub type Doubt =
  | label_unlisted    // The checklist of the label's year doesn't have the name.
  | several(Edition)  // More names fit in this edition than before.
  | no_name(Edition)  // No name fits in this edition.

// `names` are the accepted names that fit in the last edition reached.
pub type Trace {
  pub readonly names: Set<NameId>,
  pub readonly steps: List<Step>,
  pub readonly doubts: List<Doubt>,
  trail: Set<NameId>,  // the label's name, and every name that has fitted since
}
  // Anything but exactly one name is marked for a curator.
  claim @names.size == 1 or not @doubts.is_empty()

// Returns the latest edition that had come out by the year.
pub fn edition_in_force(years: [Year], year: Year) -> Int? {
  claim (result is none) == every each in years { each > year }
  claim if result is some(edition) {
    0 <= edition < years.size
      and years[edition] <= year
      and every later in edition + 1..years.size { years[later] > year }
  }

  years.find_last_where(each => each <= year)
}

pub fn follow(index: Index, label: NameId, year: Year, wanted: Edition) -> Trace fails Damaged {
  years = index.years()
  in_force = edition_in_force(years, year)
  start = nearest_listing(index, label, in_force else 0, years.size)
  var trace = Trace.start(index, label, start, is_labels_edition: in_force == Int(start))
  for later in start + 1..=wanted {
    trace.cross(index, Revision { earlier: later - 1, later }, :forward)
  }

  for earlier in reverse wanted..start {
    trace.cross(index, Revision { earlier, later: earlier + 1 }, :back)
  }

  trace
}

// Returns the latest edition up to `near` that lists the name, or else the first one after it.
fn nearest_listing(index: Index, name: NameId, near: Int, count: Size) -> Edition fails Damaged {
  var nearest: Edition? = none
  for number in 0..count {
    if number > near and nearest is not none { break }
    edition = Edition.of(number) else fail Damaged {}
    if not index.links_from(name, edition).is_empty() { nearest = edition }
  }

  nearest else fail Damaged {}  // A name only gets into the index by being listed.
}

fn Trace.start(index: Index, label: NameId, edition: Edition, is_labels_edition: Bool) -> Trace
    fails Damaged {
  claim if succeeds and not is_labels_edition { result.doubts.has(:label_unlisted) }

  accepted = lineage.accepted_for(index, label, edition)
  names = Set.of(accepted)
  var doubts: List<Doubt> = if is_labels_edition { [] } else { [:label_unlisted] }
  if doubt_about(1, names.size, edition) is some(doubt) { doubts.push(doubt) }
  change: Change = if accepted == [label] { :accepted } else { :synonym }
  step = Step { edition, name: label, change, names: accepted }
  Trace { names, steps: [step], doubts, trail: Set.of([label]).union(names) }
}

// Given how many names fitted before this edition and how many fit in it, says what's newly unsure.
fn doubt_about(before: Size, now: Size, edition: Edition) -> Doubt? {
  if now > max(before, 1) { return :several(edition) }
  if now == 0 and before > 0 { return :no_name(edition) }
  none
}

type Direction = forward | back

// Moves the trace to the neighboring edition.
fn Trace.cross(edit self, index: Index, revision: Revision, direction: Direction) fails Damaged {
  // A mark is never taken off, even if the parts of a split come together again.
  claim @doubts.size >= old @doubts.size

  edition = if direction == :forward { revision.later } else { revision.earlier }
  var reached = Set<NameId>()
  for name in @names {
    names = neighbors(index, name, revision, direction).into_list()
    reached.extend(names)
    if names == [name] { continue }
    is_shared = names is [only] and neighbors(index, only, revision, direction.opposite()).size > 1
    @steps.push(Step { edition, name, change: change_of(direction, names.size, is_shared), names })
  }

  // An edition may leave a name out, and a later one take it up again.
  for name in @trail {
    var names = Set.of(lineage.accepted_for(index, name, edition))
    if direction == :forward { names = lineage.with_parts(index, names, edition) }
    if reached.has_all(names) { continue }
    reached.add_all(names)
    @steps.push(Step { edition, name, change: :relisted, names: names.into_list() })
  }

  if doubt_about(@names.size, reached.size, edition) is some(doubt) { @doubts.push(doubt) }
  @trail.add_all(reached)
  @names = reached
}

fn Direction.opposite(self) -> Direction {
  if self == :forward { :back } else { :forward }
}

fn neighbors(index: Index, name: NameId, revision: Revision, direction: Direction) -> Set<NameId>
    fails Damaged {
  match direction {
    :forward => lineage.successors(index, name, revision)
    :back => lineage.predecessors(index, name, revision)
  }
}

// `count` is how many names a species gives way to. `is_shared` is whether another species gives
// way to the same one.
table change_of(direction: Direction, count: Size, is_shared: Bool) -> Change {
  :forward | 0 | _     => :dropped
  :forward | 1 | false => :renamed
  :forward | 1 | true  => :merged
  :forward | _ | _     => :split
  :back    | 0 | _     => :not_yet_listed
  :back    | 1 | false => :renamed_from
  :back    | 1 | true  => :split_from
  :back    | _ | _     => :merged_from
}
