// What becomes of one name on crossing to a neighboring edition, and what that step is called.
must not panic

import ./column { Damaged }
import ./index { Index }
import ./lineage { Revision }
import ./links { NameId }
import ./span { Edition }

pub type Change =
  // in the edition that the trace starts from
  | accepted
  | synonym
  // going forward
  | renamed
  | merged
  | split
  | dropped
  // going back
  | renamed_from
  | split_from
  | merged_from
  | not_yet_listed
  // a name from earlier in the trace leads somewhere new
  | relisted

// On reaching `edition`, `name` gave way to `names`.
pub data Step { edition: Edition, name: NameId, change: Change, names: List<NameId> }

pub type Direction = forward | back

// Returns the edition that's reached.
pub fn Direction.end_of(self, revision: Revision) -> Edition {
  if self == :forward { revision.later } else { revision.earlier }
}

pub fn Direction.opposite(self) -> Direction {
  if self == :forward { :back } else { :forward }
}

pub spec fn gives_way(
  index: Index,
  was: NameId,
  name: NameId,
  revision: Revision,
  direction: Direction,
) -> Bool {
  match direction {
    :forward => lineage.successors(index, was, revision) returns found and found.has(name)
    :back => lineage.predecessors(index, was, revision) returns found and found.has(name)
  }
}

pub fn neighbors(
  index: Index,
  name: NameId,
  revision: Revision,
  direction: Direction,
) -> Set<NameId> fails Damaged {
  claim if succeeds {
    every to: NameId {
      result.has(to) == gives_way(index, name, to, revision, direction)
    }
  }

  match direction {
    :forward => lineage.successors(index, name, revision)
    :back => lineage.predecessors(index, name, revision)
  }
}

// Returns the species that a name stands for in the edition, and going forward, their parts too.
pub fn listed_as(index: Index, name: NameId, edition: Edition, direction: Direction) -> Set<NameId>
    fails Damaged {
  claim if succeeds { lineage.are_accepted(index, result, edition) }

  names = Set.of(lineage.accepted_for(index, name, edition))
  if direction == :forward { lineage.with_parts(index, names, edition) } else { names }
}

// `count` is how many names a species gives way to. `is_shared` is whether another species gives
// way to the same one.
pub table change_of(direction: Direction, count: Size, is_shared: Bool) -> Change {
  :forward | 0 | _     => :dropped
  :forward | 1 | false => :renamed
  :forward | 1 | true  => :merged
  :forward | _ | _     => :split
  :back    | 0 | _     => :not_yet_listed
  :back    | 1 | false => :renamed_from
  :back    | 1 | true  => :split_from
  :back    | _ | _     => :merged_from
}
