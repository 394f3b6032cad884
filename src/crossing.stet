// What becomes of one name on crossing to a neighboring edition, and what that step is called.
must not panic

import ./column { Damaged }
import ./index { Index }
import ./lineage { Revision }
import ./links { NameId }
import ./span { Edition }
import ./tie { Tie, TieKind }

pub type Change =
  // in the edition that the trace starts from
  | accepted
  | synonym
  // going forward
  | renamed
  | merged
  | split
  | dropped
  // going back
  | renamed_from
  | split_from
  | merged_from
  | not_yet_listed
  // a name from earlier in the trace leads somewhere new
  | relisted
  // a name that the species had has come back, and the next step says where it leads
  | tied(kind: TieKind, last_listed: Edition)

// On reaching `edition`, the trace found that `name` leads to `names`.
pub data Step { edition: Edition, name: NameId, change: Change, names: List<NameId> }

pub fn Step.of_tie(tie: Tie, edition: Edition) -> Step {
  Step { edition, name: tie.species, change: :tied(tie.kind, tie.last_listed), names: [tie.name] }
}

// Whether the step's word and its names say what the index does.
pub spec fn Step.is_true(self, index: Index) -> Bool {
  opaque

  match @change {
    :accepted => @names == [@name] and @lists_meanings(index)
    :synonym => @names != [@name] and @lists_meanings(index)
    :renamed => @lists_neighbors(index, :forward) and @is_one_other(index, :forward, false)
    :merged => @lists_neighbors(index, :forward) and @is_one_other(index, :forward, true)
    :split => @lists_neighbors(index, :forward) and @names.size > 1
    :dropped => @lists_neighbors(index, :forward) and @names.is_empty()
    :renamed_from => @lists_neighbors(index, :back) and @is_one_other(index, :back, false)
    :split_from => @lists_neighbors(index, :back) and @is_one_other(index, :back, true)
    :merged_from => @lists_neighbors(index, :back) and @names.size > 1
    :not_yet_listed =>
      @lists_neighbors(index, :back) and @names.is_empty() and index.has_no_row(@name, @edition)
    :relisted => any direction: Direction {
      listed_as(index, @name, @edition, direction) returns found and @names == found.keys()
    }
    :tied(kind, last_listed) =>
      @names is [name] and Tie { kind, name, species: @name, last_listed }.is_true(index)
  }
}

spec fn Step.lists_meanings(self, index: Index) -> Bool {
  every name: NameId {
    @names.has(name) == lineage.stands_for(index, @name, name, @edition)
  }
}

spec fn Step.lists_neighbors(self, index: Index, direction: Direction) -> Bool {
  direction.revision_into(@edition) is some(revision)
    and neighbors(index, @name, revision, direction) returns found
    and @names == found.keys()
}

// `is_shared` is whether that one name is tied to several species in the edition that was left.
spec fn Step.is_one_other(self, index: Index, direction: Direction, is_shared: Bool) -> Bool {
  @names is [only]
    and only != @name
    and direction.revision_into(@edition) is some(revision)
    and neighbors(index, only, revision, direction.opposite()) returns tied
    and (tied.size > 1) == is_shared
}

pub type Direction = forward | back

// Returns the edition that's left.
pub fn Direction.start_of(self, revision: Revision) -> Edition { @opposite().end_of(revision) }

// Returns the edition that's reached.
pub fn Direction.end_of(self, revision: Revision) -> Edition {
  if self == :forward { revision.later } else { revision.earlier }
}

// Whether a trace that goes this way reaches the edition after `start`.
pub fn Direction.is_past(self, edition: Edition, start: Edition) -> Bool {
  if self == :forward { edition > start } else { edition < start }
}

pub spec fn Direction.revision_into(self, edition: Edition) -> Revision? {
  match self {
    :forward => Revision { earlier: try Edition.of(edition - 1), later: edition }
    :back => Revision { earlier: edition, later: try Edition.of(edition + 1) }
  }
}

fn Direction.opposite(self) -> Direction {
  if self == :forward { :back } else { :forward }
}

pub spec fn gives_way(
  index: Index,
  was: NameId,
  name: NameId,
  revision: Revision,
  direction: Direction,
) -> Bool {
  match direction {
    :forward => lineage.successors(index, was, revision) returns found and found.has(name)
    :back => lineage.predecessors(index, was, revision) returns found and found.has(name)
  }
}

pub spec fn has_neighbors(
  index: Index,
  names: Set<NameId>,
  was: NameId,
  revision: Revision,
  direction: Direction,
) -> Bool {
  every name: NameId {
    if gives_way(index, was, name, revision, direction) { names.has(name) }
  }
}

fn neighbors(index: Index, name: NameId, revision: Revision, direction: Direction) -> Set<NameId>
    fails Damaged {
  claim if succeeds {
    every to: NameId {
      result.has(to) == gives_way(index, name, to, revision, direction)
    }
  }

  match direction {
    :forward => lineage.successors(index, name, revision)
    :back => lineage.predecessors(index, name, revision)
  }
}

// For some of the species that a crossing reaches, how many are tied to each. Without this, a large
// merger would be counted again for every species in it.
pub type NeighborCounts = Map<NameId, Int>

pub spec fn are_counted(
  index: Index,
  counts: NeighborCounts,
  revision: Revision,
  direction: Direction,
) -> Bool {
  every name, count in counts {
    neighbors(index, name, revision, direction.opposite()) returns tied and tied.size == count
  }
}

// Returns what becomes of a species, or none if it carries on unchanged.
pub fn step_for(
  index: Index,
  name: NameId,
  revision: Revision,
  direction: Direction,
  edit counts: NeighborCounts,
) -> Step? fails Damaged {
  proved require revision.later == revision.earlier + 1
  proved require are_counted(index, counts, revision, direction)
  claim if succeeds { are_counted(index, counts, revision, direction) }
  claim if succeeds {
    every to: NameId {
      gives_way(index, name, to, revision, direction)
        == if result is some(step) { step.names.has(to) } else { to == name }
    }
  }

  claim if succeeds and result is some(step) {
    step.name == name and step.edition == direction.end_of(revision) and step.is_true(index)
  }

  names = neighbors(index, name, revision, direction).into_list()
  if names == [name] { return none }
  is_shared = names is [only]
    and counts.get_or_insert_by(
      only,
      () => neighbors(index, only, revision, direction.opposite()).size,
    ) > 1
  edition = direction.end_of(revision)

  // A species' own name leads to whatever the other edition lists it as.
  if names.is_empty() and index.lists(name, edition) { fail Damaged {} }
  Step { edition, name, change: change_of(direction, names.size, is_shared), names }
}

// Returns the species that a name stands for in the edition, and going forward, their parts too.
pub fn listed_as(index: Index, name: NameId, edition: Edition, direction: Direction) -> Set<NameId>
    fails Damaged {
  claim if succeeds { lineage.are_accepted(index, result, edition) }
  claim if succeeds { lineage.has_meanings(index, result, name, edition) }
  claim if succeeds and direction == :forward { lineage.has_every_part(index, result, edition) }

  // It adds nothing to those but their parts.
  claim if succeeds {
    every at in 0..result.size {
      lineage.stands_for(index, name, result.key_at(at), edition)
        or direction == :forward and lineage.is_part_of_earlier(index, result, at, edition)
    }
  }

  names = Set.of(lineage.accepted_for(index, name, edition))
  if direction == :forward { lineage.with_parts(index, names, edition) } else { names }
}

// Returns a species' ties by the names that the edition reached leaves out.
pub fn ties_left_out(
  index: Index,
  species: NameId,
  revision: Revision,
  direction: Direction,
) -> List<Tie> fails Damaged {
  claim if succeeds {
    every tie in result { tie.species == species and tie.is_true(index) }
  }

  names = match direction {
    :forward => lineage.names_left_out(index, species, revision)
    :back => lineage.names_taken(index, species, revision.later)
      .filter(name => not index.lists(name, revision.earlier))
  }

  last_listed = direction.start_of(revision)
  names.map(name => Tie { kind: :direct, name, species, last_listed })
}

// Returns the species that a tie leads to, in the edition that lists its name again.
pub fn tied_by(index: Index, tie: Tie, edition: Edition, direction: Direction) -> Set<NameId>
    fails Damaged {
  match direction {
    :forward => listed_as(index, tie.name, edition, direction)
    :back => {
      revision = Revision { earlier: edition, later: tie.last_listed }
      Set.of(lineage.givers_of(index, tie.name, revision))
    }
  }
}

// `count` is how many names a species gives way to. `is_shared` is whether another species gives
// way to the same one.
table change_of(direction: Direction, count: Size, is_shared: Bool) -> Change {
  :forward | 0 | _     => :dropped
  :forward | 1 | false => :renamed
  :forward | 1 | true  => :merged
  :forward | _ | _     => :split
  :back    | 0 | _     => :not_yet_listed
  :back    | 1 | false => :renamed_from
  :back    | 1 | true  => :split_from
  :back    | _ | _     => :merged_from
}
