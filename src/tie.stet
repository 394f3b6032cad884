// The names that tie a species to others, across editions that leave those names out. An edition
// that says nothing of a name doesn't cut its tie, so the tie waits until one lists it.
must not panic

import ./index { Index }
import ./lineage
import ./links { NameId }
import ./span { Edition }

// How a trace comes by a tie. It only looks for the last two going forward.
pub type TieKind =
  // It had the species in the edition that last listed the name. crossing.stet finds these.
  | direct
  // The name was already left out when it reached the species. dormancy.stet finds these.
  | dormant
  // The species shared the name with others, and it's accepted again. revival.stet finds these.
  | divided

// `last_listed` is the last edition to list the name, in the direction of the trace.
pub data Tie { kind: TieKind, name: NameId, species: NameId, last_listed: Edition }

pub spec fn Tie.is_true(self, index: Index) -> Bool {
  opaque

  match @kind {
    :direct => lineage.belongs_to(index, @name, @species, @last_listed)
      or lineage.names_taken(index, @species, @last_listed) returns names and names.has(@name)
    :dormant => lineage.has_one_meaning(index, @name, @last_listed)
    :divided => lineage.stands_for(index, @name, @species, @last_listed)
  }
}

// The ties that a trace has waiting. One for each name is enough to follow it when it comes back.
pub type Waiting { pub readonly ties: Map<NameId, Tie> }

pub fn Waiting.new() -> Waiting { Waiting { ties: Map() } }

pub spec fn Waiting.is_true(self, index: Index) -> Bool {
  every _, tie in @ties { tie.is_true(index) }
}

// A name's newest tie is kept, so its step calls the species by its latest name.
pub fn Waiting.add(edit self, tie: Tie) {
  // A direct tie's name is found again as a dormant one, in each edition that leaves it out. The
  // direct tie stays, since it tells of a row that a curator can look up.
  if tie.kind == :dormant and @ties.get(tie.name)?.kind == :direct { return }
  @ties[tie.name] = tie
}
