// Finds the divided names that are accepted again, whichever editions between leave them out.
must not panic

import ./column { Damaged }
import ./dormancy { Holder }
import ./index { Index }
import ./lineage { Revision }
import ./links { NameId }
import ./span { Edition }
import ./tie { Tie }

// `accepted` is the next edition that lists the tie's name, and it accepts it.
pub data Revival { tie: Tie, accepted: Edition }

pub fn Revival.holder(self) -> Holder {
  Holder { species: @tie.species, edition: @tie.last_listed }
}

// Returns the revivals of the names that these species share in the revision's earlier edition.
pub fn revivals_of(index: Index, species: Set<NameId>, revision: Revision) -> List<Revival>
    fails Damaged {
  claim if succeeds {
    every revival in result {
      species.has(revival.tie.species) and revival.tie.is_true(index)
    }
  }

  // Each name is looked up once, however many species share it.
  var names = Set<NameId>()
  for each in species { names.extend(lineage.synonyms_lost(index, each, revision)) }

  var found = List<Revival>()
  for name in names {
    sharers = lineage.accepted_for(index, name, revision.earlier)
    if sharers.size < 2 { continue }
    accepted = next_listing(index, name, revision.later) else continue
    if not lineage.accepts(index, name, accepted) { continue }
    for sharer in sharers {
      if species.has(sharer) {
        tie = Tie { kind: :divided, name, species: sharer, last_listed: revision.earlier }
        found.push(Revival { tie, accepted })
      }
    }
  }

  found
}

// Returns the first edition that lists the name, and isn't before this one.
fn next_listing(index: Index, name: NameId, from: Edition) -> Edition? fails Damaged {
  last = try index.last_listing(name, index.newest)
  for edition in from..=last {
    if index.lists(name, edition) { return edition }
  }

  none
}
