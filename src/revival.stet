// Finds the divided names that are accepted again, whichever editions between leave them out.
must not panic

import ./column { Damaged }
import ./dormancy { Dormancy, Holder }
import ./index { Index }
import ./lineage { Revision }
import ./links { NameId }
import ./origin { Origin }
import ./span { Edition }
import ./tie { Tie }
import ./trace { Trace }

// `accepted` is the next edition that lists the tie's name, and it accepts it.
pub data Revival { tie: Tie, accepted: Edition }

// The revivals that a forward trace has met. Each is `coming` until the trace gets to the edition
// that accepts its name. Then its tie is `made`, unless it would be the species' only one.
pub type Revivals { pub readonly coming: List<Revival>, made: List<Tie> }

pub fn Revivals.new() -> Revivals { Revivals { coming: [], made: [] } }

pub spec fn Revivals.is_true(self, index: Index) -> Bool {
  (every each in @coming { each.tie.is_true(index) }) and every tie in @made { tie.is_true(index) }
}

// Returns the ties that are made on reaching the later edition. It's called for each revision on
// the way, with the species that fit in the earlier one.
pub fn Revivals.ties_due(
  edit self,
  index: Index,
  species: Set<NameId>,
  revision: Revision,
  edit dormancy: Dormancy,
) -> List<Tie> fails Damaged {
  proved require @is_true(index) and dormancy.is_true(index)
  claim if succeeds { @is_true(index) and dormancy.is_true(index) }

  // Every tie is of a species that the trace has had.
  claim if succeeds {
    every tie in result { tie.is_true(index) and (old self).has_met(species, tie) }
  }

  claim if succeeds {
    every each in @coming { (old self).has_met(species, each.tie) }
  }

  @coming.append(revivals_of(index, species, revision))

  // A species is only traced once, however many names it had.
  var ties = List<Tie>(), carries_on = Map<Holder, Bool>()
  for each in @coming {
    invariant dormancy.is_true(index)

    if each.accepted != revision.later { continue }
    holder = Holder { species: each.tie.species, edition: each.tie.last_listed }
    counts =
      carries_on.get(holder) else has_other_tie(index, holder, each.accepted, @made, edit dormancy)
    carries_on[holder] = counts
    if counts { ties.push(each.tie) }
  }

  @coming.retain(each => each.accepted != revision.later)
  @made.extend(ties)
  ties
}

spec fn Revivals.has_met(self, fitting: Set<NameId>, tie: Tie) -> Bool {
  fitting.has(tie.species) or any each in @coming { each.tie == tie }
}

// Whether the species has a name in the wanted edition anyway, given the ties made before that.
// It's traced by itself, since other species that fit may carry on where it doesn't.
fn has_other_tie(
  index: Index,
  holder: Holder,
  wanted: Edition,
  made: [Tie],
  edit dormancy: Dormancy,
) -> Bool fails Damaged {
  proved require dormancy.is_true(index) and every tie in made { tie.is_true(index) }
  claim if succeeds { dormancy.is_true(index) }

  if index.lists(holder.species, wanted) { return true }

  origin = Origin { label: holder.species, edition: holder.edition, is_after_label: false }
  var alone = Trace.start(index, origin, true)
  for at in holder.edition..wanted {
    revived = made.filter(tie => tie.last_listed == at and alone.names.has(tie.species))
    alone.cross(index, Revision { earlier: at, later: at + 1 }, :forward, revived, edit dormancy)
  }

  not alone.names.is_empty()
}

// Returns the revivals of the names that these species share in the revision's earlier edition.
fn revivals_of(index: Index, species: Set<NameId>, revision: Revision) -> List<Revival>
    fails Damaged {
  claim if succeeds {
    every revival in result {
      species.has(revival.tie.species) and revival.tie.is_true(index)
    }
  }

  // Each name is looked up once, however many species share it.
  var names = Set<NameId>()
  for each in species { names.extend(lineage.synonyms_lost(index, each, revision)) }

  var found = List<Revival>()
  for name in names {
    sharers = lineage.accepted_for(index, name, revision.earlier)
    if sharers.size < 2 { continue }
    accepted = next_listing(index, name, revision.later) else continue
    if not lineage.accepts(index, name, accepted) { continue }
    for sharer in sharers {
      if species.has(sharer) {
        tie = Tie { kind: :divided, name, species: sharer, last_listed: revision.earlier }
        found.push(Revival { tie, accepted })
      }
    }
  }

  found
}

// Returns the first edition that lists the name, and isn't before this one.
fn next_listing(index: Index, name: NameId, from: Edition) -> Edition? fails Damaged {
  last = try index.last_listing(name, index.newest)
  for edition in from..=last {
    if index.lists(name, edition) { return edition }
  }

  none
}
