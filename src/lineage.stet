// How the species of one edition carry on into the next. Only the links of the names involved are
// read.
//
// A species carries on wherever one of its names does: the accepted name, or a synonym that belongs
// to it alone. So a synonym that's accepted again, or moved, takes part of the species with it. It
// also carries on along each of the later edition's `partly` links.
must not panic

import ./column { Damaged }
import ./index { Index }
import ./links { Link, NameId }
import ./span { Edition }

// Two editions, of which one follows the other.
pub data Revision { earlier: Edition, later: Edition }

// Returns the name itself if the edition accepts it, or else the names that it's a synonym of.
// There are none if the edition doesn't list it.
pub fn accepted_for(index: Index, name: NameId, edition: Edition) -> List<NameId> fails Damaged {
  index.links_from(name, edition).filter_map(link => match link.kind {
    :top | :parent => name
    :synonym => link.target
    :partly => none
  })
}

// Returns the later edition's species that one of the earlier edition's has become.
pub fn successors(index: Index, species: NameId, revision: Revision) -> Set<NameId> fails Damaged {
  var found = Set<NameId>()
  for name in names_of(index, species, revision.earlier) {
    if accepted_for(index, name, revision.earlier).size == 1 {
      found.extend(accepted_for(index, name, revision.later))
    }
  }

  with_parts(index, found, revision.later)
}

// The inverse of `successors`.
pub fn predecessors(index: Index, species: NameId, revision: Revision) -> Set<NameId>
    fails Damaged {
  wholes = closure(Set.of([species]), part => {
    partly_links(index.links_to(part, revision.later)).map(link => link.name)
  })

  var found = Set<NameId>()
  for whole in wholes {
    for name in names_of(index, whole, revision.later) {
      if accepted_for(index, name, revision.earlier) is [only] { found.add(only) }
    }
  }

  found
}

// Adds the species that the edition has moved parts of these to.
pub fn with_parts(index: Index, take species: Set<NameId>, edition: Edition) -> Set<NameId>
    fails Damaged {
  closure(species, whole => partly_links(index.links_from(whole, edition)).map(link => link.target))
}

// Returns the groups that an accepted name belongs to, largest first.
pub fn parents(index: Index, species: NameId, edition: Edition) -> List<NameId> fails Damaged {
  var groups = List<NameId>(), name = species
  while index.links_from(name, edition).first_where(link => link.kind == :parent) is some(link) {
    if groups.size >= index.names.genus.size { fail Damaged {} }  // They go round in a circle.
    name = link.target
    groups.push(name)
  }

  groups.reversed()
}

// Returns an accepted name and its synonyms.
fn names_of(index: Index, species: NameId, edition: Edition) -> List<NameId> fails Damaged {
  var names: List<NameId> = [species]
  for link in index.links_to(species, edition) {
    if link.kind == :synonym { names.push(link.name) }
  }

  names
}

fn partly_links(links: [Link]) -> List<Link> { links.filter(link => link.kind == :partly) }

// Adds every name that can be reached from these by `next`.
fn closure(take names: Set<NameId>, next: fn(NameId) -> List<NameId> fails Damaged) -> Set<NameId>
    fails Damaged {
  var done = 0
  while done < names.size {
    names.extend(next(names.key_at(done)))
    done += 1
  }

  names
}
