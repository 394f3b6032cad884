// How the species of one edition carry on into the next. Only the links of the names involved are
// read.
//
// A species carries on wherever one of its names does: the accepted name, or a synonym that belongs
// to it alone. So a synonym that's accepted again, or moved, takes part of the species with it. So
// does a synonym that it shares with others, if that's accepted again and the species isn't
// dropped. It also carries on along each of the later edition's `partly` links.
must not panic

import ./column { Damaged }
import ./index { Index }
import ./links { Link, NameId }
import ./span { Edition }

// Two editions, of which one is later than the other.
pub data Revision { earlier: Edition, later: Edition }

// The claims here and in trace.stet take an edition's links to be those that the index looks up.
pub spec fn has_link(index: Index, link: Link, edition: Edition) -> Bool {
  index.links_from(link.name, edition) returns links and links.has(link)
}

pub spec fn is_accepted(index: Index, name: NameId, edition: Edition) -> Bool {
  index.links_from(name, edition) returns links and any link in links { link.accepts(name) }
}

// `pack` refuses an edition of which this isn't true.
pub spec fn links_lead_to_accepted(index: Index, edition: Edition) -> Bool {
  every link: Link {
    if has_link(index, link, edition) { is_accepted(index, link.target, edition) }
  }
}

// Whether the edition accepts each of these names, provided that it's one that `pack` would take.
pub spec fn are_accepted(index: Index, names: Set<NameId>, edition: Edition) -> Bool {
  if links_lead_to_accepted(index, edition) {
    every name in names { is_accepted(index, name, edition) }
  }
}

// Whether the name is the species' own in this edition, or a synonym of it.
pub spec fn stands_for(index: Index, name: NameId, species: NameId, edition: Edition) -> Bool {
  name == species and is_accepted(index, name, edition)
    or has_link(index, Link { name, kind: :synonym, target: species }, edition)
}

pub spec fn has_meanings(index: Index, names: Set<NameId>, name: NameId, edition: Edition) -> Bool {
  every species: NameId {
    if stands_for(index, name, species, edition) { names.has(species) }
  }
}

spec fn moves_part(index: Index, whole: NameId, part: NameId, edition: Edition) -> Bool {
  has_link(index, Link { name: whole, kind: :partly, target: part }, edition)
}

// Whether it's the species' own name or its synonym, and stands for nothing else.
pub spec fn belongs_to(index: Index, name: NameId, species: NameId, edition: Edition) -> Bool {
  (name == species
      or index.links_to(species, edition) returns links
        and links.has(Link { name, kind: :synonym, target: species }))
    and has_one_meaning(index, name, edition)
}

pub spec fn has_one_meaning(index: Index, name: NameId, edition: Edition) -> Bool {
  accepted_for(index, name, edition) returns meanings and meanings.size == 1
}

// Whether a name that the earlier species had alone stands for the later one.
spec fn passes_name_to(index: Index, earlier: NameId, later: NameId, revision: Revision) -> Bool {
  any name: NameId {
    belongs_to(index, name, earlier, revision.earlier)
      and stands_for(index, name, later, revision.later)
  }
}

// Whether the later edition accepts a name that the species had, alone or with others.
spec fn had_name_now_accepted(
  index: Index,
  species: NameId,
  name: NameId,
  revision: Revision,
) -> Bool {
  has_name(index, species, name, revision.earlier) and is_accepted(index, name, revision.later)
}

pub spec fn has_every_part(index: Index, species: Set<NameId>, edition: Edition) -> Bool {
  every whole in species {
    every part: NameId {
      if moves_part(index, whole, part, edition) { species.has(part) }
    }
  }
}

// Whether the species at this position is a part of one before it, so no circle of parts counts.
pub spec fn is_part_of_earlier(
  index: Index,
  species: Set<NameId>,
  at: Int,
  edition: Edition,
) -> Bool {
  at < species.size and any before in 0..at {
    moves_part(index, species.key_at(before), species.key_at(at), edition)
  }
}

// Returns the name itself if the edition accepts it, or else the names that it's a synonym of.
// There are none if the edition doesn't list it.
pub fn accepted_for(index: Index, name: NameId, edition: Edition) -> List<NameId> fails Damaged {
  claim if succeeds {
    every species: NameId {
      result.has(species) == stands_for(index, name, species, edition)
    }
  }

  // A name with one meaning is never taken for a divided one.
  claim if succeeds {
    result.size == index.links_from(name, edition).count(link => link.kind != :partly)
  }

  index.links_from(name, edition).filter_map(link => match link.kind {
    :top | :parent => name
    :synonym => link.target
    :partly => none
  })
}

pub fn only_one(species: [NameId]) -> NameId? {
  if species is [only] { only } else { none }
}

pub fn accepts(index: Index, name: NameId, edition: Edition) -> Bool fails Damaged {
  claim if succeeds { result == is_accepted(index, name, edition) }

  index.links_from(name, edition).any(link => link.kind is :top | :parent)
}

// Returns the later edition's species that one of the earlier edition's has become.
pub fn successors(index: Index, species: NameId, revision: Revision) -> Set<NameId> fails Damaged {
  // No successor is left out.
  claim if succeeds {
    has_every_part(index, result, revision.later) and every later: NameId {
      if passes_name_to(index, species, later, revision) { result.has(later) }
    }
  }

  // Unless the species is dropped, none of its names is accepted without being a successor.
  claim if succeeds and not result.is_empty() {
    every name: NameId {
      if had_name_now_accepted(index, species, name, revision) { result.has(name) }
    }
  }

  // Nothing else is put in.
  claim if succeeds {
    every at in 0..result.size {
      passes_name_to(index, species, result.key_at(at), revision)
        or had_name_now_accepted(index, species, result.key_at(at), revision)
        or is_part_of_earlier(index, result, at, revision.later)
    }
  }

  // A name that the species shared with others is never its only tie.
  claim if succeeds and not result.is_empty() {
    any later in result { passes_name_to(index, species, later, revision) }
  }

  claim if succeeds { are_accepted(index, result, revision.later) }

  var found = Set<NameId>(), revived = List<NameId>()
  names = names_of(index, species, revision.earlier)
  for done, name in names {
    invariant every later in found { passes_name_to(index, species, later, revision) }
    invariant are_accepted(index, found, revision.later)
    invariant every each in revived { had_name_now_accepted(index, species, each, revision) }
    invariant every each in names[..done] {
      if has_one_meaning(index, each, revision.earlier) {
        has_meanings(index, found, each, revision.later)
      } else {
        found.has(each) or revived.has(each) or not is_accepted(index, each, revision.later)
      }
    }

    meanings = accepted_for(index, name, revision.later)
    if meanings.all(later => found.has(later)) { continue }
    if accepted_for(index, name, revision.earlier).size == 1 {
      found.extend(meanings)
    } else if accepts(index, name, revision.later) {
      revived.push(name)
    }
  }

  if found.is_empty() { return found }
  spec first = found.key_at(0)
  prove found.has(first) and passes_name_to(index, species, first, revision)
  found.extend(revived)
  with_parts(index, found, revision.later)
}

// The inverse of `successors`, except that a divided name leads back even to a species that's
// dropped. Otherwise a specimen that may have been that species could be cleared as the other.
pub fn predecessors(index: Index, species: NameId, revision: Revision) -> Set<NameId>
    fails Damaged {
  // They're just the species that gave a name to this one, or to one that it's part of.
  claim if succeeds {
    wholes_of(index, species, revision.later) returns its_wholes and every earlier: NameId {
      result.has(earlier) == any whole in its_wholes { took_name(index, whole, earlier, revision) }
    }
  }

  claim if succeeds { are_accepted(index, result, revision.earlier) }

  var found = Set<NameId>()
  names = names_taken(index, species, revision.later)
  for at, name in names {
    invariant every earlier: NameId {
      found.has(earlier) == any done in names[..at] { leads_back(index, done, earlier, revision) }
    }

    found.extend(givers_of(index, name, revision))
  }

  found
}

// Returns the earlier edition's species that one of the later edition's names leads back to.
pub fn givers_of(index: Index, name: NameId, revision: Revision) -> List<NameId> fails Damaged {
  claim if succeeds {
    every species: NameId {
      result.has(species) == leads_back(index, name, species, revision)
    }
  }

  species = accepted_for(index, name, revision.earlier)
  if species.size > 1 and not accepts(index, name, revision.later) { [] } else { species }
}

// Whether the name stood for the species, and either for nothing else or is now accepted.
spec fn leads_back(index: Index, name: NameId, species: NameId, revision: Revision) -> Bool {
  stands_for(index, name, species, revision.earlier)
    and (has_one_meaning(index, name, revision.earlier) or is_accepted(index, name, revision.later))
}

// Whether the later species has a name that leads back to the earlier one.
spec fn took_name(index: Index, later: NameId, earlier: NameId, revision: Revision) -> Bool {
  names_of(index, later, revision.later) returns names
    and any name in names { leads_back(index, name, earlier, revision) }
}

// Returns the names by which a species carries on into a later edition.
pub fn names_given(index: Index, species: NameId, edition: Edition) -> List<NameId> fails Damaged {
  claim if succeeds {
    every name: NameId {
      result.has(name) == belongs_to(index, name, species, edition)
    }
  }

  names_of(index, species, edition).filter(name => accepted_for(index, name, edition).size == 1)
}

// Returns those of them that the later edition leaves out.
pub fn names_left_out(index: Index, species: NameId, revision: Revision) -> List<NameId>
    fails Damaged {
  claim if succeeds {
    every name in result { belongs_to(index, name, species, revision.earlier) }
  }

  // The quick test comes first, as a divided name may have many links.
  names_of(index, species, revision.earlier).filter(name => {
    not index.lists(name, revision.later) and accepted_for(index, name, revision.earlier).size == 1
  })
}

// Returns the names by which a species carries on from an earlier edition.
pub fn names_taken(index: Index, species: NameId, edition: Edition) -> List<NameId> fails Damaged {
  claim if succeeds {
    wholes_of(index, species, edition) returns its_wholes and every name: NameId {
      result.has(name) == any whole in its_wholes { has_name(index, whole, name, edition) }
    }
  }

  var names = List<NameId>()
  wholes = wholes_of(index, species, edition)
  for whole in wholes {
    invariant every name: NameId {
      names.has(name)
        == any done in wholes { not _rest.has(done) and has_name(index, done, name, edition) }
    }

    names.append(names_of(index, whole, edition))
  }

  names
}

spec fn has_name(index: Index, species: NameId, name: NameId, edition: Edition) -> Bool {
  names_of(index, species, edition) returns names and names.has(name)
}

// Returns the species, and those that the edition has moved parts of to it, directly or not.
fn wholes_of(index: Index, species: NameId, edition: Edition) -> Set<NameId> fails Damaged {
  claim if succeeds {
    result.has(species) and every part in result {
      every link in index.links_to(part, edition) {
        if link.kind == :partly { result.has(link.name) }
      }
    }
  }

  closure(
    Set.of([species]),
    part => partly_links(index.links_to(part, edition)).map(link => link.name),
  )
}

// Adds the species that the edition has moved parts of these to.
pub fn with_parts(index: Index, take species: Set<NameId>, edition: Edition) -> Set<NameId>
    fails Damaged {
  claim if succeeds {
    result.has_all(species) and has_every_part(index, result, edition)
  }

  claim if succeeds {
    every at in 0..result.size {
      species.has(result.key_at(at)) or is_part_of_earlier(index, result, at, edition)
    }
  }

  claim if succeeds and are_accepted(index, species, edition) {
    are_accepted(index, result, edition)
  }

  closure(species, whole => partly_links(index.links_from(whole, edition)).map(link => link.target))
}

// Returns the groups that an accepted name belongs to, largest first.
pub fn parents(index: Index, species: NameId, edition: Edition) -> List<NameId> fails Damaged {
  var groups = List<NameId>(), name = species
  while index.links_from(name, edition).first_where(link => link.kind == :parent) is some(link) {
    if groups.size >= index.names.genus.size { fail Damaged {} }  // They go round in a circle.
    name = link.target
    groups.push(name)
  }

  groups.reversed()
}

// Returns an accepted name and its synonyms.
pub fn names_of(index: Index, species: NameId, edition: Edition) -> List<NameId> fails Damaged {
  claim if succeeds {
    index.links_to(species, edition) returns links and every name: NameId {
      result.has(name)
        == (name == species or links.has(Link { name, kind: :synonym, target: species }))
    }
  }

  var names: List<NameId> = [species]
  for link in index.links_to(species, edition) {
    if link.kind == :synonym { names.push(link.name) }
  }

  names
}

// Returns the species' synonyms in the earlier edition that aren't its synonyms in the later.
pub fn synonyms_lost(index: Index, species: NameId, revision: Revision) -> List<NameId>
    fails Damaged {
  links = index.links_to(species, revision.earlier)
  if links.is_empty() { return [] }
  kept = Set.of(index.links_to(species, revision.later))
  links.filter(link => link.kind == :synonym and not kept.has(link)).map(link => link.name)
}

fn partly_links(links: [Link]) -> List<Link> { links.filter(link => link.kind == :partly) }

// Adds every name that can be reached from these by `next`.
fn closure(take names: Set<NameId>, next: fn(NameId) -> List<NameId> fails Damaged) -> Set<NameId>
    fails Damaged {
  claim if succeeds {
    result.has_all(names) and every name in result {
      next(name) returns found and every each in found { result.has(each) }
    }
  }

  claim if succeeds {
    every at in 0..result.size {
      names.has(result.key_at(at)) or any before in 0..at {
        next(result.key_at(before)) returns found and found.has(result.key_at(at))
      }
    }
  }

  var done = 0
  while done < names.size {
    invariant 0 <= done <= names.size and names.has_all(old names)
    invariant every at in 0..done {
      next(names.key_at(at)) returns found and every each in found { names.has(each) }
    }

    // Each name that's added comes from one that was there before it.
    invariant every at in 0..names.size {
      (old names).has(names.key_at(at)) or any before in 0..at {
        next(names.key_at(before)) returns found and found.has(names.key_at(at))
      }
    }

    names.extend(next(names.key_at(done)))
    done += 1
  }

  names
}
