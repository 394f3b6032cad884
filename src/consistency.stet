// What has to be true of one edition's rows as a whole. A trace relies on all of it: every link
// leads to an accepted name, and every accepted name has one line of parents, which ends.
import ./catalog { Catalog }
import ./checklist { Problem }
import ./links { Link, LinkId, NameId }
import ./span { Edition }

// `row` counts from 0.
pub data Inconsistency { row: Int, problem: Problem }

// An accepted name is `rooted` once its parents are known to end, and `climbing` while they're
// being followed.
type Standing = unlisted | placed | climbing | rooted

// Whether, in every edition, each link leads to a name that the same edition accepts.
pub spec fn links_lead_to_accepted(catalog: Catalog) -> Bool {
  every id: LinkId {
    every edition: Edition {
      if catalog.holds(id, edition) { edition_accepts(catalog, edition, catalog.link(id).target) }
    }
  }
}

spec fn edition_accepts(catalog: Catalog, edition: Edition, name: NameId) -> Bool {
  any id: LinkId {
    catalog.holds(id, edition) and catalog.link(id).accepts(name)
  }
}

spec fn rows_accept(catalog: Catalog, rows: [LinkId], name: NameId) -> Bool {
  any id in rows {
    Int(id) < catalog.links.size and catalog.link(id).accepts(name)
  }
}

pub proof fn checked_edition_is_added(
  before: Catalog,
  after: Catalog,
  rows: [LinkId],
  edition: Edition,
) {
  require links_lead_to_accepted(before)
  require after.only_adds(before, rows, edition), after.keeps_numbers(before)
  require every id in rows {
    Int(id) < after.links.size and rows_accept(after, rows, after.link(id).target)
  }

  claim links_lead_to_accepted(after)

  prove every id in rows { after.holds(id, edition) }
}

pub fn check(catalog: Catalog, rows: [LinkId]) fails Inconsistency {
  proved require every id in rows { Int(id) < catalog.links.size }
  claim if succeeds {
    every id in rows { rows_accept(catalog, rows, catalog.link(id).target) }
  }

  var standings = List.filled(catalog.names.size, Standing.unlisted)
  var parents = List.filled(catalog.names.size, NameId(0))
  for row, id in rows {
    invariant every name, standing in standings {
      standing == :unlisted or rows_accept(catalog, rows, NameId(u32(name)))
    }

    link = catalog.link(id)
    if link.kind is not :top | :parent { continue }
    if standings[Int(link.name)] != :unlisted { fail Inconsistency { row, problem: :two_parents } }
    standings[Int(link.name)] = if link.kind == :top { :rooted } else { :placed }
    parents[Int(link.name)] = link.target
  }

  for row, id in rows {
    if link_problem(catalog.link(id), standings) is some(problem) {
      fail Inconsistency { row, problem }
    }
  }

  for row, id in rows {
    if not reaches_top(catalog.link(id).name, parents, edit standings) {
      fail Inconsistency { row, problem: :circular }
    }
  }
}

fn link_problem(link: Link, standings: [Standing]) -> Problem? {
  is_accepted = standings[Int(link.name)] != :unlisted
  if link.kind != :top and link.name == link.target { return :own_target }
  if link.kind == :synonym and is_accepted { return :accepted_synonym }
  if link.kind == :partly and not is_accepted { return :partly_unaccepted }
  if standings[Int(link.target)] == :unlisted { return :unaccepted_target }
  none
}

// Marks the names on the way as rooted, so that no name is climbed through twice.
fn reaches_top(start: NameId, parents: [NameId], edit standings: [Standing]) -> Bool {
  var name = Int(start)
  while standings[name] == :placed {
    standings[name] = :climbing
    name = Int(parents[name])
  }

  if standings[name] == :climbing { return false }

  name = Int(start)
  while standings[name] == :climbing {
    standings[name] = :rooted
    name = Int(parents[name])
  }

  true
}
