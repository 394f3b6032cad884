// Compares a trace with a plain model of its rules, which works on whole editions.
import ./checklist { Year }
import ./generated {
  Checklist, index_of, is_accepted, leads_to, names, species_and_parts, species_for, those,
}
import ./index
import ./samples { id_of, short_form }
import ./span { Edition }
import ./walk

fn gives_name(earlier: Checklist, from: Int, later: Checklist, to: Int) -> Bool {
  those(n => species_for(earlier, n) == [from]).any(n => species_and_parts(later, n).has(to))
}

// Whether the species was one of several that had the name, which is now accepted and leads to
// `to`.
fn revives(earlier: Checklist, from: Int, name: Int, later: Checklist, to: Int) -> Bool {
  is_accepted(later, name)
    and leads_to(earlier, name, from)
    and species_for(earlier, name).size > 1
    and species_and_parts(later, name).has(to)
}

pub fn comes_from(earlier: Checklist, from: Int, later: Checklist, to: Int) -> Bool {
  gives_name(earlier, from, later, to) or those(n => revives(earlier, from, n, later, to)).size > 0
}

pub fn carries_on(earlier: Checklist, from: Int, later: Checklist, to: Int) -> Bool {
  comes_from(earlier, from, later, to) and those(n => gives_name(earlier, from, later, n)).size > 0
}

// Returns the one species that a name stands for, or stays with if the edition leaves it out.
fn holder(lists: [Checklist], name: Int, at: Int) -> Int? {
  listed = species_for(lists[at], name)
  if at == 0 or not listed.is_empty() { return only_one(listed) }
  was = try holder(lists, name, at - 1)
  if species_for(lists[at], was) is [namesake] { return namesake }
  its_names = those(n => holder(lists, n, at - 1) == was)
  only_one(those(now => its_names.any(n => species_and_parts(lists[at], n).has(now))))
}

fn only_one(species: [Int]) -> Int? {
  if species is [only] { only } else { none }
}

// Whether a name ties a species in one edition to one in another, earlier or later, when every
// edition between them leaves that name out. Going forward, the first may leave it out too.
pub fn is_tied_by(
  lists: [Checklist],
  name: Int,
  at: Int,
  species: Int,
  next: Int,
  other: Int,
) -> Bool {
  if next < at {
    return is_left_out(lists[next + 1..at], name)
      and (revives(lists[next], other, name, lists[at], species)
        or species_for(lists[next], name) == [other]
          and species_and_parts(lists[at], name).has(species))
  }

  is_left_out(lists[at + 1..next], name)
    and species_and_parts(lists[next], name).has(other)
    and (holder(lists, name, at) == species
      or revives(lists[at], species, name, lists[next], other)
        and has_other_tie(lists, species, at, next))
}

fn is_left_out(lists: [Checklist], name: Int) -> Bool {
  lists.all(list => species_for(list, name).is_empty())
}

// Whether the later edition lists a species that this one has become, or a name that's left with
// one.
fn has_other_tie(lists: [Checklist], species: Int, from: Int, to: Int) -> Bool {
  listed = those(name => not is_left_out([lists[to]], name))
  for at in from..to {
    fitting = expected(lists, species, from, at).0
    for name in listed {
      if fitting.has(names[name]) { return true }
      was = holder(lists, name, at) else continue
      if fitting.has(names[was]) and is_left_out(lists[at + 1..to], name) { return true }
    }
  }

  false
}

// Returns what the species that have fitted, each with its edition, are tied to in this edition.
pub fn tied_to(lists: [Checklist], fitted: [(Int, Int)], next: Int) -> List<Int> {
  those(n => fitted.any(((at, was)) => {
    those(name => is_tied_by(lists, name, at, was, next, n)).size > 0
  }))
}

pub fn starting_edition(lists: [Checklist], label: Int, from: Int) -> Int {
  listings = List.filled_by(lists.size, e => e).filter(e => species_for(lists[e], label).size > 0)
  listings.last_where(e => e <= from and is_accepted(lists[e], label))
    else listings.last_where(e => e <= from)
    else listings[0]
}

// Returns the names that fit, and whether they're marked for a curator.
pub fn expected(lists: [Checklist], label: Int, from: Int, to: Int) -> (List<Text>, Bool) {
  var at = starting_edition(lists, label, from)
  var fitting = if at > from {
    species_and_parts(lists[at], label)
  } else {
    species_for(lists[at], label)
  }

  var trail = fitting + [label], fitted = List<(Int, Int)>()
  var is_marked = species_for(lists[from], label).is_empty() or fitting.size != 1
  while at != to {
    next = if at < to { at + 1 } else { at - 1 }
    fitted.extend(fitting.map(was => (at, was)))
    tied = tied_to(lists, fitted, next)
    fitting = those(
      n => tied.has(n)
        or if next > at {
          trail.any(was => species_and_parts(lists[next], was).has(n))
        } else {
          trail.any(was => leads_to(lists[next], was, n))
        }
    )

    trail.extend(fitting)
    if fitting.size != 1 { is_marked = true }
    at = next
  }

  (fitting.map(n => names[n]), is_marked)
}

test "every trace agrees with the model" (lists: [Checklist; 5]) {
  file = index_of(lists)
  packed = index.open(file)
  for number, name in names {
    label = id_of(packed, name)
    expect (label is none) == lists.all(list => species_for(list, number).is_empty())
    for from in 0..lists.size {
      for to in 0..lists.size {
        traced = walk.follow(packed, label else continue, Year(1900 + from), Edition(to))
        found = traced.names.map(id => short_form(packed, id)).sorted()
        expect (found, not traced.doubts.is_empty()) == expected(lists, number, from, to)
      }
    }
  }
}
