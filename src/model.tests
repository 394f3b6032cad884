// Compares a trace with a plain model of README.md's rules, which works on whole editions. The
// editions here are arbitrary, and needn't make sense as a history.
import ./checklist { Year }
import ./index { Index }
import ./samples { history_file, id_of, short_form }
import ./span { Edition }
import ./trace { Trace }

// Two of these differ only in their author.
pub const names: List<Text> = ["a", "a/Marsh", "b", "c"]

pub type Number = Int where 0 <= it < 4
pub type Entry = unlisted | accepted(partly: Number?) | synonym(Number, Number?)
pub type Checklist = [Entry; 4]

pub fn is_accepted(list: Checklist, name: Int) -> Bool { list[name] is :accepted(_) }

// Links to a name that isn't accepted are left out, as `pack` would refuse them.
fn leads_to(list: Checklist, name: Int, species: Int) -> Bool {
  is_accepted(list, species)
    and (name == species
      or list[name] is :synonym(one, other) and (one == species or other == species))
}

fn moves_part(list: Checklist, whole: Int, part: Int) -> Bool {
  whole != part and is_accepted(list, part) and list[whole] is :accepted(some(to)) and to == part
}

pub fn those(test: fn(Int) -> Bool) -> List<Int> { List.filled_by(names.size, n => n).filter(test) }

fn rows(list: Checklist) -> Text {
  var text = ""
  for n, name in names {
    if is_accepted(list, n) { text.add("{name};") }
    for m, other in names {
      if n != m and leads_to(list, n, m) { text.add("{name} synonym-of {other};") }
      if moves_part(list, n, m) { text.add("{name} partly {other};") }
    }
  }

  text
}

// The editions are those of 1900, 1901 and so on.
pub fn index_of(lists: [Checklist]) -> List<u8> { history_file(lists.map(rows), years_apart: 1) }

pub fn species_for(list: Checklist, name: Int) -> List<Int> { those(n => leads_to(list, name, n)) }

pub fn species_and_parts(list: Checklist, name: Int) -> List<Int> {
  var found = species_for(list, name)
  for _ in names {
    found = those(n => found.any(whole => whole == n or moves_part(list, whole, n)))
  }

  found
}

fn gives_name(earlier: Checklist, from: Int, later: Checklist, to: Int) -> Bool {
  those(n => species_for(earlier, n) == [from]).any(n => species_and_parts(later, n).has(to))
}

// Whether the species was one of several that had the name, which is now accepted and leads to
// `to`.
fn revives(earlier: Checklist, from: Int, name: Int, later: Checklist, to: Int) -> Bool {
  is_accepted(later, name)
    and leads_to(earlier, name, from)
    and species_for(earlier, name).size > 1
    and species_and_parts(later, name).has(to)
}

pub fn comes_from(earlier: Checklist, from: Int, later: Checklist, to: Int) -> Bool {
  gives_name(earlier, from, later, to) or those(n => revives(earlier, from, n, later, to)).size > 0
}

pub fn carries_on(earlier: Checklist, from: Int, later: Checklist, to: Int) -> Bool {
  comes_from(earlier, from, later, to) and those(n => gives_name(earlier, from, later, n)).size > 0
}

// Returns the one species that a name stands for, or stays with if the edition leaves it out.
fn holder(lists: [Checklist], name: Int, at: Int) -> Int? {
  listed = species_for(lists[at], name)
  if at == 0 or not listed.is_empty() { return only_one(listed) }
  was = try holder(lists, name, at - 1)
  if species_for(lists[at], was) is [namesake] { return namesake }
  its_names = those(n => holder(lists, n, at - 1) == was)
  only_one(those(now => its_names.any(n => species_and_parts(lists[at], n).has(now))))
}

fn only_one(species: [Int]) -> Int? {
  if species is [only] { only } else { none }
}

// Whether a name ties a species in one edition to one in another, earlier or later, when every
// edition between them leaves that name out. Going forward, the first may leave it out too.
pub fn is_tied_by(
  lists: [Checklist],
  name: Int,
  at: Int,
  species: Int,
  next: Int,
  other: Int,
) -> Bool {
  if next < at {
    return is_left_out(lists[next + 1..at], name)
      and (revives(lists[next], other, name, lists[at], species)
        or species_for(lists[next], name) == [other]
          and species_and_parts(lists[at], name).has(species))
  }

  is_left_out(lists[at + 1..next], name)
    and species_and_parts(lists[next], name).has(other)
    and (holder(lists, name, at) == species
      or revives(lists[at], species, name, lists[next], other)
        and has_other_tie(lists, species, at, next))
}

fn is_left_out(lists: [Checklist], name: Int) -> Bool {
  lists.all(list => species_for(list, name).is_empty())
}

// Whether the later edition lists a species that this one has become, or a name that's left with
// one.
fn has_other_tie(lists: [Checklist], species: Int, from: Int, to: Int) -> Bool {
  listed = those(name => not is_left_out([lists[to]], name))
  for at in from..to {
    fitting = expected(lists, species, from, at).0
    for name in listed {
      if fitting.has(names[name]) { return true }
      was = holder(lists, name, at) else continue
      if fitting.has(names[was]) and is_left_out(lists[at + 1..to], name) { return true }
    }
  }

  false
}

// Returns what the species that have fitted, each with its edition, are tied to in this edition.
pub fn tied_to(lists: [Checklist], fitted: [(Int, Int)], next: Int) -> List<Int> {
  those(n => fitted.any(((at, was)) => {
    those(name => is_tied_by(lists, name, at, was, next, n)).size > 0
  }))
}

pub fn starting_edition(lists: [Checklist], label: Int, from: Int) -> Int {
  listings = List.filled_by(lists.size, e => e).filter(e => species_for(lists[e], label).size > 0)
  listings.last_where(e => e <= from and is_accepted(lists[e], label))
    else listings.last_where(e => e <= from)
    else listings[0]
}

// Returns the names that fit, and whether they're marked for a curator.
pub fn expected(lists: [Checklist], label: Int, from: Int, to: Int) -> (List<Text>, Bool) {
  var at = starting_edition(lists, label, from)
  var fitting = if at > from {
    species_and_parts(lists[at], label)
  } else {
    species_for(lists[at], label)
  }

  var trail = fitting + [label], fitted = List<(Int, Int)>()
  var is_marked = species_for(lists[from], label).is_empty() or fitting.size != 1
  while at != to {
    next = if at < to { at + 1 } else { at - 1 }
    fitted.extend(fitting.map(was => (at, was)))
    tied = tied_to(lists, fitted, next)
    fitting = those(
      n => tied.has(n)
        or if next > at {
          trail.any(was => species_and_parts(lists[next], was).has(n))
        } else {
          trail.any(was => leads_to(lists[next], was, n))
        }
    )

    trail.extend(fitting)
    if fitting.size != 1 { is_marked = true }
    at = next
  }

  (fitting.map(n => names[n]), is_marked)
}

test "every trace agrees with the model" (lists: [Checklist; 5]) {
  file = index_of(lists)
  packed = index.open(file)
  for number, name in names {
    label = id_of(packed, name)
    expect (label is none) == lists.all(list => species_for(list, number).is_empty())
    for from in 0..lists.size {
      for to in 0..lists.size {
        traced = trace.follow(packed, label else continue, Year(1900 + from), Edition(to))
        found = traced.names.map(id => short_form(packed, id)).sorted()
        expect (found, not traced.doubts.is_empty()) == expected(lists, number, from, to)
      }
    }
  }
}

// This doesn't use the rules for a trace. An edition that says nothing of a name changes nothing.
test "two species that a name joins are found from each other, whoever leaves it out between" (
  lists: [Checklist; 4],
) {
  file = index_of(lists)
  packed = index.open(file)
  for name in 0..names.size {
    listings = List.filled_by(lists.size, e => e).filter(e => species_for(lists[e], name).size > 0)
    for i in 1..listings.size {
      (earlier, later) = (listings[i - 1], listings[i])
      [was] = species_for(lists[earlier], name) else continue
      for now in species_and_parts(lists[later], name) {
        expect is_found(packed, was, earlier, now, later)
        expect is_found(packed, now, later, was, earlier)
      }
    }
  }
}

// This doesn't use the rules for a trace either, or ask how many species had the synonym.
test "a synonym that's next listed as accepted is found from each species that had it, and back" (
  lists: [Checklist; 4],
) {
  file = index_of(lists)
  packed = index.open(file)
  for name in 0..names.size {
    for later in 1..lists.size {
      if not is_accepted(lists[later], name) { continue }
      earlier =
        lists[..later].find_last_where(list => species_for(list, name).size > 0) else continue
      for was in species_for(lists[earlier], name) {
        is_dropped = trace_of(packed, was, earlier, later)?.names.is_empty() == true
        for now in species_and_parts(lists[later], name) {
          expect is_dropped or is_found(packed, was, earlier, now, later)
          expect is_found(packed, now, later, was, earlier)
        }
      }
    }
  }
}

fn is_found(packed: Index, label: Int, from: Int, answer: Int, to: Int) -> Bool {
  traced = trace_of(packed, label, from, to) else panic("an accepted name is listed")
  traced.names.any(found => short_form(packed, found) == names[answer])
}

// This doesn't use the rules for a trace either.
test "no forward trace loses a name or its mark because an edition doesn't repeat a synonym" (
  drawn: [Checklist; 5],
  synonym: Number,
) {
  species = (synonym + 1) % names.size
  for second in 1..drawn.size - 1 {
    var lists = drawn
    for edit list in lists[second - 1..=second] {
      list[synonym] = :synonym(species, none)
      if not is_accepted(list, species) { list[species] = :accepted(none) }
    }

    full_file = index_of(lists)
    lists[second][synonym] = :unlisted
    thinned_file = index_of(lists)
    (full, thinned) = (index.open(full_file), index.open(thinned_file))
    for label in those(n => n != synonym) {
      for from in 0..lists.size {
        for to in from..lists.size {
          before = trace_of(full, label, from, to) else continue
          if before.steps[0].edition > to { continue }  // It starts after the label, and goes back.
          after = trace_of(thinned, label, from, to) else panic("only the synonym was left out")
          expect after.names.has_all(before.names)
          expect before.doubts.is_empty() or not after.doubts.is_empty()
        }
      }
    }
  }
}

// This doesn't use the rules for a trace either. A divided synonym only ever adds doubt.
test "a label that's marked without the rows of a divided name is still marked with them" (
  drawn: [Checklist; 4],
  synonym: Number,
) {
  (one, other) = ((synonym + 1) % names.size, (synonym + 2) % names.size)
  var lists = drawn
  for species in [one, other] {
    if not is_accepted(lists[0], species) { lists[0][species] = :accepted(none) }
  }

  lists[0][synonym] = :synonym(one, other)
  full_file = index_of(lists)
  lists[0][synonym] = :unlisted
  thinned_file = index_of(lists)
  (full, thinned) = (index.open(full_file), index.open(thinned_file))
  for label in those(n => n != synonym) {
    for from in 0..lists.size {
      for to in 0..lists.size {
        without = trace_of(thinned, label, from, to) else continue
        traced = trace_of(full, label, from, to) else panic("only the synonym was added")
        expect without.doubts.is_empty() or not traced.doubts.is_empty()
      }
    }
  }
}

test "an outdated name gets the names and marks of a label from the last edition that accepted it" (
  lists: [Checklist; 5],
) {
  file = index_of(lists)
  packed = index.open(file)
  for label in 0..names.size {
    for from in 0..lists.size {
      last = lists[..=from].find_last_where(list => is_accepted(list, label)) else continue
      for to in 0..lists.size {
        outdated = trace_of(packed, label, from, to) else panic("an accepted name is listed")
        current = trace_of(packed, label, last, to) else panic("an accepted name is listed")
        expect outdated.names == current.names
        expect outdated.doubts.filter(doubt => doubt != :label_unlisted) == current.doubts
        expect outdated.doubts.has(:label_unlisted) == species_for(lists[from], label).is_empty()
      }
    }
  }
}

// Returns none if no edition lists the label's name.
fn trace_of(packed: Index, label: Int, from: Int, to: Int) -> Trace? {
  trace.follow(packed, try id_of(packed, names[label]), Year(1900 + from), Edition(to))
}
