// What has to be true of a trace through any editions. These tests don't use the model's rules, so
// they can find a mistake that the model shares with the code.
import ./checklist { Year }
import ./generated {
  Checklist, Number, index_of, is_accepted, names, species_and_parts, species_for, those,
}
import ./index { Index }
import ./samples { id_of, short_form }
import ./span { Edition }
import ./trace { Trace }
import ./walk

// An edition that says nothing of a name changes nothing.
test "two species that a name joins are found from each other, whoever leaves it out between" (
  lists: [Checklist; 4],
) {
  file = index_of(lists)
  packed = index.open(file)
  for name in 0..names.size {
    listings = List.filled_by(lists.size, e => e).filter(e => species_for(lists[e], name).size > 0)
    for i in 1..listings.size {
      (earlier, later) = (listings[i - 1], listings[i])
      [was] = species_for(lists[earlier], name) else continue
      for now in species_and_parts(lists[later], name) {
        expect is_found(packed, was, earlier, now, later)
        expect is_found(packed, now, later, was, earlier)
      }
    }
  }
}

// This doesn't ask how many species had the synonym.
test "a synonym that's next listed as accepted is found from each species that had it, and back" (
  lists: [Checklist; 4],
) {
  file = index_of(lists)
  packed = index.open(file)
  for name in 0..names.size {
    for later in 1..lists.size {
      if not is_accepted(lists[later], name) { continue }
      earlier =
        lists[..later].find_last_where(list => species_for(list, name).size > 0) else continue
      for was in species_for(lists[earlier], name) {
        is_dropped = trace_of(packed, was, earlier, later)?.names.is_empty() == true
        for now in species_and_parts(lists[later], name) {
          expect is_dropped or is_found(packed, was, earlier, now, later)
          expect is_found(packed, now, later, was, earlier)
        }
      }
    }
  }
}

fn is_found(packed: Index, label: Int, from: Int, answer: Int, to: Int) -> Bool {
  traced = trace_of(packed, label, from, to) else panic("an accepted name is listed")
  traced.names.any(found => short_form(packed, found) == names[answer])
}

test "no forward trace loses a name or its mark because an edition doesn't repeat a synonym" (
  drawn: [Checklist; 5],
  synonym: Number,
) {
  species = (synonym + 1) % names.size
  for second in 1..drawn.size - 1 {
    var lists = drawn
    for edit list in lists[second - 1..=second] {
      list[synonym] = :synonym(species, none)
      if not is_accepted(list, species) { list[species] = :accepted(none) }
    }

    full_file = index_of(lists)
    lists[second][synonym] = :unlisted
    thinned_file = index_of(lists)
    (full, thinned) = (index.open(full_file), index.open(thinned_file))
    for label in those(n => n != synonym) {
      for from in 0..lists.size {
        for to in from..lists.size {
          before = trace_of(full, label, from, to) else continue
          if before.steps[0].edition > to { continue }  // It starts after the label, and goes back.
          after = trace_of(thinned, label, from, to) else panic("only the synonym was left out")
          expect after.names.has_all(before.names)
          expect before.doubts.is_empty() or not after.doubts.is_empty()
        }
      }
    }
  }
}

// A divided synonym only ever adds doubt.
test "a label that's marked without the rows of a divided name is still marked with them" (
  drawn: [Checklist; 4],
  synonym: Number,
) {
  (one, other) = ((synonym + 1) % names.size, (synonym + 2) % names.size)
  var lists = drawn
  for species in [one, other] {
    if not is_accepted(lists[0], species) { lists[0][species] = :accepted(none) }
  }

  lists[0][synonym] = :synonym(one, other)
  full_file = index_of(lists)
  lists[0][synonym] = :unlisted
  thinned_file = index_of(lists)
  (full, thinned) = (index.open(full_file), index.open(thinned_file))
  for label in those(n => n != synonym) {
    for from in 0..lists.size {
      for to in 0..lists.size {
        without = trace_of(thinned, label, from, to) else continue
        traced = trace_of(full, label, from, to) else panic("only the synonym was added")
        expect without.doubts.is_empty() or not traced.doubts.is_empty()
      }
    }
  }
}

test "an outdated name gets the names and marks of a label from the last edition that accepted it" (
  lists: [Checklist; 5],
) {
  file = index_of(lists)
  packed = index.open(file)
  for label in 0..names.size {
    for from in 0..lists.size {
      last = lists[..=from].find_last_where(list => is_accepted(list, label)) else continue
      for to in 0..lists.size {
        outdated = trace_of(packed, label, from, to) else panic("an accepted name is listed")
        current = trace_of(packed, label, last, to) else panic("an accepted name is listed")
        expect outdated.names == current.names
        expect outdated.doubts.filter(doubt => doubt != :label_unlisted) == current.doubts
        expect outdated.doubts.has(:label_unlisted) == species_for(lists[from], label).is_empty()
      }
    }
  }
}

// Returns none if no edition lists the label's name.
fn trace_of(packed: Index, label: Int, from: Int, to: Int) -> Trace? {
  walk.follow(packed, try id_of(packed, names[label]), Year(1900 + from), Edition(to))
}
