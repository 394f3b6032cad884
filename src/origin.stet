// Chooses the edition that a label's trace starts in.
must not panic

import ./checklist { Year }
import ./column { Damaged }
import ./index { Index }
import ./lineage
import ./links { NameId }
import ./span { Edition }

// Where a trace begins. `is_after_label` is whether the edition came out after the label's year.
pub data Origin { label: NameId, edition: Edition, is_after_label: Bool }

// Returns the latest edition that had come out by the year.
pub fn edition_in_force(years: [Year], year: Year) -> Int? {
  claim (result is none) == every each in years { each > year }
  claim if result is some(edition) {
    0 <= edition < years.size
      and years[edition] <= year
      and every later in edition + 1..years.size { years[later] > year }
  }

  years.find_last_where(each => each <= year)
}

// Whether the edition accepts the name, and had come out by the year.
spec fn had_accepted(index: Index, name: NameId, year: Year, edition: Edition) -> Bool {
  index.years() returns years
    and edition_in_force(years, year) is some(own)
    and edition <= own
    and lineage.is_accepted(index, name, edition)
}

// Whether it's the latest such edition, provided that there is one.
pub spec fn is_last_to_accept(index: Index, name: NameId, year: Year, edition: Edition) -> Bool {
  every other: Edition {
    if had_accepted(index, name, year, other) {
      other <= edition and had_accepted(index, name, year, edition)
    }
  }
}

// Whether the latest edition that had come out by the year has a row for the name.
pub fn was_listed(index: Index, name: NameId, year: Year) -> Bool fails Damaged {
  own = edition_in_force(index.years(), year) else return false
  index.lists(name, Edition.of(own) else fail Damaged {})
}

// Of the editions that had come out by the year, returns the latest that accepts the name, or else
// the latest that lists it. If none does, it returns the first later one that lists it.
pub fn starting_edition(index: Index, name: NameId, year: Year) -> Edition fails Damaged {
  claim if succeeds { result < index.years().size }
  claim if succeeds { is_last_to_accept(index, name, year, result) }

  // If no edition had accepted the name, it's the label's own whenever that has the name.
  claim if succeeds
      and not had_accepted(index, name, year, result)
      and edition_in_force(index.years(), year) is some(own)
      and Edition.of(own) is some(edition) {
    result == edition or index.has_no_row(name, edition)
  }

  if last_to_accept(index, name, year) is some(accepting) { return accepting }

  years = index.years()
  near = edition_in_force(years, year) else 0
  var nearest: Edition? = none
  for number in 0..years.size {
    invariant if number > near and Edition.of(near) is some(own) {
      index.has_no_row(name, own) or nearest == own
    }

    if number > near and nearest is not none { break }
    edition = Edition.of(number) else fail Damaged {}
    if index.lists(name, edition) { nearest = edition }
  }

  nearest else fail Damaged {}  // A name only gets into the index by being listed.
}

fn last_to_accept(index: Index, name: NameId, year: Year) -> Edition? fails Damaged {
  claim if succeeds and result is some(found) { had_accepted(index, name, year, found) }
  claim if succeeds {
    every edition: Edition {
      if had_accepted(index, name, year, edition) { result is some(found) and edition <= found }
    }
  }

  own = try edition_in_force(index.years(), year)
  for number in reverse 0..own + 1 {
    edition = Edition.of(number) else fail Damaged {}
    if lineage.accepts(index, name, edition) { return edition }
  }

  none
}
