// A range of years.
must not panic

import ./checklist { Year }

// Both ends are included.
pub data Years { first: Year, last: Year }

pub const all_years = Years { first: 1, last: 9999 }

pub fn Years.has(self, year: Year) -> Bool { @first <= year <= @last }

pub fn Years.meets(self, other: Years) -> Bool { @first <= other.last and other.first <= @last }

pub spec fn Years.covers(self, other: Years) -> Bool {
  @first <= other.first and other.last <= @last
}

// Returns the shortest range that covers both.
pub fn Years.joined(self, other: Years) -> Years {
  Years { first: min(@first, other.first), last: max(@last, other.last) }
}
