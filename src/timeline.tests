import ./generated { Checklist, Entry, Number, index_of }
import ./samples { between_bars, dated_file, history_file, id_of }
import ./walk

// Each year has just one period, which has the names and marks that a trace gives, whether or not
// other years are asked about.
fn check_against_traces(file: [u8], years: [Year]) {
  index = index.open(file)
  for number in 0..index.names.genus.size {
    name = NameId(number)
    for wanted in 0..=index.newest {
      all = periods_of(index, name, [all_years], wanted)
      for year in years {
        traced = walk.follow(index, name, year, wanted)
        for periods in [all, periods_of(index, name, [Years { first: year, last: year }], wanted)] {
          found = periods.filter(period => period.years.has(year))
          expect found.map(period => (period.names, period.doubts))
            == [(traced.names, traced.doubts)]
        }
      }
    }
  }
}

const sample_years: List<Year> = [1, 1899, 1900, 1901, 1902, 1903, 1904, 1905, 1906, 9999]

test "every year's period agrees with its trace, in arbitrary editions" (lists: [Checklist; 5]) {
  check_against_traces(index_of(lists), sample_years)
}

// Traces are seldom reused unless most names stay as they are.
test "every year's period agrees with its trace, when each edition changes one name" (
  first: Checklist,
  changes: [(Number, Entry); 6],
) {
  var lists: List<Checklist> = [first], list = first
  for (name, entry) in changes {
    list[name] = entry
    lists.push(list)
  }

  check_against_traces(index_of(lists), sample_years)
}

test "every year's period agrees with its trace, for a name that's divided from the start" (
  changes: [(Number, Entry)?; 6],
) {
  var list: Checklist = [:synonym(1, 2), :accepted(none), :accepted(none), :unlisted]
  var lists: List<Checklist> = [list]
  for change in changes {
    if change is some((name, entry)) { list[name] = entry }
    lists.push(list)
  }

  check_against_traces(index_of(lists), sample_years)
}

test "a trace isn't reused past a tie, a part or a move that another start wouldn't share" {
  editions = each(
    "a; x | a | a | a; x synonym-of a",
    "a; x synonym-of a | a | a | a; x",
    "a; b; a partly b | a; b | a; b; a partly b | a; b",
    "a; b; x synonym-of a | a; b | a; b; x synonym-of b | a; b; x synonym-of a; x synonym-of b",
    "a; b; x synonym-of a; x synonym-of b | a; b; x synonym-of a; x synonym-of b | | x",
  )
  years = each([1, 2, 1900, 9999], [2, 1900, 1910, 9998])
  file = dated_file(between_bars(editions), years)
  check_against_traces(file, [1, 2, 3, 1899, 1900, 1909, 1910, 9997, 9998, 9999])
}

test "a name that never changes has one period, and another from before it was listed" {
  file = history_file(["a", "a", "a"])
  index = index.open(file)
  periods = periods_of(index, id_of(index, "a") else panic("it's listed"), [all_years], 2)
  expect periods.map(period => (period.years.first, period.years.last)) == [(1, 1899), (1900, 9999)]
}

test "years that no label asks about aren't traced, if something has plainly happened since" {
  divided = "b; c; a synonym-of b; a synonym-of c"
  editions = each(
    "a | b; a synonym-of b | a",
    "{divided} | {divided} | {divided}; d; a synonym-of d",
    "{divided} | {divided} | {divided}; b partly c",
  )
  file = history_file(between_bars(editions))
  index = index.open(file)
  name = id_of(index, "a") else panic("it's listed")
  periods = periods_of(index, name, [Years { first: 1925, last: 1925 }], each(0, 2))
  expect periods.map(period => period.years) == [Years { first: 1920, last: 9999 }]
}
