import ./generated { Checklist, index_of, species_for }
import ./samples { between_bars, edition, history_file, id_of, index_file }
import ./walk

fn resolved(index: Index, rows: [u8], wanted: Edition) -> Report {
  text = concat(["name\tauthor\tyear\n", rows])
  resolve(index, sheet.parse(text), wanted)
}

// Returns what's printed after the first row.
fn body_of(report: Report) -> List<u8> { report.text.cut('\n').1 else panic("there's a header") }

// Returns the four cells that go in front of one row.
fn cells_of(index: Index, row: Str, wanted: Edition) -> List<Text> {
  body_of(resolved(index, row, wanted)).utf8_lossy().split('\t').map(cell => copy cell)[..4]
}

// How a label's name and author are written, and its readings among the generated names.
table Spelling | cells: Str      | readings: Str {
  homonym      | "a\t"           | "a a/Marsh"
  exact        | "a\tHolt"       | "a"
  loose        | "A\t(marsh)"    | "a/Marsh"
  b            | "b\t"           | "b"
  c            | " C\tHolt 1850" | "c"
}

// The generated editions are those of 1900 to 1903.
type NearYear = Int where 1898 <= it <= 1905

data Drawn { spelling: Spelling, years: (NearYear, NearYear)? }

fn Drawn.row(self) -> Text {
  (one, other) = @years else return @spelling.cells
  "{@spelling.cells}\t{min(one, other)}-{max(one, other)}"
}

fn Drawn.allows(self, lists: [Checklist], name: Int, year: Int) -> Bool {
  if @years is some((one, other)) { return min(one, other) <= year <= max(one, other) }
  lists.get(year - 1900) is some(list) and not species_for(list, name).is_empty()
}

fn plain_name(index: Index, id: NameId) -> Text {
  "{index.name(id).genus.utf8_lossy()} {index.name(id).author.utf8_lossy()}"
}

fn plain_list(items: [Text]) -> Text { Set.of(items).keys().sorted().join("; ") }

// A plain model of a label's four cells, which makes a trace for every year. It returns none if no
// edition lists any of the readings.
fn expected_cells(index: Index, lists: [Checklist], label: Drawn, wanted: Edition) -> Text? {
  var names = List<Text>(), read_as = List<Text>(), notes = List<Text>(), unlisted = Set<NameId>()
  for number, name in generated.names {
    if not label.spelling.readings.words().has(name) { continue }
    id = id_of(index, name) else continue
    read_as.push(plain_name(index, id))
    var answers = Set<Text>()
    for year in 1898..=1905 {
      if not label.allows(lists, number, year) { continue }
      traced = walk.follow(index, id, year, wanted)
      answer = traced.names.map(each => plain_name(index, each))
      answers.add(plain_list(answer))
      names.append(answer)
      if traced.doubts.has(:label_unlisted) { unlisted.add(id) }
      notes.append(traced.doubts.map(doubt => match doubt {
        :label_unlisted => "unlisted"
        :split(at) => "split {1900 + at}"
        :merger(at) => "merger {1900 + at}"
        :no_name(at) => "no name {1900 + at}"
      }))
    }

    if answers.size > 1 { notes.push("year matters") }
  }

  if read_as.is_empty() { return none }
  (answer, reading) = (plain_list(names), plain_list(read_as))
  if read_as.size > 1 and Set.of(names).size == 1 and unlisted.size < read_as.size {
    if notes.all(note => note == "unlisted") { return "changed\t{answer}\t{reading}\t" }
  }

  if read_as.size > 1 { notes.push("ambiguous") }
  status = if notes.size > 0 { "curator" } else if answer == reading { "same" } else { "changed" }
  "{status}\t{answer}\t{reading}\t{plain_list(notes)}"
}

test "each label gets what a trace of every year allowed gives, whatever else is in the drawer" (
  lists: [Checklist; 4],
  labels: [Drawn; 12],
) {
  file = index_of(lists)
  index = index.open(file)
  for wanted in 0..=index.newest {
    var rows = "", expected = List<Text>()
    for label in labels {
      cells = expected_cells(index, lists, label, wanted) else continue
      rows.add("{label.row()}\n")
      expected.push("{cells}\t{label.row()}\n")
    }

    printed = resolved(index, rows, wanted)
    expect body_of(printed).utf8_lossy() == expected.join("")
    expect printed.needs_curator == expected.any(row => row.starts_with("curator"))
  }
}

// This doesn't use the rules for a label, or a trace.
test "a label that's cleared has one accepted name, as has each of its readings when spelled out" (
  lists: [Checklist; 3],
  labels: [Drawn; 12],
) {
  file = index_of(lists)
  index = index.open(file)
  for wanted in 0..=index.newest {
    accepted = generated.those(n => generated.is_accepted(lists[wanted], n)).map(n => {
      plain_name(index, id_of(index, generated.names[n]) else panic("it's listed"))
    })

    for label in labels {
      cells = cells_of(index, label.row(), wanted)
      if cells[0] is not "same" | "changed" { continue }
      expect accepted.has(cells[1]) and cells[3] == ""
      years = label.row().split('\t').get(2) else ""
      for reading in cells[2].split_text("; ") {
        alone = cells_of(index, "{reading.replace(" ", "\t")}\t{years}", wanted)
        expect alone[1] == cells[1] and alone[3] is "" | "unlisted"
      }
    }
  }
}

// This doesn't use the rules for a label.
test "a row of any bytes comes out once, in order and unchanged, and as it would alone" (
  drawn: List<(Drawn, List<u8>)>,
) {
  file = index_file([edition(1900, "a; a/Marsh; b"), edition(1902, "a; b synonym-of a")])
  index = index.open(file)
  rows = drawn.map(((label, junk)) => concat([label.row(), junk.replace("\n", "\t")]))
  printed = body_of(resolved(index, rows.flat_map(row => concat([row, "\r\n"])), 1))
  expect printed == rows.flat_map(row => body_of(resolved(index, concat([row, "\r\n"]), 1)))
  expect printed.split_inclusive('\n').map(line => copy line.split_n('\t', 5)[4])
    == rows.map(row => row + ['\n'])
}

test "lists are in byte order, and don't repeat two names that read alike" {
  file = index_file([
    edition(5, "a"),
    edition(999, "a; a_b/c; a partly a_b/c"),
    edition(1000, "a; a_b/c; Z; a partly Z") + "a\tb c\na\tHolt\tpartly\ta\tb c\n",
  ])
  expect body_of(resolved(index.open(file), "a\tHolt\t5", 2)).utf8_lossy()
    == "curator\tZ Holt; a Holt; a b c\ta Holt\tsplit 1000; split 999\ta\tHolt\t5\n"
}

// Returns the four cells of the label `a`, which both Holt and Marsh have used. The editions have
// bars between them, and are those of 1900, 1901 and so on.
fn homonym_cells(editions: Str, years: Str, wanted: Edition) -> Text {
  file = history_file(between_bars(editions), years_apart: 1)
  cells_of(index.open(file), "a\t\t{years}", wanted).join("|")
}

test "a split that was undone needs a curator, though the readings come to one name" {
  editions = "a; a/Marsh synonym-of a | a; b; a partly b | a; b synonym-of a; a/Marsh synonym-of a"
  expect homonym_cells(editions, "1900", 2)
    == "curator|a Holt|a Holt; a Marsh|ambiguous; split 1901"
  expect homonym_cells(editions, "1902", 0)
    == "curator|a Holt|a Holt; a Marsh|ambiguous; merger 1901"
  expect homonym_cells(editions, "1902", 2) == "changed|a Holt|a Holt; a Marsh|"
}

test "a reading that was dropped isn't given another reading's name" {
  expect homonym_cells("a; a/Marsh | a", "1900", 1)
    == "curator|a Holt|a Holt; a Marsh|ambiguous; no name 1901"
  expect homonym_cells("a; a/Marsh | a", "1901", 1)
    == "curator|a Holt|a Holt; a Marsh|ambiguous; no name 1901; unlisted"
  expect homonym_cells("a; a/Marsh | b", "1900", 1)
    == "curator||a Holt; a Marsh|ambiguous; no name 1901"
  expect homonym_cells("a; a/Marsh | a | a; a/Marsh synonym-of a", "1900", 2)
    == "curator|a Holt|a Holt; a Marsh|ambiguous; no name 1901"
}

test "one reading has to be listed in every year allowed" {
  editions = "a | a/Marsh; a synonym-of a/Marsh | a/Marsh"
  expect homonym_cells(editions, each("", "1900-1901", "1901-1902"), 2)
    == "changed|a Marsh|a Holt; a Marsh|"
  expect homonym_cells(editions, each("1899", "1899-1901", "1900-1902"), 2)
    == "curator|a Marsh|a Holt; a Marsh|ambiguous; unlisted"
}
