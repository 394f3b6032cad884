test "a row's name is taken apart into genus, species and author" {
  row = parse_row("Vulpina rufa minor\tde Vries, 1850\tin\tVulpina\tHolt")
  expect row.name == Name { genus: "Vulpina", species: "rufa minor", author: "de Vries, 1850" }
  expect row.kind == :parent
  expect row.target == Name { genus: "Vulpina", species: "", author: "Holt" }
  expect parse_row("Fenridae\tMüller").kind == :top
}

test "each kind of bad row is named" {
  expect parse_row("Aa Holt") fails :wrong_columns
  expect parse_row("Aa\tHolt\tin") fails :wrong_columns
  expect parse_row("Aa\tHolt\tin\tBb") fails :wrong_columns
  expect parse_row("Aa\tHolt\tin\tBb\tHolt\t") fails :wrong_columns
  expect parse_row("Aa\t") fails :empty_column
  expect parse_row("Aa\tHolt\tin\t\tHolt") fails :empty_column
  expect parse_row("{each(" Aa", "Aa ", "Aa  bb")}\tHolt") fails :stray_space
  expect parse_row("Aa\tHolt\t{each("", "under")}\tBb\tHolt") fails :unknown_link
  expect parse_row("Aa\tHo\rlt") fails :not_text
  expect parse_row(['A', '\t', 0xFF]) fails :not_text
}

table Column | text: Str {
  group      | "Aa"
  species    | "Aa bb"
  subspecies | "Aa bb cc"
  accented   | "Ærø é"
  padded     | "Aa "
  empty      | ""
}

test "a row that's accepted is written back as it was" (
  name: (Column, Column),
  kind: Kind,
  target: (Column, Column),
) {
  var line = "{name.0.text}\t{name.1.text}"
  if kind != :top { line.add("\t{kind.word}\t{target.0.text}\t{target.1.text}") }
  row = parse_row(line) catch problem {
    expect problem is :stray_space | :empty_column
    return
  }

  var written = List<u8>()
  row.write(edit written)
  expect written == line.bytes
}

test "comments, blank lines and line endings are passed over" {
  text = "# note\n\n \t\r\nab\r\n#\ncd"
  expect next_line(text, 0) == Line { start: 12, end: 14 }
  expect next_line(text, 14) == Line { start: 18, end: 20 }
  expect next_line(text, 20) is none
}

test "the heading gives the year" {
  expect read_heading("edition 1905").0 == 1905
  expect read_heading("\u{FEFF}# note\r\nedition 9999\r\n").0 == 9999
  expect read_heading("") fails Mistake { line_number: 1, problem: :no_heading }
  expect read_heading(
    "\n{each("edition 0", "edition 10000", "edition", "Aa\tHolt")}"
  ) fails Mistake { line_number: 2, problem: :no_heading }
}
