test "columns are found in any order and case, among others" {
  expect parse("Year\tbox\t AUTHOR \tbox\tnAme\t").columns
    == Columns { count: 6, name: 4, author: 2, year: 0 }
  expect parse("name\tyear\n").columns == Columns { count: 2, name: 0, author: none, year: 1 }
}

test "a header that lacks a column, or repeats one, is refused" {
  expect parse(each("", " \t\n", "names\tyear", "name,year")) fails :missing(:name)
  expect parse("name\tauthor\nyear") fails :missing(:year)
  expect parse("name\tyear\tName") fails :repeated(:name)
  expect parse("name\tyear\tYEAR") fails :repeated(:year)
  expect parse("author\tname\tyear\tauthor") fails :repeated(:author)
}

test "a CR inside the header comes before any complaint about its columns" {
  expect parse(each("name\tyear\ra\t1902\r", "\rname", "name\tname\t\rx")) fails :inner_cr
  expect parse("name\tyear\r").header == "name\tyear".bytes
}

test "only the byte order mark, line endings and blank lines are left out" {
  sheet = parse(
    "\u{FEFF}\r\nname\tyear\r\n a \t\r\n \t \r\n\n# b\rc\r\r\n\u{C}\n\u{FEFF}d{each("", "\r", "\n")}"
  )
  expect sheet.header == "name\tyear".bytes
  expect sheet.rows.map(row => row.utf8_lossy()) == [" a \t", "# b\rc\r", "\u{C}", "\u{FEFF}d"]
}

table Ending | text: Str {
  lf         | "\n"
  crlf       | "\r\n"
  cr         | "\r"
  doubled    | "\r\r\n"
}

test "however its lines end, a table is refused or has no label among its column names" (
  endings: [Ending; 3],
) {
  header = each("name\tyear", "name\tyear\tnumber", "year\tname\t")
  text = "{header}{endings[0].text}a\t1902{endings[1].text}b\t1912{endings[2].text}"
  sheet = parse(text) catch _ {
    expect endings[0] is :cr | :doubled
    return
  }

  expect sheet.header == header.bytes and sheet.rows[0].starts_with("a\t1902")
}

test "a short row's missing cells are empty, and a long row is bad" {
  columns = parse("name\tauthor\tyear").columns
  expect columns.label_in(" a ") == Label { name: " a ", author: "", years: none }
  expect columns.label_in("a\tHolt\t7")
    == Label { name: "a", author: "Holt", years: Years { first: 7, last: 7 } }
  expect columns.label_in("a\tHolt\t{each("7", "x")}\t") fails :too_many_cells
}

test parse_years {
  ""          => none
  "  "        => none
  " 1912 "    => Years { first: 1912, last: 1912 }
  "0012-0012" => Years { first: 12, last: 12 }
  "1-9999"    => Years { first: 1, last: 9999 }
}

test "a year that's malformed, backwards or out of range is bad" {
  expect parse_years(
    each("c. 1912", "+1912", "-1912", "1912-", "-", "1 - 2", "1-2-3", "1_0", "1\r")
  ) fails :bad_year
  expect parse_years(
    each("1913-1912", "0", "0-5", "1-10000", "99999999999999999999")
  ) fails :bad_year
}
