// A table of labels. Its cells are separated by tabs, and its first row names the columns.
must not panic

import ./checklist { Year, byte_order_mark }
import ./years { Years }

const blanks = ascii_set(" \t")

// The rows are as they were written, without their line endings.
pub data Sheet { header: [u8], columns: Columns, rows: List<[u8]> }

// How many columns there are, and the positions of those that are read.
pub data Columns { count: Size, name: Int, author: Int?, year: Int }

pub type Heading = name | author | year

pub type BadHeader = inner_cr | missing(Heading) | repeated(Heading)

// `years` is none if the label is undated.
pub data Label { name: [u8], author: [u8], years: Years? }

pub type BadRow = too_many_cells | bad_year

pub fn parse(text: [u8]) -> Sheet fails BadHeader {
  // No label is taken for a column name because the line before it ends in CR alone.
  claim if succeeds { not result.header.has('\r') }

  var rows = rows_of(text.strip_prefix(byte_order_mark) else text)
  if rows.is_empty() { fail :missing(:name) }
  header = rows.remove(0)
  if header.has('\r') { fail :inner_cr }
  Sheet { header, columns: columns_of(header), rows }
}

fn rows_of(text: [u8]) -> List<[u8]> {
  lines = text.split('\n').map(line => line.strip_suffix("\r") else line)
  lines.filter(line => not line.all(c => blanks.has(c)))
}

fn columns_of(header: [u8]) -> Columns fails BadHeader {
  cells = header.split('\t').list()
  Columns {
    count: cells.size,
    name: position_of(cells, :name) else fail :missing(:name),
    author: position_of(cells, :author),
    year: position_of(cells, :year) else fail :missing(:year),
  }
}

fn position_of(cells: [[u8]], heading: Heading) -> Int? fails BadHeader {
  matches = cells.map(cell => cell.trim_chars(" ").equals_no_case_ascii(heading.name))
  if matches.count(is_match => is_match) > 1 { fail :repeated(heading) }
  matches.find(true)
}

pub fn Columns.label_in(self, row: [u8]) -> Label fails BadRow {
  cells = row.split('\t').list()
  if cells.size > @count { fail :too_many_cells }
  Label {
    name: cell_at(cells, @name),
    author: cell_at(cells, @author),
    years: parse_years(cell_at(cells, @year)),
  }
}

// A cell is empty if the table has no such column, or the row stops short of it.
fn cell_at(cells: [[u8]], column: Int?) -> [u8] {
  if column is some(at) and cells.get(at) is some(cell) { cell } else { "" }
}

fn parse_years(cell: [u8]) -> Years? fails BadRow {
  claim if succeeds and result is some(years) { years.first <= years.last }

  text = cell.trim_chars(" ")
  if text.is_empty() { return none }
  (from, to) = text.cut('-')
  years = Years { first: parse_year(from), last: parse_year(to else from) }
  if years.first > years.last { fail :bad_year }
  years
}

fn parse_year(digits: [u8]) -> Year fails BadRow {
  number = digits.parse_digits(10) else fail :bad_year
  Year.of(number) else fail :bad_year
}
