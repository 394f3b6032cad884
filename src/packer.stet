// Reads successive editions into one catalog.
import crc
import ./catalog { Catalog }
import ./checklist { Mistake, Year }
import ./consistency
import ./layout { Layout, Rows }
import ./links { LinkId }
import ./span { Edition }

// The checksum is that of the edition's text, which a listing has to match.
pub data Summary { year: Year, row_count: u32, checksum: u32 }

pub type Packer {
  pub readonly catalog: Catalog = Catalog.new(),
  pub readonly layout: Layout = Layout.new(),
  pub readonly editions: List<Summary> = [],
  previous: Previous = Previous {},
}

// The last edition that was read. `row_numbers` has a place for each link.
data Previous { text: List<u8> = [], rows: Rows = Rows {}, row_numbers: List<u32?> = [] }

pub fn Packer.new() -> Packer { Packer {} }

// Takes the packer, so that one with half an edition in it can't be used after a failure.
pub fn Packer.with_edition(take self, take text: List<u8>) -> Packer fails Mistake {
  (year, heading) = checklist.read_heading(text)
  if @editions.last() is some(before) and year <= before.year {
    fail Mistake.at(text, heading.start, :out_of_order)
  }

  edition = Edition(@editions.size)
  rows = @add_rows(text, heading.end, edition)
  consistency.check(@catalog, rows.links) catch e {
    fail Mistake.at(text, rows.lines[e.row].start, e.problem)
  }

  @layout.add_edition(text, heading, rows, edition)
  row_count = u32(rows.links.size)
  @editions.push(Summary { year, row_count, checksum: crc.crc32c(0, text) })
  @previous = Previous.of(text, rows, @catalog.links.size)
  self
}

// Most rows are as they were in the edition before, and in the same order. So each line is first
// compared with the row that came next there, and is only parsed and looked up if it differs.
fn Packer.add_rows(edit self, text: [u8], from: Size, edition: Edition) -> Rows fails Mistake {
  var rows = Rows {}, at = from, expected_row = 0
  while checklist.next_line(text, at) is some(line) {
    bytes = text[line.start..line.end]
    added: LinkId? = if @previous.link_if_same(expected_row, bytes) is some(known) {
      expected_row += 1
      if @catalog.renew(known, edition) { known } else { none }
    } else {
      row = checklist.parse_row(bytes) catch problem { fail Mistake.at(text, line.start, problem) }
      found = @catalog.add_row(row, edition)
      if found is some(id) and @previous.row_of(id) is some(number) { expected_row = number + 1 }
      found
    }

    link = added else fail Mistake.at(text, line.start, :repeated_row)
    rows.links.push(link)
    rows.lines.push(line)
    at = line.end
  }

  rows
}

fn Previous.of(take text: List<u8>, take rows: Rows, link_count: Size) -> Previous {
  var row_numbers = List<u32?>.filled(link_count, none)
  for number, link in rows.links { row_numbers[Int(link)] = u32(number) }
  Previous { text, rows, row_numbers }
}

// Returns the link of this row, if there's such a row and it has these bytes.
fn Previous.link_if_same(self, row: Int, bytes: [u8]) -> LinkId? {
  line = try @rows.lines.get(row)
  if @text[line.start..line.end] == bytes { @rows.links[row] } else { none }
}

fn Previous.row_of(self, link: LinkId) -> Int? { Int(try (try @row_numbers.get(Int(link)))) }
