// Reads successive editions into one catalog.
import crc
import ./catalog { Catalog }
import ./checklist { Mistake, Year }
import ./consistency
import ./layout { Layout, Rows }
import ./span { Edition }

// The checksum is that of the edition's text, which a listing has to match.
pub data Summary { year: Year, row_count: u32, checksum: u32 }

pub type Packer {
  pub readonly catalog: Catalog = Catalog.new(),
  pub readonly layout: Layout = Layout.new(),
  pub readonly editions: List<Summary> = [],
}

pub fn Packer.new() -> Packer { Packer {} }

// Takes the packer, so that one with half an edition in it can't be used after a failure.
pub fn Packer.with_edition(take self, text: [u8]) -> Packer fails Mistake {
  (year, heading) = checklist.read_heading(text)
  if @editions.last() is some(before) and year <= before.year {
    fail Mistake.at(text, heading.start, :out_of_order)
  }

  edition = Edition(@editions.size)
  rows = @add_rows(text, heading.end, edition)
  consistency.check(@catalog, rows.links) catch e {
    fail Mistake.at(text, rows.lines[e.row].start, e.problem)
  }

  @layout.add_edition(text, heading, rows, edition)
  row_count = u32(rows.links.size)
  @editions.push(Summary { year, row_count, checksum: crc.crc32c(0, text) })
  self
}

fn Packer.add_rows(edit self, text: [u8], from: Size, edition: Edition) -> Rows fails Mistake {
  var rows = Rows {}, at = from
  while checklist.next_line(text, at) is some(line) {
    row = checklist.parse_row(text[line.start..line.end]) catch problem {
      fail Mistake.at(text, line.start, problem)
    }

    link = @catalog.add_row(row, edition) else fail Mistake.at(text, line.start, :repeated_row)
    rows.links.push(link)
    rows.lines.push(line)
    at = line.end
  }

  rows
}
