// Reads successive editions into one catalog.
import crc
import ./catalog { Catalog }
import ./checklist { Line, Mistake, Year }
import ./consistency
import ./layout { Layout, Rows }
import ./links { LinkId }
import ./span { Edition }

// The checksum is that of the edition's text, which a listing has to match.
pub data Summary { year: Year, row_count: u32, checksum: u32 }

pub type Packer {
  pub readonly catalog: Catalog = Catalog.new(),
  pub readonly layout: Layout = Layout.new(),
  pub readonly editions: List<Summary> = [],
  previous: Previous = Previous {},
}
  claim @catalog.ends_by(@editions.size - 1)
  claim spells(@catalog, @previous.rows, @previous.text)
  claim every later in 0..@editions.size {
    every at in 0..later { @editions[at].year < @editions[later].year }
  }
  claim consistency.links_lead_to_accepted(@catalog)

// Whether each of these links is written out as just the bytes of its line.
spec fn spells(catalog: Catalog, rows: Rows, text: [u8]) -> Bool {
  rows.links.size == rows.lines.size and every i, line in rows.lines {
    line.end <= text.size
      and Int(rows.links[i]) < catalog.links.size
      and catalog.row(rows.links[i]).text() == text[line.start..line.end]
  }
}

// Whether these are the text's first lines from `from` on, but for blank lines and comments.
spec fn are_first_lines(lines: [Line], text: [u8], from: Size) -> Bool {
  every i, line in lines {
    checklist.next_line(text, end_of(lines[..i], from)) returns found and found == line
  }
}

spec fn end_of(lines: [Line], from: Size) -> Size { lines.last()?.end else from }

spec fn are_all_lines(lines: [Line], text: [u8], from: Size) -> Bool {
  are_first_lines(lines, text, from) and checklist.next_line(text, end_of(lines, from)) returns none
}

// The last edition that was read. `row_numbers` has a place for each link.
data Previous { text: List<u8> = [], rows: Rows = Rows {}, row_numbers: List<u32?> = [] }

pub fn Packer.new() -> Packer { Packer {} }

// Takes the packer, so that one with half an edition in it can't be used after a failure.
pub fn Packer.with_edition(take self, take text: List<u8>) -> Packer fails Mistake {
  // The new edition has a link for each row of the text, which spells that row, and no other link.
  // Every earlier edition keeps just the links that it had, and they mean what they did.
  claim if succeeds {
    rows = result.previous.rows
    result.editions.size == @editions.size + 1
      and are_all_lines(rows.lines, text, checklist.read_heading(text).1.end)
      and spells(result.catalog, rows, text)
      and result.catalog.only_adds(@catalog, rows.links, Edition(@editions.size))
      and result.catalog.keeps_numbers(@catalog)
  }

  // The checksum that a listing has to match is that of the text itself.
  claim if succeeds {
    result.editions
      == @editions + [
        Summary {
          year: checklist.read_heading(text).0,
          row_count: u32(result.previous.rows.lines.size),
          checksum: crc.crc32c(0, text),
        },
      ]
  }

  // The layout is given those same rows, once, as the new edition's.
  claim if succeeds { Layout.add_edition.calls.size == 1 }
  claim before Layout.add_edition(_, its_text, _, its_rows, its_edition) {
    its_text == text
      and its_edition == @editions.size
      and last add_rows returned added
      and added == its_rows
  }

  (year, heading) = checklist.read_heading(text)
  if @editions.last() is some(before) and year <= before.year {
    fail Mistake.at(text, heading.start, :out_of_order)
  }

  edition = Edition(@editions.size)
  spec catalog_before = @catalog
  rows = add_rows(edit @catalog, @previous, text, heading.end, edition)
  consistency.check(@catalog, rows.links) catch e {
    fail Mistake.at(text, rows.lines[e.row].start, e.problem)
  }

  proof consistency.checked_edition_is_added(catalog_before, @catalog, rows.links, edition)
  @layout.add_edition(text, heading, rows, edition)
  row_count = u32(rows.links.size)
  @editions.push(Summary { year, row_count, checksum: crc.crc32c(0, text) })
  @previous = Previous.of(text, rows, @catalog.links.size)
  self
}

// Most rows are as they were in the edition before, and in the same order. So each line is first
// compared with the row that came next there, and is only parsed and looked up if it differs.
fn add_rows(
  edit catalog: Catalog,
  previous: Previous,
  text: [u8],
  from: Size,
  edition: Edition,
) -> Rows fails Mistake {
  proved require catalog.ends_by(edition) and spells(catalog, previous.rows, previous.text)
  claim if succeeds {
    are_all_lines(result.lines, text, from)
      and spells(catalog, result, text)
      and catalog.only_adds(old catalog, result.links, edition)
      and catalog.keeps_numbers(old catalog)
      and catalog.ends_by(edition)
  }

  var rows = Rows {}, at = from, expected_row = 0
  while checklist.next_line(text, at) is some(line) {
    invariant at == end_of(rows.lines, from) and are_first_lines(rows.lines, text, from)

    // The shortcut is right because the links of the edition before still spell its lines.
    invariant spells(catalog, rows, text) and spells(catalog, previous.rows, previous.text)
    invariant catalog.only_adds(old catalog, rows.links, edition)
    invariant catalog.keeps_numbers(old catalog) and catalog.ends_by(edition)

    bytes = text[line.start..line.end]
    added: LinkId? = if previous.link_if_same(expected_row, bytes) is some(known) {
      expected_row += 1
      if catalog.renew(known, edition) { known } else { none }
    } else {
      row = checklist.parse_row(bytes) catch problem { fail Mistake.at(text, line.start, problem) }
      found = catalog.add_row(row, edition)
      if found is some(id) and previous.row_of(id) is some(number) { expected_row = number + 1 }
      found
    }

    link = added else fail Mistake.at(text, line.start, :repeated_row)
    rows.links.push(link)
    rows.lines.push(line)
    at = line.end
  }

  rows
}

fn Previous.of(take text: List<u8>, take rows: Rows, link_count: Size) -> Previous {
  var row_numbers = List<u32?>.filled(link_count, none)
  for number, link in rows.links { row_numbers[Int(link)] = u32(number) }
  Previous { text, rows, row_numbers }
}

// Returns the link of this row, if there's such a row and it has these bytes.
fn Previous.link_if_same(self, row: Int, bytes: [u8]) -> LinkId? {
  line = try @rows.lines.get(row)
  if @text[line.start..line.end] == bytes { @rows.links[row] } else { none }
}

fn Previous.row_of(self, link: LinkId) -> Int? { Int(try (try @row_numbers.get(Int(link)))) }
