// What a listing needs beyond the links: the order of an edition's rows, and the text between them.
//
// A row is usually followed by a line ending and the link with the next number, and that isn't
// stored. Anything else is a jump, which has a span as a link does. So an edition only adds entries
// where it differs from the one before.
import ./catalog { Words }
import ./checklist { Line }
import ./links { LinkId }
import ./span { Edition, Span }

// An edition's rows in the order that they came, with the line of each.
pub data Rows { links: List<LinkId> = [], lines: List<Line> = [] }

// `head` is the text before an edition's first row, and `tail` is the text after its last. They and
// `line_ending` are numbers of gaps.
pub data Frame { head: u32, tail: u32, line_ending: u32, first_link: LinkId }

// The row of the link `after` is followed by the gap, and then by the row of `next`.
pub data Jump { after: LinkId, gap: u32, next: LinkId, span: Span }

pub type Layout {
  pub readonly gaps: Words = Map(),       // line endings, comments and headings
  pub readonly frames: List<Frame> = [],  // one for each edition
  pub readonly jumps: List<Jump> = [],
  latest_jumps: List<u32?> = [],  // for each link, where its latest jump is in `jumps`
}

pub fn Layout.new() -> Layout { Layout {} }

pub fn Layout.add_edition(edit self, text: [u8], heading: Line, rows: Rows, edition: Edition) {
  line_ending: [u8] = if text[heading.end..].starts_with("\r\n") { "\r\n" } else { "\n" }
  @frames.push(Frame {
    head: @number_gap(text[..rows.lines.first()?.start else text.size]),
    tail: @number_gap(text[(rows.lines.last()?.end else text.size)..]),
    line_ending: @number_gap(line_ending),
    first_link: rows.links.first() else LinkId(0),  // This isn't read if there are no rows.
  })

  for row in 1..rows.links.size {
    (after, next) = (rows.links[row - 1], rows.links[row])
    gap = text[rows.lines[row - 1].end..rows.lines[row].start]
    if Int(next) != Int(after) + 1 or gap != line_ending { @add_jump(after, gap, next, edition) }
  }
}

fn Layout.add_jump(edit self, after: LinkId, gap: [u8], next: LinkId, edition: Edition) {
  @latest_jumps.grow_to(Int(after) + 1, none)
  if @latest_jumps[Int(after)] is some(at) {
    edit latest = @jumps[at]
    if latest.span.ends_just_before(edition)
        and latest.next == next
        and @gaps.key_at(latest.gap) == gap {
      latest.span.last = edition
      return
    }
  }

  @latest_jumps[Int(after)] = u32(@jumps.size)
  jump = Jump { after, gap: @number_gap(gap), next, span: Span.only(edition) }
  @jumps.push(jump)
}

fn Layout.number_gap(edit self, gap: [u8]) -> u32 { u32(@gaps.position_or_insert(gap, ())) }
