// What a listing needs beyond the links: the order of an edition's rows, and the text between them.
//
// A row is usually followed by a line ending and the link with the next number, and that isn't
// stored. Anything else is a jump, which has a span as a link does. So an edition only adds entries
// where it differs from the one before.
import ./catalog { Words }
import ./checklist { Line }
import ./links { LinkId }
import ./span { Edition, Span }

// An edition's rows in the order that they came, with the line of each.
pub data Rows { links: List<LinkId> = [], lines: List<Line> = [] }

// `head` is the text before an edition's first row, and `tail` is the text after its last. They and
// `line_ending` are numbers of gaps.
pub data Frame { head: u32, tail: u32, line_ending: u32, first_link: LinkId }

// The row of the link `after` is followed by the gap, and then by the row of `next`.
pub data Jump { after: LinkId, gap: u32, next: LinkId, span: Span }

pub type Layout {
  pub readonly gaps: Words = Map(),       // line endings, comments and headings
  pub readonly frames: List<Frame> = [],  // one for each edition
  pub readonly jumps: List<Jump> = [],
  latest_jumps: List<u32?> = [],  // for each link, where its latest jump is in `jumps`
}
  claim every jump in @jumps { jump.gap < @gaps.size and jump.span.first <= jump.span.last }
  claim every link, latest in @latest_jumps {
    if latest is some(at) { at < @jumps.size and Int(@jumps[at].after) == link }
  }

// A jump's meaning, with the text of its gap in place of a number.
spec data Junction { after: LinkId, gap: List<u8>, next: LinkId, edition: Edition }

spec fn Layout.has_jump(self, junction: Junction) -> Bool {
  any jump in @jumps {
    jump.after == junction.after
      and jump.next == junction.next
      and jump.span.has(junction.edition)
      and @gaps.key_at(jump.gap) == junction.gap
  }
}

spec fn Layout.has_gap(self, number: u32, gap: [u8]) -> Bool {
  number < @gaps.size and @gaps.key_at(number) == gap
}

spec fn Layout.keeps_gaps(self, before: Layout) -> Bool {
  before.gaps.size <= @gaps.size
    and every number in 0..before.gaps.size { @gaps.key_at(number) == before.gaps.key_at(number) }
}

// Whether this is what comes between two of the first `count` rows, and it isn't what's usual.
spec fn is_unusual(
  junction: Junction,
  text: [u8],
  rows: Rows,
  count: Int,
  line_ending: [u8],
) -> Bool {
  (Int(junction.next) != Int(junction.after) + 1 or junction.gap != line_ending)
    and any row in 1..count {
      rows.links.get(row - 1) == junction.after
        and rows.links.get(row) == junction.next
        and rows.lines.get(row - 1) is some(above)
        and rows.lines.get(row) is some(below)
        and above.end <= below.start <= text.size
        and text[above.end..below.start] == junction.gap
    }
}

pub fn Layout.new() -> Layout { Layout {} }

pub fn Layout.add_edition(edit self, text: [u8], heading: Line, rows: Rows, edition: Edition) {
  claim @keeps_gaps(old self)
    and @frames.size == old @frames.size + 1
    and (old @frames).is_prefix_of(@frames)

  // The text before the first row and after the last is kept.
  claim @frames.last() is some(frame)
    and @has_gap(frame.head, text[..rows.lines.first()?.start else text.size])
    and @has_gap(frame.tail, text[(rows.lines.last()?.end else text.size)..])
    and if rows.links.first() is some(first) { frame.first_link == first }

  // The edition gets a jump just where it needs one, and no other edition's jumps change.
  claim @frames.last() is some(frame)
    and frame.line_ending < @gaps.size
    and every junction: Junction {
      @has_jump(junction)
        == ((old self).has_jump(junction)
          or junction.edition == edition
            and is_unusual(junction, text, rows, rows.links.size, @gaps.key_at(frame.line_ending)))
    }

  line_ending: [u8] = if text[heading.end..].starts_with("\r\n") { "\r\n" } else { "\n" }
  @frames.push(Frame {
    head: @number_gap(text[..rows.lines.first()?.start else text.size]),
    tail: @number_gap(text[(rows.lines.last()?.end else text.size)..]),
    line_ending: @number_gap(line_ending),
    first_link: rows.links.first() else LinkId(0),  // This isn't read if there are no rows.
  })

  spec framed = self
  for row in 1..rows.links.size {
    invariant @frames == framed.frames and @keeps_gaps(framed)
    invariant every junction: Junction {
      @has_jump(junction)
        == ((old self).has_jump(junction)
          or junction.edition == edition and is_unusual(junction, text, rows, row, line_ending))
    }

    (after, next) = (rows.links[row - 1], rows.links[row])
    gap = text[rows.lines[row - 1].end..rows.lines[row].start]
    if Int(next) != Int(after) + 1 or gap != line_ending { @add_jump(after, gap, next, edition) }
  }
}

fn Layout.add_jump(edit self, after: LinkId, gap: [u8], next: LinkId, edition: Edition) {
  claim @frames == old @frames and @keeps_gaps(old self)
  claim every junction: Junction {
    @has_jump(junction)
      == ((old self).has_jump(junction) or junction == Junction { after, gap, next, edition })
  }

  @latest_jumps.grow_to(Int(after) + 1, none)
  if @latest_jumps[Int(after)] is some(at) {
    edit latest = @jumps[at]
    if latest.span.ends_just_before(edition)
        and latest.next == next
        and @gaps.key_at(latest.gap) == gap {
      latest.span.last = edition
      return
    }
  }

  jump = Jump { after, gap: @number_gap(gap), next, span: Span.only(edition) }
  @latest_jumps[Int(after)] = u32(@jumps.size)
  @jumps.push(jump)
}

fn Layout.number_gap(edit self, gap: [u8]) -> u32 { u32(@gaps.position_or_insert(gap, ())) }
