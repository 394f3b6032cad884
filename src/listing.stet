// Writes an edition out again, by following the order that layout.stet recorded.
must not panic

import crc
import ./column { Damaged }
import ./index { Index }
import ./links { LinkId }
import ./span { Edition }

pub fn text_of(index: Index, edition: Edition) -> List<u8> fails Damaged {
  // Nothing is returned that doesn't match the checksum of what was supplied.
  claim if succeeds {
    crc.crc32c(0, result) == index.editions.checksum.get(edition)
  }

  editions = index.editions
  row_count = editions.row_count.get(edition)
  if row_count > index.links.name.size { fail Damaged {} }
  line_ending = index.gaps.get(editions.line_ending.get(edition))
  jumps = jumps_in(index, edition)

  var out = copy index.gaps.get(editions.head.get(edition))
  var link = editions.first_link.get(edition)
  for row in 1..=row_count {
    index.row(LinkId(link)).write(edit out)
    if row == row_count { break }
    if (jumps.get(link) else fail Damaged {}) is some(jump) {
      out.extend(index.gaps.get(index.jumps.gap.get(jump)))
      link = index.jumps.next.get(jump)
    } else {
      out.extend(line_ending)
      link += 1
    }
  }

  out.extend(index.gaps.get(editions.tail.get(edition)))
  if crc.crc32c(0, out) != editions.checksum.get(edition) { fail Damaged {} }
  out
}

// Returns, for each link, the jump that follows its row in this edition.
fn jumps_in(index: Index, edition: Edition) -> List<u32?> fails Damaged {
  claim if succeeds { result.size == index.links.name.size }

  var jumps = List<u32?>.filled(index.links.name.size, none)
  for jump in 0..index.jumps.span.size {
    if index.span_at(index.jumps.span, jump).has(edition) {
      after = index.jumps.after.get(jump)
      if after >= jumps.size { fail Damaged {} }
      jumps[after] = u32(jump)
    }
  }

  jumps
}
