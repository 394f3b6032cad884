import ./encoder
import ./packer
import ./samples { edition, index_file }

fn expect_round_trip(editions: [Text]) {
  file = index_file(editions)
  for number, text in editions {
    expect text_of(index.open(file), Edition(number)) == text.bytes
  }
}

test "comments, blank lines, line endings and a byte order mark come back" {
  expect_round_trip([
    "edition 1900",
    "edition 1901\n# no rows\n",
    "\u{FEFF}# first\r\nedition 01902\r\n\r\nAa\tHolt\r\nBb\tHolt\n \t\nCc\tMüller\r\n# last",
    "edition 1903\nCc\tMüller\nBb\tHolt\nAa\tHolt",
    "edition 1904\nCc\tMüller\nBb\tHolt\r",
  ])
}

test "a comment needn't be UTF-8" {
  text = concat(["edition 1900\nAa\tHolt\n# M", [0xFC], "ller\nBb\tHolt\n"])
  file = encoder.encode(packer.Packer.new().with_edition(text))
  expect text_of(index.open(file), 0) == text
}

// Some of these rows begin with the whole of another.
table SampleRow | text: Str {
  top           | "Aa\tHol"
  homonym       | "Aa\tHolt"
  child         | "Bb cc\tHolt\tin\tGg\tHolt"
  longer        | "Bb cc dd\tHolt\tin\tGg\tHolt"
  synonym       | "Ee\tHolt\tsynonym-of\tGg\tHolt"
}

table SampleGap | text: Str {
  plain         | "\n"
  windows       | "\r\n"
  blank         | "\n\n"
  comment       | "\n# note\n"
}

data SampleEdition { rows: List<(SampleGap, SampleRow)>, tail: SampleGap? }

fn SampleEdition.text(self, year: Int) -> Text {
  var text = "edition {year}", seen = Set<SampleRow>()
  for (gap, row) in @rows {
    if seen.add(row) { text.add("{gap.text}{row.text}") }
  }

  "{text}\nGg\tHolt{@tail?.text else ""}"
}

test "every edition comes back as it was supplied" (samples: [SampleEdition; 6]) {
  expect_round_trip(List.filled_by(samples.size, i => samples[i].text(1900 + i)))
}

test "an edition that repeats the one before adds no entries" (samples: [SampleEdition; 3]) {
  editions = List.filled_by(samples.size, i => samples[i].text(1900 + i))
  (before, after) = (index_file(editions), index_file(editions + [samples[2].text(1903)]))
  expect entry_counts(index.open(after)) == entry_counts(index.open(before))
}

fn entry_counts(index: Index) -> List<u32> {
  [index.names.genus.size, index.links.name.size, index.earlier.link.size, index.jumps.after.size]
}

test "a row that's put in the middle takes one link and two jumps, however long it stays" {
  file = index_file([
    edition(1900, "a; b; c; d"),
    edition(1901, "a; b; new; c; d"),
    edition(1902, "a; b; new; c; d"),
  ])

  expect entry_counts(index.open(file)) == [5, 5, 0, 2]
}
