import ./samples { history_file, short_form }

fn sample() -> List<u8> {
  history_file([
    "Zz; Zz_b in Zz; Zz_a in Zz; Zz_a/Marsh synonym-of Zz_b",
    "Zz; Aa; Zz_b in Aa; Zz_a in Zz; Zz_a partly Zz_b",
    "Zz; Zz_b in Zz; Zz_a in Zz; Zz_a/Marsh synonym-of Zz_b",
  ])
}

test "a name is found by its words, once for each author" {
  file = sample()
  index = open(file)
  expect index.years() == [1900, 1910, 1920]
  expect index.names_called("Zz", "a").map(id => copy index.name(id).author)
    == ["Holt".bytes, "Marsh".bytes]
  expect index.names_called("Aa", "").size == 1 and index.names_called("Zz", "").size == 1
  expect index.names_called(each("A", "Aa", "Zzz"), "a") == []
}

test "a name's links are those of the edition that's asked for" {
  file = sample()
  index = open(file)
  (zz, b, a, marsh, aa) = (NameId(0), NameId(1), NameId(2), NameId(3), NameId(4))
  expect index.links_from(b, each(0, 2)) == [Link { name: b, kind: :parent, target: zz }]
  expect index.links_from(b, 1) == [Link { name: b, kind: :parent, target: aa }]
  expect index.links_from(marsh, 1) == []
  expect index.links_to(b, 0) == [Link { name: marsh, kind: :synonym, target: b }]
  expect index.links_to(b, 1) == [Link { name: a, kind: :partly, target: b }]
  expect index.links.name.size == 7 and index.earlier.link.size == 2
}

test "each link holds in just the editions that had it" (had: [[Bool; 3]; 9]) {
  editions = had.map(has => List.filled_by(3, n => if has[n] { "n{n}" } else { "" }).join(";"))
  file = history_file(editions)
  index = open(file)
  for n in 0..3 {
    names = index.names_called("n{n}", "")
    for e, has in had {
      expect names.sum(name => index.links_from(name, Edition(e)).size) == Int(has[n])
    }
  }
}

test "an index with any bit changed, or cut short, is refused" {
  good = sample()
  for at in magic.size..good.size {
    expect open(good[..at]) fails Damaged {}
    for bit in 0..8 {
      var bad = copy good
      bad[at] ^= u8(1) << bit
      expect open(bad) fails Damaged {}
    }
  }

  expect open("edition 1900\n") fails NotAnIndex {}
}

test "an index with bytes left over is refused, even if its checksum matches" {
  good = sample()
  var longer = concat([good[..good.size - checksum_size], [0]])
  longer.put_le32(crc.crc32c(0, longer))
  expect open(longer) fails Damaged {}
}

// Some of these share a word, begin with another's, or differ only in their authors.
const tricky_names: List<Text> = [
  "B_a", "A_b/Marsh", "Ä", "Ab", "A", "A_b_c", "A_b", "A/Marsh", "A_b/Hol",
]

type Number = Int where 0 <= it < 9
type Choice = Int where 0 <= it < 3
type Entry = unlisted | top(partly: Number?) | child(Number) | synonym(Number, Number)

// Returns an edition's rows, in `edition`'s short form. Links that `pack` would refuse are left
// out.
fn rows_of(entries: [Entry; 9]) -> Set<Text> {
  var rows = Set<Text>()
  for number, entry in entries {
    name = tricky_names[number]
    if entry is :top(_) { rows.add(name) }
    links: List<(Kind, Number)> = match entry {
      :unlisted | :top(none) => []
      :top(some(part)) => [(:partly, part)]
      :child(parent) => [(:parent, parent)]
      :synonym(one, other) => [(:synonym, one), (:synonym, other)]
    }

    for (kind, target) in links {
      if target != number and entries[target] is :top(_) {
        rows.add("{name} {kind.word} {tricky_names[target]}")
      }
    }
  }

  rows
}

fn Index.short_rows(self, links: [Link]) -> List<Text> {
  rows = links.map(link => {
    name = short_form(self, link.name)
    if link.kind == :top { name } else { "{name} {link.kind.word} {short_form(self, link.target)}" }
  })

  rows.sorted()
}

// The proofs about traces start from these lookups, so this is what ties them to the editions.
test "every lookup gives just what the editions' rows say, and nothing is stored twice" (
  entries: [[Entry; 9]; 3],
  history: [Choice; 7],
) {
  // An edition is often a repeat of an earlier one, so that links lapse and come back.
  editions = history.map(choice => rows_of(entries[choice]).keys())
  file = history_file(editions.map(rows => rows.join(";")))
  index = open(file)
  all_rows = Set.of(editions.flat_map(rows => copy rows))
  listed = tricky_names.filter(name => all_rows.any(row => row.cut(' ').0 == name))
  for name in tricky_names {
    words = name.cut('/').0
    (genus, species) = words.cut('_')
    found = index.names_called(genus, (species else "").replace("_", " "))
    expect found.map(id => short_form(index, id)).sorted()
      == listed.filter(other => other.cut('/').0 == words).sorted()

    id = found.first_where(each => short_form(index, each) == name) else continue
    for e, rows in editions {
      expect index.last_listing(id, Edition(e)).map(last => Int(last))
        == editions[..=e].find_last_where(had => had.any(row => row.cut(' ').0 == name))
      expect index.lists(id, Edition(e)) == rows.any(row => row.cut(' ').0 == name)
      expect index.short_rows(index.links_from(id, Edition(e)))
        == rows.filter(row => row.cut(' ').0 == name).sorted()
      expect index.short_rows(index.links_to(id, Edition(e)))
        == rows
          .filter(row => row.ends_with(" synonym-of {name}") or row.ends_with(" partly {name}"))
          .sorted()
    }
  }

  var runs = editions[0].size
  for e in 1..editions.size {
    runs += editions[e].count(row => not editions[e - 1].has(row))
  }

  expect index.names.genus.size == listed.size and index.links.name.size == all_rows.size
  expect index.earlier.link.size == runs - all_rows.size
}
