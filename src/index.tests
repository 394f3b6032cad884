import ./samples { edition, index_file }

fn sample() -> List<u8> {
  index_file([
    edition(1900, "Zz; Zz_b in Zz; Zz_a in Zz; Zz_a/Marsh synonym-of Zz_b"),
    edition(1910, "Zz; Aa; Zz_b in Aa; Zz_a in Zz; Zz_a partly Zz_b"),
    edition(1920, "Zz; Zz_b in Zz; Zz_a in Zz; Zz_a/Marsh synonym-of Zz_b"),
  ])
}

test "a name is found by its words, once for each author" {
  file = sample()
  index = open(file)
  expect index.years() == [1900, 1910, 1920]
  expect index.names_called("Zz", "a").map(id => copy index.name(id).author)
    == ["Holt".bytes, "Marsh".bytes]
  expect index.names_called("Aa", "").size == 1 and index.names_called("Zz", "").size == 1
  expect index.names_called(each("A", "Aa", "Zzz"), "a") == []
}

test "a name's links are those of the edition that's asked for" {
  file = sample()
  index = open(file)
  (zz, b, a, marsh, aa) = (NameId(0), NameId(1), NameId(2), NameId(3), NameId(4))
  expect index.links_from(b, each(0, 2)) == [Link { name: b, kind: :parent, target: zz }]
  expect index.links_from(b, 1) == [Link { name: b, kind: :parent, target: aa }]
  expect index.links_from(marsh, 1) == []
  expect index.links_to(b, 0) == [Link { name: marsh, kind: :synonym, target: b }]
  expect index.links_to(b, 1) == [Link { name: a, kind: :partly, target: b }]
  expect index.links.name.size == 7 and index.earlier.link.size == 2
}

test "each link holds in just the editions that had it" (had: [[Bool; 3]; 9]) {
  editions = List.filled_by(had.size, e => {
    edition(1900 + e, List.filled_by(3, n => if had[e][n] { "n{n}" } else { "" }).join(";"))
  })

  file = index_file(editions)
  index = open(file)
  for n in 0..3 {
    names = index.names_called("n{n}", "")
    for e, has in had {
      expect names.sum(name => index.links_from(name, Edition(e)).size) == Int(has[n])
    }
  }
}

test "an index with any bit changed, or cut short, is refused" {
  good = sample()
  for at in magic.size..good.size {
    expect open(good[..at]) fails Damaged {}
    for bit in 0..8 {
      var bad = copy good
      bad[at] ^= u8(1) << bit
      expect open(bad) fails Damaged {}
    }
  }

  expect open("edition 1900\n") fails NotAnIndex {}
}
