fn Catalog.add(edit self, line: Str, edition: Edition) -> LinkId? {
  @add_row(checklist.parse_row(line), edition)
}

test "genus and species words are numbered separately, and each is kept once" {
  var catalog = Catalog.new()
  _ = catalog.add("Vulpina rufa\tHolt\tin\tVulpina\tHolt", 0)
  _ = catalog.add("Canella rufa\tHolt\tsynonym-of\tVulpina rufa\tHolt", 0)
  expect catalog.genera.size == 2 and catalog.authors.size == 1
  expect catalog.species.size == 2  // One is the empty word that a genus has.
  expect catalog.names.size == 3
  expect catalog.names.key_at(2) == NameKey { genus: 1, species: 1, author: 0 }
}

test "the same words from two authors are two names" {
  var catalog = Catalog.new()
  expect catalog.add("Vulpina\tHolt", 0) == LinkId(0)
  expect catalog.add("Vulpina\tMarsh", 0) == LinkId(1)
  expect catalog.names.size == 2
}

test "a row can't be in one edition twice" {
  var catalog = Catalog.new()
  _ = catalog.add("Vulpina\tHolt", 0)
  expect catalog.add("Vulpina\tHolt", 0) is none
}

test "a link is kept once, with a span for each unbroken run of editions" (held: [Bool; 12]) {
  var catalog = Catalog.new()
  for edition, holds in held {
    if holds {
      expect catalog.add("Vulpina\tHolt", Edition(edition)) == LinkId(0)
    }
  }

  spans = catalog.earlier_spans.map(earlier => earlier.span) + catalog.latest_spans
  var runs = 0
  for edition, holds in held {
    expect spans.any(span => span.has(Edition(edition))) == holds
    if holds and (edition == 0 or not held[edition - 1]) { runs += 1 }
  }

  expect spans.size == runs and catalog.links.size == min(runs, 1)
}
