// Every word, name and link of the editions that have been read, each kept once. They're numbered
// in the order that they first appear, so an edition's rows mostly have consecutive numbers.
import ./checklist { Name, Row }
import ./links { Link, LinkId, NameId }
import ./span { Edition, Span }

// The author is part of the key, which is what keeps two authors' names apart.
pub data NameKey { genus: u32, species: u32, author: u32 }

// A range of editions in which a link held, before it lapsed and came back.
pub data EarlierSpan { link: LinkId, span: Span }

// A key's number is its position in the map.
pub type Numbering<K: Key> = Map<K, ()>
pub type Words = Numbering<List<u8>>

pub type Catalog {
  pub readonly genera: Words = Map(),
  // Word 0 is a group's lack of one.
  pub readonly species: Words = Map.of_pairs([(List<u8>(), ())]),
  pub readonly authors: Words = Map(),
  pub readonly names: Numbering<NameKey> = Map(),
  pub readonly links: Numbering<Link> = Map(),
  pub readonly latest_spans: List<Span> = [],  // one for each link
  pub readonly earlier_spans: List<EarlierSpan> = [],
}
  // Every number stands for something.
  claim every key, _ in @names {
    key.genus < @genera.size and key.species < @species.size and key.author < @authors.size
  }
  claim every link, _ in @links {
    Int(link.name) < @names.size and Int(link.target) < @names.size
  }
  claim @latest_spans.size == @links.size
  // No range is empty, and a link's earlier ranges end before its latest, with a gap between.
  claim every span in @latest_spans { span.first <= span.last }
  claim every earlier in @earlier_spans {
    Int(earlier.link) < @latest_spans.size
      and earlier.span.first <= earlier.span.last
      and earlier.span.last + 1 < @latest_spans[Int(earlier.link)].first
  }

pub spec fn Catalog.name(self, id: NameId) -> Name {
  require Int(id) < @names.size

  key = @names.key_at(Int(id))
  Name {
    genus: @genera.key_at(key.genus),
    species: @species.key_at(key.species),
    author: @authors.key_at(key.author),
  }
}

pub spec fn Catalog.row(self, id: LinkId) -> Row {
  require Int(id) < @links.size

  link = @links.key_at(Int(id))
  Row { name: @name(link.name), kind: link.kind, target: @name(link.target) }
}

// Whether the catalog says that the edition has the link.
pub spec fn Catalog.holds(self, id: LinkId, edition: Edition) -> Bool {
  Int(id) < @latest_spans.size and @latest_spans[Int(id)].has(edition)
    or any earlier in @earlier_spans { earlier.link == id and earlier.span.has(edition) }
}

// Whether nothing has been recorded of any edition after this one.
pub spec fn Catalog.ends_by(self, edition: Int) -> Bool {
  every span in @latest_spans { span.last <= edition }
}

// Whether these links hold in this edition, and all else is as it was, for every link and edition.
pub spec fn Catalog.only_adds(self, before: Catalog, ids: [LinkId], edition: Edition) -> Bool {
  every link: LinkId {
    every at: Edition {
      @holds(link, at) == (before.holds(link, at) or ids.has(link) and at == edition)
    }
  }
}

// Whether each name and link that had a number before still has that number.
pub spec fn Catalog.keeps_numbers(self, before: Catalog) -> Bool {
  before.names.size <= @names.size
    and before.links.size <= @links.size
    and every id in NameId(0)..NameId(u32(before.names.size)) { @name(id) == before.name(id) }
    and every id in LinkId(0)..LinkId(u32(before.links.size)) {
      @link(id) == before.link(id) and @row(id) == before.row(id)
    }
}

// Two numbers never stand for one name, nor one number for the names of two authors.
pub proof fn names_are_kept_once(catalog: Catalog, a: NameId, b: NameId) {
  require Int(a) < catalog.names.size, Int(b) < catalog.names.size
  claim (a == b) == (catalog.name(a) == catalog.name(b))
}

pub proof fn rows_are_kept_once(catalog: Catalog, a: LinkId, b: LinkId) {
  require Int(a) < catalog.links.size, Int(b) < catalog.links.size
  claim (a == b) == (catalog.row(a) == catalog.row(b))
}

pub fn Catalog.new() -> Catalog { Catalog {} }

pub fn Catalog.link(self, id: LinkId) -> Link { @links.key_at(Int(id)) }

// Records that the edition has this row. Returns none if it had it already.
pub fn Catalog.add_row(edit self, row: Row, edition: Edition) -> LinkId? {
  proved require @ends_by(edition)
  claim @ends_by(edition) and @keeps_numbers(old self)
  claim if result is some(id) {
    Int(id) < @links.size
      and @row(id) == row
      and @only_adds(old self, [id], edition)
      and not (old self).holds(id, edition)
  }

  // Only a row that the edition has already is refused.
  claim if result is none {
    any id: LinkId { (old self).holds(id, edition) and @row(id) == row }
  }

  // A row that any edition has had takes no new link, and no new range if the last edition had it.
  claim every known in LinkId(0)..LinkId(u32(old @links.size)) {
    if (old self).row(known) == row {
      @links.size == old @links.size
        and if edition > 0 and (old self).holds(known, edition - 1) {
          @earlier_spans == old @earlier_spans
        }
    }
  }

  link = Link { name: @number_name(row.name), kind: row.kind, target: @number_name(row.target) }
  id = LinkId(u32(@links.position_or_insert(link, ())))
  if Int(id) == @latest_spans.size {
    @latest_spans.push(Span.only(edition))
    return id
  }

  if @renew(id, edition) { id } else { none }
}

// Records that a known link holds in the edition. Returns false if that was recorded already.
pub fn Catalog.renew(edit self, id: LinkId, edition: Edition) -> Bool {
  require Int(id) < @latest_spans.size
  proved require @ends_by(edition)
  claim @ends_by(edition)

  // No other link's ranges change, and a link that comes back keeps those that it had.
  claim @only_adds(old self, [id], edition)
  claim result == not (old self).holds(id, edition)
  claim identical(self, Catalog {
    ..old self,
    latest_spans: @latest_spans,
    earlier_spans: @earlier_spans,
  })

  claim result == ((old @latest_spans)[Int(id)].last != edition)
  claim @latest_spans[Int(id)].last == edition

  // A link that held in the edition before takes no more entries, and keeps its beginning.
  claim if (old @latest_spans)[Int(id)].ends_just_before(edition) {
    @earlier_spans == old @earlier_spans
      and @latest_spans.size == old @latest_spans.size
      and @latest_spans[Int(id)].first == (old @latest_spans)[Int(id)].first
  }

  edit latest = @latest_spans[Int(id)]
  if latest.last == edition { return false }
  if latest.ends_just_before(edition) {
    latest.last = edition
  } else {
    @earlier_spans.push(EarlierSpan { link: id, span: latest })
    latest = Span.only(edition)
  }

  true
}

fn Catalog.number_name(edit self, name: Name) -> NameId {
  // The number stands for these very words and this very author.
  claim Int(result) < @names.size and @name(result) == name
  claim @keeps_numbers(old self)
  claim identical(@links, old @links),
    @latest_spans == old @latest_spans,
    @earlier_spans == old @earlier_spans

  key = NameKey {
    genus: u32(@genera.position_or_insert(name.genus, ())),
    species: u32(@species.position_or_insert(name.species, ())),
    author: u32(@authors.position_or_insert(name.author, ())),
  }

  NameId(u32(@names.position_or_insert(key, ())))
}
