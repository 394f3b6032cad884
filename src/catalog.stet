// Every word, name and link of the editions that have been read, each kept once. They're numbered
// in the order that they first appear, so an edition's rows mostly have consecutive numbers.
import ./checklist { Name, Row }
import ./links { Link, LinkId, NameId }
import ./span { Edition, Span }

// The author is part of the key, which is what keeps two authors' names apart.
pub data NameKey { genus: u32, species: u32, author: u32 }

// A range of editions in which a link held, before it lapsed and came back.
pub data EarlierSpan { link: LinkId, span: Span }

// A key's number is its position in the map.
pub type Numbering<K: Key> = Map<K, ()>
pub type Words = Numbering<List<u8>>

pub type Catalog {
  pub readonly genera: Words = Map(),
  // Word 0 is a group's lack of one.
  pub readonly species: Words = Map.of_pairs([(List<u8>(), ())]),
  pub readonly authors: Words = Map(),
  pub readonly names: Numbering<NameKey> = Map(),
  pub readonly links: Numbering<Link> = Map(),
  pub readonly latest_spans: List<Span> = [],  // one for each link
  pub readonly earlier_spans: List<EarlierSpan> = [],
}

pub fn Catalog.new() -> Catalog { Catalog {} }

pub fn Catalog.link(self, id: LinkId) -> Link { @links.key_at(Int(id)) }

// Records that the edition has this row. Returns none if it had it already.
pub fn Catalog.add_row(edit self, row: Row, edition: Edition) -> LinkId? {
  link = Link { name: @number_name(row.name), kind: row.kind, target: @number_name(row.target) }
  id = LinkId(u32(@links.position_or_insert(link, ())))
  if Int(id) == @latest_spans.size {
    @latest_spans.push(Span.only(edition))
    return id
  }

  if @renew(id, edition) { id } else { none }
}

// Records that a known link holds in the edition. Returns false if that was recorded already.
pub fn Catalog.renew(edit self, id: LinkId, edition: Edition) -> Bool {
  require Int(id) < @latest_spans.size
  claim result == ((old @latest_spans)[Int(id)].last != edition)
  claim @latest_spans[Int(id)].last == edition

  // A link that held in the edition before takes no more entries, and keeps its beginning.
  claim if (old @latest_spans)[Int(id)].ends_just_before(edition) {
    @earlier_spans == old @earlier_spans
      and @latest_spans.size == old @latest_spans.size
      and @latest_spans[Int(id)].first == (old @latest_spans)[Int(id)].first
  }

  edit latest = @latest_spans[Int(id)]
  if latest.last == edition { return false }
  if latest.ends_just_before(edition) {
    latest.last = edition
  } else {
    @earlier_spans.push(EarlierSpan { link: id, span: latest })
    latest = Span.only(edition)
  }

  true
}

fn Catalog.number_name(edit self, name: Name) -> NameId {
  key = NameKey {
    genus: u32(@genera.position_or_insert(name.genus, ())),
    species: u32(@species.position_or_insert(name.species, ())),
    author: u32(@authors.position_or_insert(name.author, ())),
  }

  NameId(u32(@names.position_or_insert(key, ())))
}
