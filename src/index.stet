// The packed index, which is read where it lies: opening one only finds its columns.
//
// The file is `magic`, the fields of `Index` from `editions` on, in order, and a CRC-32C of all
// that. column.stet has the form of a column, and encoder.stet writes the file.
must not panic

import crc
import ./checklist { Kind, Name, Row, Year }
import ./column { Column, Damaged }
import ./links { Link, LinkId, NameId }
import ./span { Edition, Span }

pub const magic = "OLDNAME\u{1}"

const checksum_size = 4

pub data NotAnIndex {}

// Numbered texts: a column of where each one ends, and then all their bytes.
pub type Texts { ends: Column, bytes: [u8] }

// The last four columns are those of layout.stet's Frame.
pub data EditionTable {
  year: Column,
  row_count: Column,
  checksum: Column,
  head: Column,
  tail: Column,
  line_ending: Column,
  first_link: Column,
}

// `by_words` lists the names in the order of their genus and species words.
pub data NameTable { genus: Column, species: Column, author: Column, by_words: Column }

// `span` is a link's latest range of editions. `by_name` lists the links in the order of their
// names' numbers, and `by_target` lists the synonym and partly links in that of their targets'.
pub data LinkTable {
  name: Column,
  kind: Column,
  target: Column,
  span: Column,
  by_name: Column,
  by_target: Column,
}

// The other ranges of links that lapsed and came back, in the order of the links.
pub data EarlierTable { link: Column, span: Column }

// Where an edition's rows aren't simply consecutive links, as layout.stet describes.
pub data JumpTable { after: Column, gap: Column, next: Column, span: Column }

pub type Index {
  pub readonly newest: Edition,
  pub readonly editions: EditionTable,
  pub readonly genera: Texts,
  pub readonly species: Texts,
  pub readonly authors: Texts,
  pub readonly names: NameTable,
  pub readonly links: LinkTable,
  pub readonly earlier: EarlierTable,
  pub readonly gaps: Texts,
  pub readonly jumps: JumpTable,
}

pub fn open(file: [u8]) -> Index fails NotAnIndex | Damaged {
  claim if succeeds {
    end = file.size - checksum_size
    file.starts_with(magic) and crc.crc32c(0, file[..end]) == file.load_le32(end)
  }

  if not file.starts_with(magic) { fail NotAnIndex {} }
  bytes = file[..file.size - checksum_size]
  if crc.crc32c(0, bytes) != file.load_le32(bytes.size) { fail Damaged {} }

  var at: Size = magic.size
  editions = EditionTable {
    year: column.read(bytes, edit at),
    row_count: column.read(bytes, edit at),
    checksum: column.read(bytes, edit at),
    head: column.read(bytes, edit at),
    tail: column.read(bytes, edit at),
    line_ending: column.read(bytes, edit at),
    first_link: column.read(bytes, edit at),
  }

  newest = Edition.of(Int(editions.year.size) - 1) else fail Damaged {}
  genera = read_texts(bytes, edit at)
  species = read_texts(bytes, edit at)
  authors = read_texts(bytes, edit at)
  names = NameTable {
    genus: column.read(bytes, edit at),
    species: column.read(bytes, edit at),
    author: column.read(bytes, edit at),
    by_words: column.read(bytes, edit at),
  }

  links = LinkTable {
    name: column.read(bytes, edit at),
    kind: column.read(bytes, edit at),
    target: column.read(bytes, edit at),
    span: column.read(bytes, edit at),
    by_name: column.read(bytes, edit at),
    by_target: column.read(bytes, edit at),
  }

  earlier = EarlierTable { link: column.read(bytes, edit at), span: column.read(bytes, edit at) }
  gaps = read_texts(bytes, edit at)
  jumps = JumpTable {
    after: column.read(bytes, edit at),
    gap: column.read(bytes, edit at),
    next: column.read(bytes, edit at),
    span: column.read(bytes, edit at),
  }

  if at != bytes.size { fail Damaged {} }
  Index { newest, editions, genera, species, authors, names, links, earlier, gaps, jumps }
}

fn read_texts(bytes: [u8], edit at: Size) -> Texts fails Damaged {
  ends = column.read(bytes, edit at)
  end = at + if ends.size == 0 { 0 } else { Int(ends.get(ends.size - 1)) }
  texts = bytes.slice(at, end) else fail Damaged {}
  at = end
  Texts { ends, bytes: texts }
}

pub fn Texts.count(self) -> u32 { @ends.size }

pub fn Texts.get(self, number: u32) -> [u8] fails Damaged {
  start = if number == 0 { 0 } else { @ends.get(number - 1) }
  @bytes.slice(start, @ends.get(number)) else fail Damaged {}
}

// Returns each edition's year, oldest first.
pub fn Index.years(self) -> List<Year> fails Damaged {
  List.filled_by(@editions.year.size, i => Year.of(@editions.year.get(i)) else fail Damaged {})
}

pub fn Index.name(self, id: NameId) -> Name fails Damaged {
  Name {
    genus: @genera.get(@names.genus.get(Int(id))),
    species: @species.get(@names.species.get(Int(id))),
    author: @authors.get(@names.author.get(Int(id))),
  }
}

pub fn Index.link(self, id: LinkId) -> Link fails Damaged {
  Link {
    name: NameId(@links.name.get(Int(id))),
    kind: Kind.all.get(@links.kind.get(Int(id))) else fail Damaged {},
    target: NameId(@links.target.get(Int(id))),
  }
}

pub fn Index.row(self, id: LinkId) -> Row fails Damaged {
  link = @link(id)
  Row { name: @name(link.name), kind: link.kind, target: @name(link.target) }
}

pub fn Index.span_at(self, spans: Column, position: Int) -> Span fails Damaged {
  Span.unpack(spans.get(position), span.bits_for(@newest)) else fail Damaged {}
}

pub fn Index.holds(self, id: LinkId, edition: Edition) -> Bool fails Damaged {
  // If the earlier ranges are in order, none is missed.
  claim if succeeds and @earlier.link.is_sorted() {
    current = @span_at(@links.span, Int(id))
    result
      == (current.has(edition)
        or edition < current.first and any at in 0..@earlier.link.size {
          @earlier.link.value(at) == Int(id)
            and @span_at(@earlier.span, at) returns span
            and span.has(edition)
        })
  }

  latest = @span_at(@links.span, Int(id))
  if edition >= latest.first { return latest.has(edition) }
  for at in @earlier.link.partition_point(link => link < u32(id))..@earlier.link.size {
    if @earlier.link.get(at) != u32(id) { break }
    if @span_at(@earlier.span, at).has(edition) { return true }
  }

  false
}

spec fn Index.name_in_order(self, at: Int) -> Name? {
  if @names.by_words.get(at) returns id and @name(NameId(id)) returns name { name } else { none }
}

spec fn Index.has_names_in_order(self) -> Bool {
  every later in 0..@names.by_words.size {
    every at in 0..later {
      if @name_in_order(at) is some(a) and @name_in_order(later) is some(b) {
        (a.genus, a.species) <= (b.genus, b.species)
      }
    }
  }
}

spec fn Index.is_called(self, at: Int, genus: [u8], species: [u8]) -> Bool {
  @name_in_order(at) is some(name) and name.genus == genus and name.species == species
}

// Returns the names that have these words: one for each author who has used them.
pub fn Index.names_called(self, genus: [u8], species: [u8]) -> List<NameId> fails Damaged {
  claim if succeeds {
    every id in result {
      @name(id) returns name and name.genus == genus and name.species == species
    }
  }

  // If the names are in order, no author's is missed.
  claim if succeeds and @has_names_in_order() {
    every at in 0..@names.by_words.size {
      if @is_called(at, genus, species) { result.has(NameId(@names.by_words.get(at))) }
    }
  }

  first = @names.by_words.partition_point(id => {
    name = @name(NameId(id))
    (name.genus, name.species) < (genus, species)
  })

  prove first == 0
    or @name_in_order(first - 1) is some(name) and (name.genus, name.species) < (genus, species)
  prove first == @names.by_words.size
    or @name_in_order(first) is some(name) and (name.genus, name.species) >= (genus, species)
  prove if @has_names_in_order() {
    every at in 0..first { not @is_called(at, genus, species) }
  }

  var found = List<NameId>()
  for at in first..@names.by_words.size {
    invariant every done in first..at { found.has(NameId(@names.by_words.get(done))) }

    id = NameId(@names.by_words.get(at))
    name = @name(id)
    if name.genus != genus or name.species != species {
      prove @name_in_order(at) == name
      prove if @has_names_in_order() { (name.genus, name.species) > (genus, species) }
      prove if @has_names_in_order() {
        every later in at..@names.by_words.size { not @is_called(later, genus, species) }
      }

      break
    }

    found.push(id)
  }

  found
}

// A search for the links, of any edition, that have the name in `key`. `order` lists links by their
// values there, so the name's lie together.
data Search { order: Column, key: Column, name: NameId }

inline fn Index.search_from(self, name: NameId) -> Search {
  Search { order: @links.by_name, key: @links.name, name }
}

inline fn Index.search_to(self, name: NameId) -> Search {
  Search { order: @links.by_target, key: @links.target, name }
}

// Returns the position in `order` at which the name's links begin.
inline fn Search.first(self) -> Int fails Damaged {
  claim if succeeds and @order.is_sorted_by(@key) {
    every at in 0..@order.size { (at < result) == (@key.value(@order.value(at)) < Int(@name)) }
  }

  @order.partition_point(id => @key.get(id) < u32(@name))
}

// Returns none if the link at this position is another name's.
inline fn Search.link_at(self, at: Int) -> LinkId? fails Damaged {
  id = @order.get(at)
  if @key.get(id) == u32(@name) { LinkId(id) } else { none }
}

// Whether these are just the links that the search is for and that hold in the edition, provided
// that its `order` is in order.
spec fn Index.are_links_with(self, found: [Link], search: Search, edition: Edition) -> Bool {
  if search.order.is_sorted_by(search.key) {
    every link: Link {
      found.has(link) == any at in 0..search.order.size { @is_link_at(link, search, at, edition) }
    }
  }
}

spec fn Index.is_link_at(self, link: Link, search: Search, at: Int, edition: Edition) -> Bool {
  id = LinkId(u32(search.order.value(at)))
  search.key.value(Int(id)) == Int(search.name)
    and @holds(id, edition) returns true
    and @link(id) returns link
}

// Returns the name's own links in the edition. There are none if the edition doesn't list it.
pub fn Index.links_from(self, name: NameId, edition: Edition) -> List<Link> fails Damaged {
  claim if succeeds {
    every link in result { link.name == name }
  }

  claim if succeeds {
    @are_links_with(result, Search { order: @links.by_name, key: @links.name, name }, edition)
  }

  claim (succeeds and result.is_empty()) == @has_no_row(name, edition)

  @links_with(@search_from(name), edition)
}

// Returns the edition's synonym and partly links that lead to the name.
pub fn Index.links_to(self, name: NameId, edition: Edition) -> List<Link> fails Damaged {
  claim if succeeds {
    every link in result { link.target == name }
  }

  claim if succeeds {
    @are_links_with(result, Search { order: @links.by_target, key: @links.target, name }, edition)
  }

  @links_with(@search_to(name), edition)
}

// It's true just when `links_from` returns no links, as that claims.
pub spec fn Index.has_no_row(self, name: NameId, edition: Edition) -> Bool {
  @finds_none(Search { order: @links.by_name, key: @links.name, name }, edition)
}

// Whether the edition has a row for the name. This stops at the first, however many there are.
pub fn Index.lists(self, name: NameId, edition: Edition) -> Bool fails Damaged {
  claim if succeeds { result != @has_no_row(name, edition) }

  search = @search_from(name)
  for at in search.first()..search.order.size {
    id = search.link_at(at) else break
    if @holds(id, edition) { return true }
  }

  false
}

// Returns the latest edition that lists the name, and isn't after this one.
pub fn Index.last_listing(self, name: NameId, edition: Edition) -> Edition? fails Damaged {
  search = @search_from(name)
  var latest: Edition? = none
  for at in search.first()..search.order.size {
    if latest == edition { break }
    id = search.link_at(at) else break
    if @last_held(id, edition) is some(held) { latest = max(held, latest else held) }
  }

  latest
}

// Returns the latest edition in which the link holds, and that isn't after this one.
fn Index.last_held(self, id: LinkId, edition: Edition) -> Edition? fails Damaged {
  current = @span_at(@links.span, Int(id))
  if current.first <= edition { return min(current.last, edition) }

  var latest: Edition? = none
  for at in @earlier.link.partition_point(link => link < u32(id))..@earlier.link.size {
    if latest == edition or @earlier.link.get(at) != u32(id) { break }
    range = @span_at(@earlier.span, at)
    held = min(range.last, edition)
    if range.has(held) { latest = max(held, latest else held) }
  }

  latest
}

fn Index.links_with(self, search: Search, edition: Edition) -> List<Link> fails Damaged {
  claim if succeeds { @are_links_with(result, search, edition) }

  // This holds even if the links are out of order, and is why `lists` agrees with `links_from`.
  claim (succeeds and result.is_empty()) == @finds_none(search, edition)

  first = search.first()
  var found = List<Link>()
  for at in first..search.order.size {
    invariant every link: Link {
      found.has(link) == any done in first..at { @is_link_at(link, search, done, edition) }
    }

    invariant found.is_empty() == @none_holds(search, first, at, edition)

    id = search.link_at(at) else break
    if @holds(id, edition) { found.push(@link(id)) }
  }

  found
}

// Whether the search gets to the end of the name's links, and none of them holds in the edition.
spec fn Index.finds_none(self, search: Search, edition: Edition) -> Bool {
  search.first() returns first and any end in first..=search.order.size {
    (end == search.order.size or search.link_at(end) returns none)
      and @none_holds(search, first, end, edition)
  }
}

spec fn Index.none_holds(self, search: Search, first: Int, end: Int, edition: Edition) -> Bool {
  every at in first..end {
    search.link_at(at) returns some(id) and @holds(id, edition) returns false
  }
}
