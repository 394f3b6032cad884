// Finds a label's readings, which are the checklist's names that it may mean.
import ./checklist
import ./column { Damaged }
import ./index { Index }
import ./links { NameId }

const author_spaces = ascii_set(" (),.\"")

// `words` are folded, and don't include `year`, which is a last word of four digits.
data Author { words: List<u8>, year: Int? }

data Entry { key: List<u8>, name: NameId, author_year: Int? }

// Each list has every name, in the order of its key. A key has the genus word last, so the names
// that fit a shortened genus are neighbors, however many others share their species word.
pub type Lexicon { by_words: List<Entry>, by_words_and_author: List<Entry> }

pub fn Lexicon.new(index: Index) -> Lexicon fails Damaged {
  var by_words = List<Entry>(), by_words_and_author = List<Entry>()
  for number in 0..index.names.genus.size {
    name = NameId(u32(number))
    written = index.name(name)
    (genus, species) = (written.genus.lower_ascii(), written.species.lower_ascii())
    author = parse_author(written.author)
    author_year = author.year
    by_words.push(Entry { key: key_of(genus, species, ""), name, author_year })
    by_words_and_author.push(Entry { key: key_of(genus, species, author.words), name, author_year })
  }

  by_words.sort_by(entry => entry.key[..])
  by_words_and_author.sort_by(entry => entry.key[..])
  Lexicon { by_words, by_words_and_author }
}

spec fn is_exact(index: Index, id: NameId, name: [u8], author: [u8]) -> Bool {
  parts = checklist.split_words(name)
  index.names_called(parts.0, parts.1) returns called
    and called.has(id)
    and (author.is_empty() or index.name(id) returns listed and listed.author == author)
}

// `author` is empty if the label has none.
pub fn Lexicon.readings(self, index: Index, name: [u8], author: [u8]) -> List<NameId>
    fails Damaged {
  // If `trace` would take the label as it's written, these are just the names that it follows.
  claim if succeeds and any id: NameId { is_exact(index, id, name, author) } {
    every id: NameId { result.has(id) == is_exact(index, id, name, author) }
  }

  (genus, species) = checklist.split_words(name)
  called = index.names_called(genus, species)
  exact = called.filter(id => author.is_empty() or index.name(id).author == author)
  if exact.is_empty() { @fitting(name, parse_author(author)) } else { exact }
}

// Whether the name fits one by any author.
pub fn Lexicon.has_name(self, name: [u8]) -> Bool { not search(@by_words, name, "").is_empty() }

fn Lexicon.fitting(self, name: [u8], author: Author) -> List<NameId> {
  if author.words.is_empty() and author.year is none {
    return search(@by_words, name, "").map(entry => entry.name)
  }

  search(@by_words_and_author, name, author.words).filter_map(entry => {
    if years_agree(author.year, entry.author_year) { entry.name } else { none }
  })
}

fn years_agree(one: Int?, other: Int?) -> Bool { one is none or other is none or one == other }

// Returns the entries that fit a label's name, and whose keys have these words for the author.
fn search(entries: [Entry], name: [u8], author: [u8]) -> [Entry] {
  prefix = key_prefix(name, author)
  rest = entries[entries.partition_point(entry => entry.key < prefix)..]
  rest[..rest.partition_point(entry => entry.key.starts_with(prefix))]
}

fn key_prefix(name: [u8], author: [u8]) -> List<u8> {
  words = folded_words(name, " ").join(" ")
  (genus, species) = checklist.split_words(words)
  if genus.strip_suffix(".") is some(initials) and not species.is_empty() {
    open_key(initials, species, author)
  } else {
    key_of(genus, species, author)
  }
}

// Neither a name nor a cell can hold a tab, so one ends each part.
fn key_of(genus: [u8], species: [u8], author: [u8]) -> List<u8> {
  open_key(genus, species, author) + ['\t']
}

// Returns the start of every key whose genus word begins with these initials.
fn open_key(initials: [u8], species: [u8], author: [u8]) -> List<u8> {
  concat([species, "\t", author, "\t", initials])
}

fn parse_author(text: [u8]) -> Author {
  var words = folded_words(text, author_spaces)
  year = if words.last() is some(last) and last.size == 4 { last.parse_digits(10) } else { none }
  if year is not none { _ = words.pop() }
  Author { words: words.join(" "), year }
}

// Returns the words between the spaces, with A to Z in lower case.
fn folded_words(text: [u8], spaces: AsciiSet) -> List<List<u8>> {
  text.split_in(spaces).filter(word => not word.is_empty()).map(word => word.lower_ascii())
}
