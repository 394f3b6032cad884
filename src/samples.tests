// Editions for tests.
import ./encoder
import ./index { Index }
import ./links { NameId }
import ./packer { Packer }

// Makes an edition from rows in a short form, such as "G; a in G; b synonym-of a". Every author is
// Holt, unless the name has one of its own, as in "a/Marsh". An underscore stands for a space.
pub fn edition(year: Int, rows: Str) -> Text {
  var text = "edition {year}\n"
  for row in rows.split(';') {
    match row.words().list() {
      [] => {}
      [name] => text.add("{columns(name)}\n")
      [name, link, target] => text.add("{columns(name)}\t{link}\t{columns(target)}\n")
      else => panic("a row has one word or three")
    }
  }

  text
}

fn columns(name: Str) -> Text {
  (words, author) = name.cut('/')
  "{words.replace("_", " ")}\t{author else "Holt"}"
}

pub fn packed(editions: [Text]) -> Packer {
  var packer = Packer.new()
  for text in editions { packer = packer.with_edition(text.bytes) }
  packer
}

pub fn index_file(editions: [Text]) -> List<u8> { encoder.encode(packed(editions)) }

// Packs editions whose rows are in that short form. The first is of 1900.
pub fn history_file(editions: [Text], years_apart: Int = 10) -> List<u8> {
  dated_file(editions, List.filled_by(editions.size, number => 1900 + years_apart * number))
}

// The same, with a year given for each edition.
pub fn dated_file(editions: [Text], years: [Int]) -> List<u8> {
  index_file(List.filled_by(editions.size, number => edition(years[number], editions[number])))
}

// Returns the editions of a history that has bars between them, such as "a | b; a synonym-of b".
pub fn between_bars(history: Str) -> List<Text> { history.split('|').map(rows => copy rows) }

// Returns the number of a name that's in `edition`'s short form.
pub fn id_of(index: Index, name: Str) -> NameId? {
  index.names_called(name.cut('/').0, "").first_where(id => short_form(index, id) == name)
}

pub fn short_form(index: Index, id: NameId) -> Text {
  var text = List<u8>()
  index.name(id).write(edit text, '/')
  text.utf8_lossy().trim_suffix("/Holt").replace(" ", "_")
}

// Returns the names' short forms in order, with spaces between them.
pub fn short_forms(index: Index, ids: [NameId]) -> Text {
  ids.map(id => short_form(index, id)).sorted().join(" ")
}
