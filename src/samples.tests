// Editions for tests.
import ./encoder
import ./packer { Packer }

// Makes an edition from rows in a short form, such as "G; a in G; b synonym-of a". Every author is
// Holt, unless the name has one of its own, as in "a/Marsh". An underscore stands for a space.
pub fn edition(year: Int, rows: Str) -> Text {
  var text = "edition {year}\n"
  for row in rows.split(';') {
    match row.words().list() {
      [] => {}
      [name] => text.add("{columns(name)}\n")
      [name, link, target] => text.add("{columns(name)}\t{link}\t{columns(target)}\n")
      else => panic("a row has one word or three")
    }
  }

  text
}

fn columns(name: Str) -> Text {
  (words, author) = name.cut('/')
  "{words.replace("_", " ")}\t{author else "Holt"}"
}

pub fn packed(editions: [Text]) -> Packer {
  var packer = Packer.new()
  for text in editions { packer = packer.with_edition(text) }
  packer
}

pub fn index_file(editions: [Text]) -> List<u8> { encoder.encode(packed(editions)) }
