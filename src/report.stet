// The wording of what the commands print.
import ./column { Damaged }
import ./index { Index }

pub fn contents(index: Index) -> List<u8> fails Damaged {
  var out = List<u8>()
  for edition, year in index.years() {
    out.extend(
      "edition {year}: {Int(index.editions.row_count.get(edition)).with_noun("row", "rows")}\n"
    )
  }

  out.extend("genus words: {index.genera.count()}\n")
  out.extend("species words: {index.species.count()}\n")
  out.extend("authors: {index.authors.count()}\n")
  out.extend("names: {index.names.genus.size}\n")
  out.extend("links: {index.links.name.size}\n")
  out.extend("returns of a lapsed link: {index.earlier.link.size}\n")
  out.extend("jumps in row order: {index.jumps.after.size}\n")
  out
}
