// Writes the index file that index.stet describes and reads.
import crc
import ./catalog { Catalog, Words }
import ./column
import ./index
import ./layout { Jump }
import ./links { Link }
import ./packer { Packer }
import ./span { Edition, EditionBits }

// One table's texts come to more than a column can count.
pub data TooMuchText {}

pub fn encode(packer: Packer) -> List<u8> fails TooMuchText {
  require not packer.editions.is_empty()

  catalog = packer.catalog
  bits = span.bits_for(Edition(packer.editions.size - 1))
  var out = copy index.magic.bytes
  write_editions(edit out, packer)
  write_texts(edit out, catalog.genera)
  write_texts(edit out, catalog.species)
  write_texts(edit out, catalog.authors)
  write_names(edit out, catalog)
  write_links(edit out, catalog, bits)
  write_texts(edit out, packer.layout.gaps)
  write_jumps(edit out, packer.layout.jumps, bits)
  out.put_le32(crc.crc32c(0, out))
  out
}

fn write_editions(edit out: List<u8>, packer: Packer) {
  column.write(edit out, packer.editions.map(edition => u32(edition.year)))
  column.write(edit out, packer.editions.map(edition => edition.row_count))
  column.write(edit out, packer.editions.map(edition => edition.checksum))
  frames = packer.layout.frames
  column.write(edit out, frames.map(frame => frame.head))
  column.write(edit out, frames.map(frame => frame.tail))
  column.write(edit out, frames.map(frame => frame.line_ending))
  column.write(edit out, frames.map(frame => u32(frame.first_link)))
}

fn write_texts(edit out: List<u8>, texts: Words) fails TooMuchText {
  var ends = List<u32>(), end = 0
  for text, _ in texts {
    end += text.size
    ends.push(u32.of(end) else fail TooMuchText {})
  }

  column.write(edit out, ends)
  for text, _ in texts { out.extend(text) }
}

fn write_names(edit out: List<u8>, catalog: Catalog) {
  column.write(edit out, catalog.names.map((name, _) => name.genus))
  column.write(edit out, catalog.names.map((name, _) => name.species))
  column.write(edit out, catalog.names.map((name, _) => name.author))

  // Each word is compared as text only to rank it, and the names are then sorted by numbers.
  genus_ranks = ranks(catalog.genera)
  species_ranks = ranks(catalog.species)
  by_words = ordered_by(catalog.names.size, id => {
    name = catalog.names.key_at(id)
    Int(genus_ranks[name.genus]) * species_ranks.size + species_ranks[name.species]
  })

  column.write(edit out, by_words)
}

fn write_links(edit out: List<u8>, catalog: Catalog, bits: EditionBits) {
  links = catalog.links
  column.write(edit out, links.map((link, _) => u32(link.name)))
  column.write(edit out, links.map((link, _) => u32(Int(link.kind))))
  column.write(edit out, links.map((link, _) => u32(link.target)))
  column.write(edit out, catalog.latest_spans.map(latest => latest.pack(bits)))
  column.write(edit out, ordered_by(links.size, id => Int(links.key_at(id).name)))
  column.write(edit out, ordered_by(links.size, id => target_key(links.key_at(id))))

  earlier = catalog.earlier_spans.sorted_by(each => u32(each.link))
  column.write(edit out, earlier.map(each => u32(each.link)))
  column.write(edit out, earlier.map(each => each.span.pack(bits)))
}

fn write_jumps(edit out: List<u8>, jumps: [Jump], bits: EditionBits) {
  column.write(edit out, jumps.map(jump => u32(jump.after)))
  column.write(edit out, jumps.map(jump => jump.gap))
  column.write(edit out, jumps.map(jump => u32(jump.next)))
  column.write(edit out, jumps.map(jump => jump.span.pack(bits)))
}

// Nothing looks for a group's members, so links to a parent aren't listed by their target.
fn target_key(link: Link) -> Int? {
  if link.kind is :synonym | :partly { Int(link.target) } else { none }
}

// Returns each word's place in the order of their bytes.
fn ranks(words: Words) -> List<u32> {
  var order = List.filled_by(words.size, number => u32(number))
  order.sort_by(number => words.key_at(number)[..])
  var places = List.filled(words.size, u32(0))
  for place, number in order { places[number] = u32(place) }
  places
}

// Returns the numbers below `count` that have a key, in the order of their keys.
fn ordered_by(count: Size, key: fn(Int) -> Int?) -> List<u32> {
  claim every number in 0..count {
    if key(number) is not none {
      any each in result { each == number }
    }
  }

  claim every later in 0..result.size {
    every at in 0..later {
      key(result[at]) is some(a) and key(result[later]) is some(b) and a <= b
    }
  }

  var keyed = List<(Int, u32)>()
  for number in 0..count {
    invariant every pair in keyed { key(pair.1) == pair.0 }
    invariant every done in 0..number {
      if key(done) is not none {
        any pair in keyed { pair.1 == done }
      }
    }

    if key(number) is some(found) { keyed.push((found, u32(number))) }
  }

  keyed.sort_by_int(pair => pair.0)
  keyed.map(pair => pair.1)
}
