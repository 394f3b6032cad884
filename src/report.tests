import crc
import ./listing
import ./samples { edition, index_file }

// A checksum only catches accidents. These changes have theirs mended, so they reach the readers.
test "a forged index can't make a command panic, hang or list the wrong text" {
  set_time_limit(120s)
  editions = [
    edition(1900, "G; H in G; a in H; b in H"),
    edition(1910, "G; H in G; c in G; b in H; b partly c; a synonym-of b; a synonym-of c"),
    edition(1920, "G; H in G; a in H"),
  ]

  good = index_file(editions)
  for at in index.magic.size..good.size - 4 {
    for bit in 0..8 {
      var forged = copy good[..good.size - 4]
      forged[at] ^= u8(1) << bit
      forged.put_le32(crc.crc32c(0, forged))
      packed = index.open(forged) catch _ { continue }
      _ = contents(packed) catch _ { [] }
      for number in 0..=packed.newest {
        _ = resolution(packed, packed.names_called("a", ""), 1910, Edition(number)).text catch _ {
          []
        }

        text = listing.text_of(packed, Edition(number)) catch _ { continue }
        expect text == editions[number].bytes
      }
    }
  }
}
