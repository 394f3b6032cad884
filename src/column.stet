// A column of numbers that all take the same few bits, and can be read where they lie.
//
//   4 bytes   how many numbers there are
//   1 byte    the width in bits of the largest, from 1 to 32
//   the rest  the numbers, lowest bit first, and zeros up to a whole byte
//   8 bytes   zeros, so that even the last number can be read with one 64-bit load
must not panic

const header_size = 5
const padding = 8

// No width is 0, so a small file can't claim to hold a huge column.
type Width = Int where 1 <= it <= 32

// The index isn't as `pack` wrote it.
pub data Damaged {}

pub type Column { pub readonly size: u32, width: Width, bits: [u8] }
  where bits.size == packed_size(size, width)

fn packed_size(size: u32, width: Width) -> Size { (Int(size) * width + 7) / 8 + padding }

pub fn write(edit out: List<u8>, values: [u32]) {
  require values.size <= u32.max_value()

  var all_bits = u32(1)
  for value in values { all_bits |= value }
  width = all_bits.bit_width()
  out.put_le32(u32(values.size))
  out.push(u8(width))

  // Bits are collected in a 64-bit word, and written 32 at a time.
  var pending = u64(0), pending_bits = 0
  for value in values {
    pending |= u64(value) << pending_bits
    pending_bits += width
    if pending_bits >= 32 {
      out.put_le32(u32.wrap(pending))
      pending >>= 32
      pending_bits -= 32
    }
  }

  out.extend(pending.le_bytes()[..(pending_bits + 7) / 8])
  out.grow_by(padding, 0)
}

// Reads the column that begins at `at`, and moves `at` past it.
pub fn read(bytes: [u8], edit at: Size) -> Column fails Damaged {
  header = bytes.slice(at, at + header_size) else fail Damaged {}
  size = header.load_le32(0)
  width = Width.of(header[4]) else fail Damaged {}
  start = at + header_size
  end = start + packed_size(size, width)
  bits = bytes.slice(start, end) else fail Damaged {}
  at = end
  Column { size, width, bits }
}

// Every position comes from the index itself, so one that's out of range means that it's damaged.
pub inline fn Column.get(self, position: Int) -> u32 fails Damaged {
  claim succeeds == (0 <= position < @size)

  if not 0 <= position < @size { fail Damaged {} }
  first_bit = position * @width
  word = @bits.load_le64(first_bit / 8) >> (first_bit % 8)
  u32.wrap(word & ((u64(1) << @width) - 1))
}

// Returns the first position whose value isn't `is_before`. Those that are have to come first.
pub fn Column.partition_point(self, is_before: fn(u32) -> Bool fails Damaged) -> Int fails Damaged {
  var low = 0, high = Int(@size)
  while low < high {
    middle = low + (high - low) / 2
    if is_before(@get(middle)) { low = middle + 1 } else { high = middle }
  }

  low
}
