// A column of numbers that all take the same few bits, and can be read where they lie.
//
//   4 bytes   how many numbers there are
//   1 byte    the width in bits of the largest, from 1 to 32
//   the rest  the numbers, lowest bit first, and zeros up to a whole byte
//   8 bytes   zeros, so that even the last number can be read with one 64-bit load
must not panic

import cursor/low_bits { number_at }

const header_size = 5
const padding = 8

// No width is 0, so a small file can't claim to hold a huge column.
type Width = Int where 1 <= it <= 32

// The index isn't as `pack` wrote it.
pub data Damaged {}

pub type Column { pub readonly size: u32, width: Width, bits: [u8] }
  where bits.size == packed_size(size, width)

fn packed_size(size: u32, width: Width) -> Size { (Int(size) * width + 7) / 8 + padding }

// The number at a position, read one bit at a time.
pub spec fn Column.value(self, position: Int) -> Int { number_at(@bits, position * @width, @width) }

pub spec fn Column.holds(self, values: [u32]) -> Bool {
  @size == values.size and every i in 0..values.size { @value(i) == values[i] }
}

pub spec fn Column.is_sorted(self) -> Bool {
  every later in 0..@size {
    every at in 0..later { @value(at) <= @value(later) }
  }
}

// Whether this column lists positions in `key` in the order of their values there.
pub spec fn Column.is_sorted_by(self, key: Column) -> Bool {
  every later in 0..@size {
    every at in 0..later { key.value(@value(at)) <= key.value(@value(later)) }
  }
}

// Whether the bytes are just a column of these numbers.
pub spec fn is_column_of(bytes: [u8], values: [u32]) -> Bool {
  if bytes.size < header_size { return false }
  width = Int(bytes[4])
  bytes.le32(0) is some(size)
    and size == values.size
    and 1 <= width <= 32
    and bytes.size == header_size + (size * width + 7) / 8 + padding
    and every i in 0..values.size {
      number_at(bytes, 8 * header_size + i * width, width) == values[i]
    }
}

pub fn write(edit out: List<u8>, values: [u32]) {
  require values.size <= u32.max_value()
  claim out.starts_with(old out) and is_column_of(out[old out.size..], values)

  width = width_for(values)
  out.put_le32(u32(values.size))
  out.push(u8(width))
  write_numbers(edit out, values, width)
  prove every i in 0..values.size {
    number_at(out[old out.size..], 8 * header_size + i * width, width) == values[i]
  } by {
    low_bits.slice_has_same_number(out, old out.size, out.size, 8 * header_size + i * width, width)
  }
}

fn width_for(values: [u32]) -> Width {
  claim every value in values { Int(value) < 1 << result }

  var all_bits = u32(1)
  for value in values { all_bits |= value }

  all_bits.bit_width()
}

fn write_numbers(edit out: List<u8>, values: [u32], width: Width) {
  require values.size <= u32.max_value()
  proved require every value in values { Int(value) < 1 << width }
  spec start = 8 * old out.size
  claim out.starts_with(old out)
    and out.size == old out.size + (values.size * width + 7) / 8 + padding
  claim every i in 0..values.size { number_at(out, start + i * width, width) == values[i] }

  // Bits are collected in a 64-bit word, and written 32 at a time.
  var pending = u64(0), pending_bits = 0
  for done, value in values {
    invariant 0 <= pending_bits < 32 and low_bits.is_clean_word(pending, pending_bits)
    invariant out.starts_with(old out) and 8 * out.size + pending_bits == start + done * width
    invariant every i in 0..done {
      low_bits.written_number(out, out.size, pending, start + i * width, width) == values[i]
    }

    spec (out_before, pending_before) = (out, pending)
    low_bits.append(edit out, edit pending, edit pending_bits, value, width)
    prove every i in 0..done {
      low_bits.written_number(out, out.size, pending, start + i * width, width) == values[i]
    } by {
      low_bits.matching_bits_give_same_number(
        out,
        out.size,
        pending,
        out_before,
        out_before.size,
        pending_before,
        start + done * width,
        start + i * width,
        width,
      )
    }
  }

  spec (unpadded, last_word) = (out, pending)
  low_bits.pad(edit out, edit pending, edit pending_bits)
  out.grow_by(padding, 0)

  prove every i in 0..values.size { number_at(out, start + i * width, width) == values[i] } by {
    low_bits.written_number_reads_back(
      out,
      unpadded,
      unpadded.size,
      last_word,
      start + i * width,
      width,
    )
  }
}

// Reads the column that begins at `at`, and moves `at` past it.
pub fn read(bytes: [u8], edit at: Size) -> Column fails Damaged {
  // Whatever comes before or after a column that `write` made, it's read back, to its very end.
  claim every end in old at..=bytes.size {
    every values: List<u32> {
      if is_column_of(bytes[old at..end], values) {
        succeeds and at == end and result.holds(values)
      }
    }
  }

  header = bytes.slice(at, at + header_size) else fail Damaged {}
  size = header.load_le32(0)
  width = Width.of(header[4]) else fail Damaged {}
  start = at + header_size
  end = start + packed_size(size, width)
  bits = bytes.slice(start, end) else fail Damaged {}

  at = end
  Column { size, width, bits }
}

// Every position comes from the index itself, so one that's out of range means that it's damaged.
pub inline fn Column.get(self, position: Int) -> u32 fails Damaged {
  claim succeeds == (0 <= position < @size)
  claim if succeeds { result == @value(position) }

  if not 0 <= position < @size { fail Damaged {} }
  first_bit = position * @width
  word = @bits.load_le64(first_bit / 8) >> (first_bit % 8)
  proof {
    low_bits.shifted_load_matches(@bits, first_bit)
    low_bits.field_is_number(word, @bits, first_bit, 0, @width)
  }

  u32.wrap(word & ((u64(1) << @width) - 1))
}

// Returns the first position whose value isn't `is_before`. Those that are have to come first.
pub fn Column.partition_point(self, is_before: fn(u32) -> Bool fails Damaged) -> Int fails Damaged {
  claim if succeeds {
    0 <= result <= @size
      and (result == 0 or is_before(@get(result - 1)))
      and (result == @size or not is_before(@get(result)))
  }

  var low = 0, high = Int(@size)
  while low < high {
    invariant low == 0 or is_before(@get(low - 1)) returns true
    invariant high == @size or is_before(@get(high)) returns false

    middle = low + (high - low) / 2
    if is_before(@get(middle)) { low = middle + 1 } else { high = middle }
  }

  low
}
