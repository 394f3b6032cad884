// A range of editions, and its packed form. Editions are numbered from 0, oldest first.
must not panic

// There's at most one edition for each year from 1 to 9999.
pub type Edition = u16 where it < 9999

// How many bits an index gives to one edition's number.
pub type EditionBits = Int where 0 <= it <= 14

// Both ends are included.
pub data Span { first: Edition, last: Edition }

pub fn Span.only(edition: Edition) -> Span { Span { first: edition, last: edition } }

pub fn Span.has(self, edition: Edition) -> Bool { @first <= edition <= @last }

// Whether the span can be stretched to this edition without passing over another.
pub fn Span.ends_just_before(self, edition: Edition) -> Bool { Int(@last) + 1 == edition }

// Returns the fewest bits that can hold every edition up to this one.
pub fn bits_for(newest: Edition) -> EditionBits {
  claim Int(newest) < 1 << result

  newest.bit_width()
}

pub fn Span.pack(self, bits: EditionBits) -> u32 {
  require Int(@first) < 1 << bits, Int(@last) < 1 << bits
  claim Span.unpack(result, bits) == self

  (u32(@first) << bits) | u32(@last)
}

// Returns none if either end is beyond any possible edition.
pub fn Span.unpack(packed: u32, bits: EditionBits) -> Span? {
  first = try Edition.of(packed >> bits)
  last = try Edition.of(packed & ((u32(1) << bits) - 1))
  Span { first, last }
}

expect Span { first: 2, last: 5 }.pack(bits_for(7)) == 0b010_101
expect Span.only(0).pack(bits_for(0)) == 0
expect Span.unpack(Span.only(9998).pack(bits_for(9998)), 14) == Span.only(9998)
