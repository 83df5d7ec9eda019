// Counts of bits and of places, for numbers of any size.

import big { Integer }

// No Integer has more bits than this.
pub const all_bits = 1 << 54

pub type Bits = Int where 1 <= it <= all_bits

// A shift in either direction.
pub type Places = Int where -(1 << 56) <= it <= 1 << 56

pub fn bit_length(n: Integer) -> Int { n.magnitude.bit_length() }

pub fn to_places(n: Integer) -> Places {
  if n.to_int() is some(small) and Places.of(small) is some(places) { return places }
  panic("memory runs out before a number has 2^56 binary places")
}
