// What a chip does to one priority.

part of priorities

// How many of a priority's top bits a chip implements. With none, it has a single level.
pub type Width = Int where 0 <= it <= 8

// Returns the level that a priority lands on. Its top `width` bits stay where they are, and the
// rest are cleared.
pub fn truncate(priority: u8, width: Width) -> u8 {
  claim every bit in 0..8 {
    bit_of(result, bit) == if bit >= 8 - width { bit_of(priority, bit) } else { 0 }
  }

  claim if width == 8 { result == priority }
  claim never panics

  priority & ~u8(Int(0xff) >> width)
}

spec fn bit_of(byte: u8, bit: Int) -> Int {
  require 0 <= bit < 8

  (byte >> bit) & 1
}
