// Reverses the order of a row's pixels.

import ../pixels/format { Depth }

// Writes the pixels of `from` to `to`, last first. Byte order and bit order make no difference.
pub simd fn reverse_pixels(from: [u8], edit to: [u8], depth: Depth) {
  require from.size == to.size

  size = to.size
  match depth {
    1 => for i in 0..size {
      to[i] = swap_bits(swap_pairs(swap_halves(from[size - 1 - i])))
    }
    2 => for i in 0..size { to[i] = swap_pairs(swap_halves(from[size - 1 - i])) }
    4 => for i in 0..size { to[i] = swap_halves(from[size - 1 - i]) }
    8 => reverse_groups<1>(from, edit to)
    16 => reverse_groups<2>(from, edit to)
    24 => reverse_groups<3>(from, edit to)
    else => reverse_groups<4>(from, edit to)
  }
}

inline fn swap_halves(byte: u8) -> u8 { (byte >> 4) | (byte <<% 4) }
inline fn swap_pairs(byte: u8) -> u8 { ((byte >> 2) & 0x33) | ((byte & 0x33) << 2) }
inline fn swap_bits(byte: u8) -> u8 { ((byte >> 1) & 0x55) | ((byte & 0x55) << 1) }

inline fn reverse_groups<bytes>(from: [u8], edit to: [u8]) {
  require from.size == to.size

  count = to.size / bytes
  for i in 0..count {
    for k in 0..bytes { to[bytes * i + k] = from[bytes * (count - 1 - i) + k] }
  }
}
