// Copies rows as they are.

import cpu/simd512
import ./pass { Pass, each_start }

// The block's width is in bytes.
pub simd fn copy_bytes(from: [u8], edit to: [u8], pass: Pass) {
  simd512.enable()
  match pass.width {
    1..=3 => copy_groups<1>(from, edit to, pass)
    4..=7 => copy_groups<4>(from, edit to, pass)
    8..=15 => copy_groups<8>(from, edit to, pass)
    16..=31 => copy_groups<16>(from, edit to, pass)
    32..=63 => copy_groups<32>(from, edit to, pass)
    64..=1023 => copy_groups<64>(from, edit to, pass)
    else => for y in 0..pass.height {
      (at, place) = (pass.from.at(y), pass.to.at(y))
      to[place..place + pass.width].copy_from(from[at..at + pass.width])
    }
  }
}

inline fn copy_groups<n>(from: [u8], edit to: [u8], pass: Pass) {
  for y in 0..pass.height {
    (at, place) = (pass.from.at(y), pass.to.at(y))
    each_start<n>(pass.width, x => to[place + x..place + x + n].copy_from(from[at + x..at + x + n]))
  }
}
