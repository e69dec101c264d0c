// Copies rows as they are.

import cpu/simd512
import ./pass { Pass, each_start }

// The block's width is in bytes.
pub simd fn copy_bytes(from: [u8], edit to: [u8], pass: Pass) {
  proved require pass.source(1).fits(from.size), pass.target(1).fits(to.size)
  claim never panics
  claim pass.target(1).has_changes(old to, to)

  simd512.enable()
  match pass.width {
    1..=3 => copy_groups<1>(from, edit to, pass)
    4..=7 => copy_groups<4>(from, edit to, pass)
    8..=15 => copy_groups<8>(from, edit to, pass)
    16..=31 => copy_groups<16>(from, edit to, pass)
    32..=63 => copy_groups<32>(from, edit to, pass)
    64..=1023 => copy_groups<64>(from, edit to, pass)
    else => for y in 0..pass.height {
      (at, place) = (pass.from.at(y), pass.to.at(y))
      proof pass.source(1).in_row(from.size, y, at, pass.width)
      proof pass.target(1).in_row(to.size, y, place, pass.width)
      to[place..place + pass.width].copy_from(from[at..at + pass.width])
    }
  }
}

inline fn copy_groups<n>(from: [u8], edit to: [u8], pass: Pass) {
  proved require pass.source(1).fits(from.size), pass.target(1).fits(to.size), pass.width >= n
  claim never panics
  claim pass.target(1).has_changes(old to, to)

  for y in 0..pass.height {
    (at, place) = (pass.from.at(y), pass.to.at(y))
    each_start<n>(pass.width, x => {
      proof pass.source(1).in_row(from.size, y, at + x, n)
      proof pass.target(1).in_row(to.size, y, place + x, n)
      to[place + x..place + x + n].copy_from(from[at + x..at + x + n])
    })
  }
}
