// Copies rows as they are.

import cpu/simd512
import ./pass { Pass, map_groups }

// The block's width is in bytes.
pub simd fn copy_bytes(from: [u8], edit to: [u8], pass: Pass) {
  simd512.enable()
  if pass.width < 1024 {
    return map_groups<64, 1, 1>(from, edit to, pass, bytes => bytes)
  }

  for y in 0..pass.height {
    (at, place) = (pass.from.at(y), pass.to.at(y))
    to[place..place + pass.width].copy_from(from[at..at + pass.width])
  }
}
