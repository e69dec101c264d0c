// Moves pixels of 1, 2 or 4 bits between their stored form and a byte each.

import cpu/simd
import cpu/simd512
import ../pixels/format { Order }
import ./pass { Pass, Vector, map_groups }

// The lowest bit of a byte's pixel number `place`.
inline fn shift_of<depth>(place: Size, order: Order) -> Int {
  if order is :low_first { depth * place } else { 8 - depth - depth * place }
}

// A vector whose lane k has the lowest bit of pixel k, as it is in its own byte.
fn lowest_bits<depth>(order: Order) -> Vector {
  var bits: Vector = [0; 64]
  for k in 0..64 { bits[k] = u8(1) << shift_of<depth>(k % (8 / depth), order) }
  bits
}

const low_first_bits = [
  lowest_bits<1>(:low_first),
  lowest_bits<2>(:low_first),
  lowest_bits<4>(:low_first),
]

const high_first_bits = [
  lowest_bits<1>(:high_first),
  lowest_bits<2>(:high_first),
  lowest_bits<4>(:high_first),
]

// Unpacks every byte that has some of a row's pixels, and so the neighbors that share one too.
pub simd fn unpack<depth>(from: [u8], edit to: [u8], pass: Pass, order: Order) {
  simd512.enable()
  var lowest: Vector = [0; 64]
  for k in 0..64 {
    lowest[k] = if order is :low_first {
      low_first_bits[depth / 2][k]
    } else {
      high_first_bits[depth / 2][k]
    }
  }

  in_bytes = Pass { ..pass, width: (pass.from.lead + pass.width * depth + 7) / 8 }
  map_groups<8 * depth, 1, 8 / depth>(from, edit to, in_bytes, bytes => {
    var spread: Vector = [0; 64], pixels: Vector = [0; 64]
    for k in 0..64 { spread[k] = bytes[k * depth / 8] }
    for bit in 0..depth {
      for k in 0..64 {
        pixels[k] |= if spread[k] & (lowest[k] <<% bit) != 0 { u8(1) << bit } else { 0 }
      }
    }

    pixels
  })
}

// Packs rows into whole bytes. If a row's last byte isn't full, the rest of it has no meaning.
pub simd fn pack<depth>(from: [u8], edit to: [u8], pass: Pass, order: Order) {
  simd512.enable()
  in_bytes = Pass { ..pass, width: (pass.width * depth + 7) / 8 }
  var places: Vector = [0; 64]
  for k in 0..64 {
    places[k] = u8(k % 16) ^ if order is :low_first { 0 } else { 7 }
  }

  // Multiplying the bytes of two or four pixels, as one number, moves them all to its top byte.
  var factor = u32(0)
  for place in 0..min(8 / depth, 4) {
    factor |= u32(1) << (8 * (min(8 / depth, 4) - 1 - place) + shift_of<depth>(place, order))
  }

  map_groups<8 * depth, 8 / depth, 1>(from, edit to, in_bytes, pixels => {
    var bytes: Vector = [0; 64]
    if depth == 1 {
      ordered = simd.shuffle_u8x64(pixels, places)
      var bits = u64(0)
      for k in 0..64 {
        bits |= if ordered[k] != 0 { u64(1) << k } else { 0 }
      }

      bytes.store_le64(0, bits)
    } else if depth == 2 {
      var fours = [u32(0); 16]
      for k in 0..16 { fours[k] = (pixels.load_le32(4 * k) & 0x0303_0303) *% factor }
      for k in 0..16 { bytes[k] = u8(fours[k] >> 24) }
    } else {
      var pairs = [u16(0); 32]
      for k in 0..32 {
        pairs[k] = (pixels.load_le16(2 * k) & 0x0f0f) *% u16.wrap(factor)
      }

      for k in 0..32 { bytes[k] = u8(pairs[k] >> 8) }
    }

    bytes
  })
}
