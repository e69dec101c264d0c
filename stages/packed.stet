// Moves pixels of 1, 2 or 4 bits between their stored form and a byte each.

import masks
import cpu/simd
import cpu/simd512
import ../pixels/format { Order }
import ./bits { Run, write_shared, wrote_whole_bytes }
import ./block { Block }
import ./pass { Pass, Vector, map_groups }

// The lowest bit of a byte's pixel number `place`.
inline fn shift_of<depth>(place: Size, order: Order) -> Int {
  if order is :low_first { depth * place } else { 8 - depth - depth * place }
}

// A vector whose lane k has the lowest bit of pixel k, as it is in its own byte.
fn lowest_bits<depth>(order: Order) -> Vector {
  var bits: Vector = [0; 64]
  for k in 0..64 { bits[k] = u8(1) << shift_of<depth>(k % (8 / depth), order) }
  bits
}

const low_first_bits = [
  lowest_bits<1>(:low_first),
  lowest_bits<2>(:low_first),
  lowest_bits<4>(:low_first),
]

const high_first_bits = [
  lowest_bits<1>(:high_first),
  lowest_bits<2>(:high_first),
  lowest_bits<4>(:high_first),
]

// Unpacks every byte that has some of a row's pixels, and so the neighbors that share one too.
pub simd fn unpack<depth>(from: [u8], edit to: [u8], pass: Pass, order: Order) {
  spec source = pass.from.touched(pass.width * depth, pass.height)
  spec target = pass.to.block(8 / depth * source.size, pass.height)

  proved require source.fits(from.size), target.fits(to.size)
  claim never panics

  simd512.enable()
  var lowest: Vector = [0; 64]
  for k in 0..64 {
    lowest[k] = if order is :low_first {
      low_first_bits[depth / 2][k]
    } else {
      high_first_bits[depth / 2][k]
    }
  }

  in_bytes = pass.part(0, 0, (pass.from.lead + pass.width * depth + 7) / 8)
  map_groups<8 * depth, 1, 8 / depth>(
    from,
    edit to,
    in_bytes,
    is_backward: false,
    (bytes, _, _) => {
      var spread: Vector = [0; 64], pixels: Vector = [0; 64]
      for k in 0..64 { spread[k] = bytes[k * depth / 8] }
      for bit in 0..depth {
        for k in 0..64 {
          pixels[k] |= if spread[k] & (lowest[k] <<% bit) != 0 { u8(1) << bit } else { 0 }
        }
      }

      pixels
    },
  )
}

// Multiplying a byte's pixels by this, as one number, moves them all to its top byte.
inline fn gathering_factor<depth>(order: Order) -> u64 {
  var factor = u64(0)
  for place in 0..8 / depth {
    factor |= u64(1) << (8 * (7 - place) + shift_of<depth>(place, order))
  }

  factor
}

// The source needs 8 bytes to spare on each side of its rows, whose values make no difference.
pub simd fn pack<depth>(from: [u8], edit to: [u8], pass: Pass, order: Order) {
  spec count = pass.width * depth
  spec padded = Block { ..pass.source(1), start: pass.from.start - 8, size: pass.width + 16 }

  proved require count > 0,
    padded.fits(from.size),
    pass.to.touched(count, pass.height).fits(to.size)
  claim never panics
  claim pass.to.bits(count, pass.height).has_bit_changes(old to, to, order)

  simd512.enable()
  run = Run { start: pass.to.lead, end: pass.to.lead + pass.width * depth }
  skipped = run.start / depth
  mask = (u64.max_value() >> (64 - 64 / depth)) / 255 * ((u64(1) << depth) - 1)
  factor = if order is :low_first {
    gathering_factor<depth>(:low_first)
  } else {
    gathering_factor<depth>(:high_first)
  }

  write_shared(
    edit to,
    pass,
    run,
    order,
    byte => 8 / depth * byte - skipped,
    (row, x) => { u8(((from.load_le64(row + x) & mask) *% factor) >> 56) },
  )

  (first, past) = (run.first_whole(), run.past_whole())
  if first >= past { return }
  var places: Vector = [0; 64]
  flip: u8 = if order is :low_first { 0 } else { 7 }
  for k in 0..64 { places[k] = u8(k % 16) ^ flip }

  middle = pass.part(8 / depth * first - skipped, first, past - first)
  spec before = to
  map_groups<8 * depth, 8 / depth, 1>(from, edit to, middle, is_backward: false, (pixels, _, _) => {
    var bytes: Vector = [0; 64]
    if depth == 1 {
      ordered = simd.shuffle_u8x64(pixels, places)
      words = [masks.bitmask_x64(k => ordered[k] != 0); 8]
      for k in 0..8 { bytes.store_le64(8 * k, words[k]) }
    } else {
      var products: Vector = [0; 64]
      if depth == 2 {
        for k in 0..16 {
          products.store_le32(4 * k, (pixels.load_le32(4 * k) & 0x0303_0303) *% u32(factor >> 32))
        }
      } else {
        for k in 0..32 {
          products.store_le16(2 * k, (pixels.load_le16(2 * k) & 0x0f0f) *% u16(factor >> 48))
        }
      }

      for k in 0..64 { bytes[k] = products[(8 / depth * (k + 1) - 1) % 64] }
    }

    bytes
  })

  proof wrote_whole_bytes(pass.to, count, middle.target(1), old to, before, to, order)
}

// Packed rows are mirrored this many bytes at a time.
pub const mirror_chunk = 16

// Reverses the pixels of each row's whole chunks. So the target's rows have to be whole chunks too,
// and what followed the pixels in the last one then comes before them.
pub simd fn mirror_packed<depth>(from: [u8], edit to: [u8], pass: Pass) {
  spec taken = pass.from.touched(pass.width * depth, pass.height)
  spec given = pass.to.block(taken.size.round_up(mirror_chunk), pass.height)

  proved require taken.fits(from.size), given.fits(to.size)
  claim never panics

  size = (pass.from.lead + pass.width * depth + 7) / 8
  for y in 0..pass.height {
    proof taken.in_row(from.size, y, taken.row(y), size)
    proof given.in_row(to.size, y, given.row(y), given.size)
    (source, end) = (pass.from.at(y), pass.to.at(y) + size.round_up(mirror_chunk))
    for x in 0..size by mirror_chunk {
      var bytes = [u8(0); mirror_chunk], reversed = [u8(0); mirror_chunk]
      if source + x + mirror_chunk <= from.size {
        for k in 0..mirror_chunk { bytes[k] = from[source + x + k] }
      } else {
        bytes[..size - x].copy_from(from[source + x..source + size])
      }

      for k in 0..mirror_chunk {
        reversed[k] = reverse_pixels<depth>(bytes[mirror_chunk - 1 - k])
      }

      to[end - x - mirror_chunk..end - x].copy_from(reversed)
    }
  }
}

inline fn reverse_pixels<depth>(byte: u8) -> u8 {
  var pixels = (byte >> 4) | (byte <<% 4)
  if depth <= 2 { pixels = ((pixels >> 2) & 0x33) | ((pixels & 0x33) << 2) }
  if depth == 1 { pixels = ((pixels >> 1) & 0x55) | ((pixels & 0x55) << 1) }
  pixels
}
