// Runs of bits that needn't start or end at the edge of a byte.
//
// A position counts bits from the start of a buffer. Within a byte, it counts from the end that the
// format's order puts first.

import ../pixels/format { Order }

pub type BitOffset = Int where 0 <= it < 8

// A mask of the bits that a run of positions has in one of the bytes that it touches.
pub fn mask_of_run(start: Size, end: Size, byte: Size, order: Order) -> u8 {
  require start < 8 * byte + 8, end > 8 * byte
  claim result == bits_between(start, end, byte, order)

  first_bits(min(end - 8 * byte, 8), order) & ~first_bits(max(start - 8 * byte, 0), order)
}

fn first_bits(count: Int, order: Order) -> u8 {
  require 0 <= count <= 8
  claim result == bits_before(count, order)

  if order is :low_first { u8((1 << count) - 1) } else { u8.wrap(0xff00 >> count) }
}

// Takes the bits under a mask from one byte, and the rest from another.
pub fn blend(masked: u8, rest: u8, mask: u8) -> u8 {
  claim is_same_except(result, rest, mask)

  (masked & mask) | (rest & ~mask)
}

// Fills `to`, from its bit `lead` on, with the bits of `from` that begin at `start`. The source has
// to reach into the last byte of `to`. The bits before `lead`, and any past the source's end, are
// left with no meaning.
pub fn copy_bits(from: [u8], start: Size, edit to: [u8], lead: BitOffset, order: Order) {
  at = (start - lead).floor_div(8)
  shift = (start - lead).floor_mod(8)
  if shift == 0 { return to.copy_from(from[at..at + to.size]) }

  // Only the first and last bytes can straddle an end of the source.
  last = to.size - 1
  to[0] = straddle(from.get(at) else 0, from.get(at + 1) else 0, shift, order)
  to[last] = straddle(from.get(at + last) else 0, from.get(at + last + 1) else 0, shift, order)
  if last > 1 {
    shift_bytes(from[at + 1..at + last + 1], edit to[1..last], shift, order)
  }
}

simd fn shift_bytes(from: [u8], edit to: [u8], shift: BitOffset, order: Order) {
  require from.size == to.size + 1, shift > 0

  match order {
    :low_first => for i in 0..to.size { to[i] = straddle(from[i], from[i + 1], shift, :low_first) }
    :high_first => for i in 0..to.size {
      to[i] = straddle(from[i], from[i + 1], shift, :high_first)
    }
  }
}

// Returns the eight bits that begin `shift` bits into a pair of bytes.
inline fn straddle(first: u8, second: u8, shift: BitOffset, order: Order) -> u8 {
  require shift > 0

  match order {
    :low_first => (first >> shift) | (second <<% (8 - shift))
    :high_first => (first <<% shift) | (second >> (8 - shift))
  }
}

// Whether two buffers differ only in the bits from `start` up to `end`.
pub spec fn is_same_outside(a: [u8], b: [u8], start: Int, end: Int, order: Order) -> Bool {
  a.size == b.size and every i in 0..a.size {
    is_same_except(b[i], a[i], bits_between(start, end, i, order))
  }
}

pub spec fn is_same_except(a: u8, b: u8, mask: u8) -> Bool { a | mask == b | mask }

// A mask of those bits of a buffer's byte whose positions are from `start` up to `end`.
pub spec fn bits_between(start: Int, end: Int, byte: Int, order: Order) -> u8 {
  bits_before(end - 8 * byte, order) & ~bits_before(start - 8 * byte, order)
}

spec fn bits_before(offset: Int, order: Order) -> u8 {
  if offset <= 0 { return 0 }
  if offset >= 8 { return 0xff }
  masks: [u8; 7] = if order is :low_first {
    [0x01, 0x03, 0x07, 0x0f, 0x1f, 0x3f, 0x7f]
  } else {
    [0x80, 0xc0, 0xe0, 0xf0, 0xf8, 0xfc, 0xfe]
  }

  masks[offset - 1]
}
