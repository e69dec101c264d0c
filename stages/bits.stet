// Copies rows of bits that needn't start or end at the edge of a byte. This is the only stage that
// writes a byte which the rectangle shares with its neighbors.
//
// A position counts bits from the start of a row's first byte. Within a byte, it counts from the
// end that the format's order puts first.

import cpu/simd512
import ../pixels/format { Order }
import ./pass { BitOffset, Pass, Rows, Vector, each_group, load, store }
import ./slices { copy_bytes }

// Copies the first `count` bits of each row.
pub fn copy_bits(from: [u8], edit to: [u8], pass: Pass, count: Size, order: Order) {
  require count > 0

  // The target's whole bytes are from `first` up to `past`.
  (start, end) = (pass.to.lead, pass.to.lead + count)
  (first, past) = ((start + 7) / 8, end / 8)
  if first < past {
    straddle = Straddle(pass.from.lead + 8 * first - start, order)
    middle = Pass {
      ..pass,
      from: Rows { ..pass.from, start: pass.from.start + min(straddle.high, straddle.low) },
      to: Rows { ..pass.to, start: pass.to.start + first },
      width: past - first,
    }

    if pass.from.lead == start {
      copy_bytes(from, edit to, middle)
    } else {
      shift_bytes(from, edit to, middle, straddle)
    }
  }

  if first > 0 { copy_shared(from, edit to, pass, count, 0, order) }
  if end % 8 > 0 and past >= first { copy_shared(from, edit to, pass, count, past, order) }
}

// How to get eight bits that may lie across two bytes: one gives the result's high bits, by a shift
// to the left, and the other its low bits.
data Straddle { high: Int, low: Int, shift: Shift }
type Shift = Int where 0 <= it <= 8

inline fn Straddle.new(position: Int, order: Order) -> Straddle {
  (byte, offset) = (position >> 3, position & 7)
  match order {
    :high_first => Straddle { high: byte, low: byte + 1, shift: offset }
    :low_first => Straddle { high: byte + 1, low: byte, shift: 8 - offset }
  }
}

simd fn shift_bytes(from: [u8], edit to: [u8], pass: Pass, straddle: Straddle) {
  require 0 < straddle.shift < 8

  simd512.enable()
  to_high = Int(straddle.high > straddle.low)
  each_group<64, 1, 1>(pass, (at, place, count) => {
    (high, low) = (load(from, at + to_high, count), load(from, at + 1 - to_high, count))
    var bytes: Vector = [0; 64]
    for k in 0..64 {
      bytes[k] = (high[k] <<% straddle.shift) | (low[k] >> (8 - straddle.shift))
    }

    store(edit to, place, count, bytes)
  })
}

// Writes one byte of each of the target's rows, of which only some bits belong to the copy.
inline fn copy_shared(
  from: [u8],
  edit to: [u8],
  pass: Pass,
  count: Size,
  byte: Size,
  order: Order,
) {
  mask = mask_of_run(pass.to.lead, pass.to.lead + count, byte, order)
  straddle = Straddle(pass.from.lead + 8 * byte - pass.to.lead, order)

  // A byte that is off either end of the source's row would only give bits outside the mask.
  last = (pass.from.lead + count - 1) / 8
  (high, low) = (straddle.high.clamp(0, last), straddle.low.clamp(0, last))
  for y in 0..pass.height {
    (at, place) = (pass.from.at(y), pass.to.at(y) + byte)
    pair = (u32(from[at + high]) << 8) | from[at + low]
    to[place] = blend(u8.wrap(pair >> (8 - straddle.shift)), to[place], mask)
  }
}

// A mask of the bits that a run of positions has in one of the bytes that it touches.
fn mask_of_run(start: Size, end: Size, byte: Size, order: Order) -> u8 {
  require start < 8 * byte + 8, end > 8 * byte
  claim result == bits_between(start, end, byte, order)

  first_bits(min(end - 8 * byte, 8), order) & ~first_bits(max(start - 8 * byte, 0), order)
}

fn first_bits(count: Int, order: Order) -> u8 {
  require 0 <= count <= 8
  claim result == bits_before(count, order)

  if order is :low_first { u8((1 << count) - 1) } else { u8.wrap(0xff00 >> count) }
}

// Takes the bits under a mask from one byte, and the rest from another.
fn blend(masked: u8, rest: u8, mask: u8) -> u8 {
  claim is_same_except(result, rest, mask)

  (masked & mask) | (rest & ~mask)
}

spec fn is_same_except(a: u8, b: u8, mask: u8) -> Bool { a | mask == b | mask }

// A mask of those bits of a buffer's byte whose positions are from `start` up to `end`.
spec fn bits_between(start: Int, end: Int, byte: Int, order: Order) -> u8 {
  bits_before(end - 8 * byte, order) & ~bits_before(start - 8 * byte, order)
}

spec fn bits_before(offset: Int, order: Order) -> u8 {
  if offset <= 0 { return 0 }
  if offset >= 8 { return 0xff }
  masks: [u8; 7] = if order is :low_first {
    [0x01, 0x03, 0x07, 0x0f, 0x1f, 0x3f, 0x7f]
  } else {
    [0x80, 0xc0, 0xe0, 0xf0, 0xf8, 0xfc, 0xfe]
  }

  masks[offset - 1]
}
