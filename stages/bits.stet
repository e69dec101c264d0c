// Copies rows of bits that needn't start or end at the edge of a byte.
//
// A position counts bits from the start of a row's first byte. Within a byte, it counts from the
// end that the format's order puts first.

import cpu/simd512
import ../pixels/format { Order }
import ./pass { BitOffset, Distance, Pass, Vector, each_group, load, store }
import ./slices { copy_bytes }

// The bits that each of the target's rows is given.
pub data Run { start: BitOffset, end: Size } where start < end

// The run's whole bytes are from `first_whole` up to `past_whole`, if there are any.
pub inline fn Run.first_whole(self) -> Size { (@start + 7) / 8 }
pub inline fn Run.past_whole(self) -> Size { @end / 8 }

// Writes the bytes at the ends of each row that are shared with its neighbors. `source_of` says
// where one of them comes from, which is the same for each row, and `value` gets it from a row.
pub inline fn write_shared<Source: Plain>(
  edit to: [u8],
  pass: Pass,
  run: Run,
  order: Order,
  source_of: fn(Size) -> Source,
  value: fn(Int, Source) -> u8,
) {
  // Reading a device's memory is slow, so it's only done where a byte is shared.
  if run.start == 0 and run.end % 8 == 0 { return }

  left = if run.start > 0 { 0 } else { run.past_whole() }
  right = if run.end % 8 > 0 { run.past_whole() } else { 0 }
  for byte in left..=right by max(right - left, 1) {
    (source, mask) = (source_of(byte), mask_of_run(run.start, run.end, byte, order))
    for y in 0..pass.height {
      place = pass.to.at(y) + byte
      to[place] = blend(value(pass.from.at(y), source), to[place], mask)
    }
  }
}

// Copies the first `count` bits of each row.
pub fn copy_bits(from: [u8], edit to: [u8], pass: Pass, count: Size, order: Order) {
  run = Run { start: pass.to.lead, end: pass.to.lead + count }
  offset = pass.from.lead - run.start

  // A byte that is off either end of the source's row would only give bits outside the run.
  last = (pass.from.lead + count - 1) / 8
  write_shared(
    edit to,
    pass,
    run,
    order,
    byte => {
      straddle = Straddle(8 * byte + offset, order)
      Straddle { ..straddle, high: straddle.high.clamp(0, last), low: straddle.low.clamp(0, last) }
    },
    (row, straddle) => {
      u8.wrap(
        ((u32(from[row + straddle.high]) << 8) | from[row + straddle.low]) >> (8 - straddle.shift)
      )
    },
  )

  (first, past) = (run.first_whole(), run.past_whole())
  if first >= past { return }
  middle = pass.part((8 * first + offset) >> 3, first, past - first)
  if offset == 0 {
    copy_bytes(from, edit to, middle)
  } else {
    shift_bytes(from, edit to, middle, Straddle(offset & 7, order))
  }
}

// How to get eight bits that may lie across two bytes: one gives the result's high bits, by a shift
// to the left, and the other its low bits.
data Straddle { high: Distance, low: Distance, shift: Shift }
type Shift = Int where 0 <= it <= 8

inline fn Straddle.new(position: Int, order: Order) -> Straddle {
  (byte, offset) = (position >> 3, position & 7)
  match order {
    :high_first => Straddle { high: byte, low: byte + 1, shift: offset }
    :low_first => Straddle { high: byte + 1, low: byte, shift: 8 - offset }
  }
}

simd fn shift_bytes(from: [u8], edit to: [u8], pass: Pass, straddle: Straddle) {
  require 0 < straddle.shift < 8

  simd512.enable()
  each_group<64, 1, 1>(pass, is_backward: false, (at, place, count) => {
    (high, low) = (load(from, at + straddle.high, count), load(from, at + straddle.low, count))
    var bytes: Vector = [0; 64]
    for k in 0..64 {
      bytes[k] = (high[k] <<% straddle.shift) | (low[k] >> (8 - straddle.shift))
    }

    store(edit to, place, count, bytes)
  })
}

// A mask of the bits that a run of positions has in one of the bytes that it touches.
fn mask_of_run(start: Size, end: Size, byte: Size, order: Order) -> u8 {
  require start < 8 * byte + 8, end > 8 * byte
  claim result == bits_between(start, end, byte, order)

  first_bits(min(end - 8 * byte, 8), order) & ~first_bits(max(start - 8 * byte, 0), order)
}

fn first_bits(count: Int, order: Order) -> u8 {
  require 0 <= count <= 8
  claim result == bits_before(count, order)

  if order is :low_first { u8((1 << count) - 1) } else { u8.wrap(0xff00 >> count) }
}

// Takes the bits under a mask from one byte, and the rest from another.
fn blend(masked: u8, rest: u8, mask: u8) -> u8 {
  claim is_same_except(result, rest, mask)

  (masked & mask) | (rest & ~mask)
}

spec fn is_same_except(a: u8, b: u8, mask: u8) -> Bool { a | mask == b | mask }

// A mask of those bits of a buffer's byte whose positions are from `start` up to `end`.
spec fn bits_between(start: Int, end: Int, byte: Int, order: Order) -> u8 {
  bits_before(end - 8 * byte, order) & ~bits_before(start - 8 * byte, order)
}

spec fn bits_before(offset: Int, order: Order) -> u8 {
  if offset <= 0 { return 0 }
  if offset >= 8 { return 0xff }
  masks: [u8; 7] = if order is :low_first {
    [0x01, 0x03, 0x07, 0x0f, 0x1f, 0x3f, 0x7f]
  } else {
    [0x80, 0xc0, 0xe0, 0xf0, 0xf8, 0xfc, 0xfe]
  }

  masks[offset - 1]
}
