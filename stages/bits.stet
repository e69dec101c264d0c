// Copies rows of bits that needn't start or end at the edge of a byte.
//
// A position counts bits from the start of a row's first byte. Within a byte, it counts from the
// end that the format's order puts first.

import cpu/simd512
import ../pixels/format { Order }
import ./block { Block, bit_of, is_same_outside }
import ./pass { BitOffset, ByteOffset, Pass, Rows, Vector, each_group, load, store }
import ./slices { copy_bytes }

// The bits that each of the target's rows is given.
pub data Run { start: BitOffset, end: Size } where start < end

// The run's whole bytes are from `first_whole` up to `past_whole`, if there are any.
pub inline fn Run.first_whole(self) -> Size { (@start + 7) / 8 }
pub inline fn Run.past_whole(self) -> Size { @end / 8 }

// Writes the bytes at the ends of each row that are shared with its neighbors. `source_of` says
// where one of them comes from, which is the same for each row, and `value` gets it from a row.
pub inline fn write_shared<Source: Plain>(
  edit to: [u8],
  pass: Pass,
  run: Run,
  order: Order,
  source_of: fn(Size) -> Source,
  value: fn(Int, Source) -> u8,
) {
  spec count = run.end - run.start
  spec target = pass.to.bits(count, pass.height)

  proved require run.start == pass.to.lead, pass.to.touched(count, pass.height).fits(to.size)
  claim target.has_bit_changes(old to, to, order)

  // Reading a device's memory is slow, so it's only done where a byte is shared.
  if run.start == 0 and run.end % 8 == 0 { return }

  left = if run.start > 0 { 0 } else { run.past_whole() }
  right = if run.end % 8 > 0 { run.past_whole() } else { 0 }
  ends = [
    (left, source_of(left), mask_of_run(run.start, run.end, left, order)),
    (right, source_of(right), mask_of_run(run.start, run.end, right, order)),
  ]

  // A row's two ends are written together, since its cache line may be gone by another trip.
  for y in 0..pass.height {
    for i, (byte, source, mask) in ends {
      if i == 1 and left == right { break }
      place = pass.to.at(y) + byte
      proof pass.to.touched(count, pass.height).in_row(to.size, y, place, 1)
      spec before = to
      to[place] = blend(value(pass.from.at(y), source), to[place], mask)
      proof wrote_shared_byte(target, old to, before, to, y, place, byte, run, order)
    }
  }
}

// Copies the first `count` bits of each row.
pub fn copy_bits(from: [u8], edit to: [u8], pass: Pass, count: Size, order: Order) {
  spec source = pass.from.touched(count, pass.height)

  proved require 0 < count <= 8 * ((1 << 31) - 1)
  proved require source.fits(from.size), pass.to.touched(count, pass.height).fits(to.size)
  claim never panics
  claim pass.to.bits(count, pass.height).has_bit_changes(old to, to, order)

  run = Run { start: pass.to.lead, end: pass.to.lead + count }
  offset = pass.from.lead - run.start

  // A byte that is off either end of the source's row would only give bits outside the run.
  last = (pass.from.lead + count - 1) / 8
  write_shared(
    edit to,
    pass,
    run,
    order,
    byte => {
      straddle = Straddle(8 * byte + offset, order)
      Straddle { ..straddle, high: straddle.high.clamp(0, last), low: straddle.low.clamp(0, last) }
    },
    (row, straddle) => {
      u8.wrap(
        ((u32(from[row + straddle.high]) << 8) | from[row + straddle.low]) >> (8 - straddle.shift)
      )
    },
  )

  (first, past) = (run.first_whole(), run.past_whole())
  if first >= past { return }
  middle = pass.part((8 * first + offset) >> 3, first, past - first)
  spec before = to
  if offset == 0 {
    copy_bytes(from, edit to, middle)
  } else {
    shift_bytes(from, edit to, middle, Straddle(offset & 7, order))
  }

  proof wrote_whole_bytes(pass.to, count, middle.target(1), old to, before, to, order)
}

// How to get eight bits that may lie across two bytes: one gives the result's high bits, by a shift
// to the left, and the other its low bits.
data Straddle { high: ByteOffset, low: ByteOffset, shift: Shift }
type Shift = Int where 0 <= it <= 8

inline fn Straddle.new(position: Int, order: Order) -> Straddle {
  (byte, offset) = (position >> 3, position & 7)
  match order {
    :high_first => Straddle { high: byte, low: byte + 1, shift: offset }
    :low_first => Straddle { high: byte + 1, low: byte, shift: 8 - offset }
  }
}

simd fn shift_bytes(from: [u8], edit to: [u8], pass: Pass, straddle: Straddle) {
  require 0 < straddle.shift < 8
  proved require 0 <= straddle.high <= 1, 0 <= straddle.low <= 1
  proved require pass.source(1).fits(from.size - 1), pass.target(1).fits(to.size)
  claim never panics
  claim pass.target(1).has_changes(old to, to)

  simd512.enable()
  each_group<64, 1, 1>(pass, is_backward: false, (at, place, count, _, _) => {
    invariant pass.target(1).has_changes(old to, to)

    proof pass.source(1).in_buffer(from.size - 1, at, count)
    proof pass.target(1).in_buffer(to.size, place, count)
    (high, low) = (load(from, at + straddle.high, count), load(from, at + straddle.low, count))
    var bytes: Vector = [0; 64]
    for k in 0..64 {
      bytes[k] = (high[k] <<% straddle.shift) | (low[k] >> (8 - straddle.shift))
    }

    store(edit to, place, count, bytes)
  })
}

// A mask of the bits that a run of positions has in one of the bytes that it touches.
fn mask_of_run(start: Size, end: Size, byte: Size, order: Order) -> u8 {
  require start < 8 * byte + 8, end > 8 * byte
  claim result == bits_between(start, end, byte, order)

  first_bits(min(end - 8 * byte, 8), order) & ~first_bits(max(start - 8 * byte, 0), order)
}

fn first_bits(count: Int, order: Order) -> u8 {
  require 0 <= count <= 8
  claim result == bits_before(count, order)

  if order is :low_first { u8((1 << count) - 1) } else { u8.wrap(0xff00 >> count) }
}

// Takes the bits under a mask from one byte, and the rest from another.
fn blend(masked: u8, rest: u8, mask: u8) -> u8 {
  claim is_same_except(result, rest, mask)

  (masked & mask) | (rest & ~mask)
}

spec fn is_same_except(a: u8, b: u8, mask: u8) -> Bool { a | mask == b | mask }

// A mask of those bits of a buffer's byte whose positions are from `start` up to `end`.
spec fn bits_between(start: Int, end: Int, byte: Int, order: Order) -> u8 {
  bits_before(end - 8 * byte, order) & ~bits_before(start - 8 * byte, order)
}

spec fn bits_before(offset: Int, order: Order) -> u8 {
  if offset <= 0 { return 0 }
  if offset >= 8 { return 0xff }
  masks: [u8; 7] = if order is :low_first {
    [0x01, 0x03, 0x07, 0x0f, 0x1f, 0x3f, 0x7f]
  } else {
    [0x80, 0xc0, 0xe0, 0xf0, 0xf8, 0xfc, 0xfe]
  }

  masks[offset - 1]
}

proof fn mask_has_run(
  after: u8,
  before: u8,
  start: Int,
  end: Int,
  byte: Int,
  order: Order,
  bit: Int,
) {
  require is_same_except(after, before, bits_between(start, end, byte, order)), 0 <= bit < 8
  claim bit_of(after, bit, order) == bit_of(before, bit, order) or start <= 8 * byte + bit < end

  prove bit_of(bits_before(end - 8 * byte, order), bit, order) == (bit < end - 8 * byte)

  prove bit_of(bits_before(start - 8 * byte, order), bit, order) == (bit < start - 8 * byte)
}

proof fn wrote_shared_byte(
  target: Block,
  first: [u8],
  before: [u8],
  after: [u8],
  y: Int,
  place: Int,
  byte: Int,
  run: Run,
  order: Order,
) {
  require target.has_bit_changes(first, before, order), 0 <= y < target.rows
  require target.row(y) == 8 * (place - byte) + run.start, target.size == run.end - run.start
  require 0 <= place < before.size, is_same_outside(before, after, place, 1)
  require is_same_except(after[place], before[place], bits_between(run.start, run.end, byte, order))
  claim target.has_bit_changes(first, after, order)

  prove every at in 0..8 * before.size {
    bit_of(after[at / 8], at % 8, order) == bit_of(before[at / 8], at % 8, order)
      or target.has(at, 1)
  } by {
    mask_has_run(after[place], before[place], run.start, run.end, byte, order, at % 8)
  }
}

// Writing the whole bytes in the middle of each row stays inside the rows' bits.
pub proof fn wrote_whole_bytes(
  rows: Rows,
  count: Int,
  middle: Block,
  first: [u8],
  before: [u8],
  after: [u8],
  order: Order,
) {
  spec target = rows.bits(count, middle.rows)

  require rows.touched(count, middle.rows).fits(before.size),
    middle.step == rows.step,
    middle.size > 0
  require target.start <= 8 * middle.start, 8 * (middle.start + middle.size) <= target.start + count
  require target.has_bit_changes(first, before, order), middle.has_changes(before, after)

  claim target.has_bit_changes(first, after, order)

  middle.bytes_are_bits(before, after, order)
  target.wrote_bits(first, before, after, middle.in_bits(), order)
}
