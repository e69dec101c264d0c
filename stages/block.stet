// The words in which claims say where a copy reads and writes, and the lemmas about them. None of
// this is compiled.

import ../pixels/format { Order }

// Some rows of a buffer, which start `step` apart. It's measured either in bytes or in bits.
pub spec data Block { start: Int, step: Int, size: Int, rows: Int }

pub spec fn Block.row(self, y: Int) -> Int { @start + y * @step }

// Whether one of the rows has all `count` places from `at` on.
pub spec fn Block.has(self, at: Int, count: Int) -> Bool {
  opaque
  any y in 0..@rows { @row(y) <= at and at + count <= @row(y) + @size }
}

pub spec fn Block.contains(self, inner: Block) -> Bool {
  opaque
  every y in 0..inner.rows { @has(inner.row(y), inner.size) }
}

// Whether it isn't empty, and is all in a buffer of this size.
pub spec fn Block.fits(self, room: Int) -> Bool {
  @size > 0 and @rows > 0 and 0 <= @start <= room - @size and 0 <= @row(@rows - 1) <= room - @size
}

// Whether two buffers differ only in this block of bytes.
pub spec fn Block.has_changes(self, before: [u8], after: [u8]) -> Bool {
  opaque
  after.size == before.size
    and every at in 0..before.size { after[at] == before[at] or @has(at, 1) }
}

pub spec fn is_same_outside(before: [u8], after: [u8], at: Int, count: Int) -> Bool {
  after.size == before.size
    and every i in 0..before.size { after[i] == before[i] or at <= i < at + count }
}

// The same block of bytes, measured in bits.
pub spec fn Block.in_bits(self) -> Block {
  Block { start: 8 * @start, step: 8 * @step, size: 8 * @size, rows: @rows }
}

// Within a byte, a position counts from the end that the order puts first.
pub spec fn bit_of(byte: u8, position: Int, order: Order) -> Bool {
  require 0 <= position < 8

  (byte >> (if order is :low_first { position } else { 7 - position })) & 1 == 1
}

pub spec fn is_same_bit(before: [u8], after: [u8], at: Int, order: Order) -> Bool {
  require 0 <= at < 8 * before.size, after.size == before.size

  bit_of(after[at / 8], at % 8, order) == bit_of(before[at / 8], at % 8, order)
}

// Whether two buffers differ only in this block of bits.
pub spec fn Block.has_bit_changes(self, before: [u8], after: [u8], order: Order) -> Bool {
  opaque
  after.size == before.size
    and every at in 0..8 * before.size { is_same_bit(before, after, at, order) or @has(at, 1) }
}

pub proof fn Block.no_change(self, bytes: [u8]) { claim @has_changes(bytes, bytes) }

// What is in a block that fits is in the buffer.
pub proof fn Block.in_buffer(self, room: Int, at: Int, count: Int) {
  require @fits(room), @has(at, count)
  claim 0 <= at and at + count <= room
}

pub proof fn Block.in_row(self, room: Int, y: Int, at: Int, count: Int) {
  require @fits(room), 0 <= y < @rows, @row(y) <= at, at + count <= @row(y) + @size
  claim @has(at, count) and 0 <= @row(y) and @row(y) + @size <= room
}

// One more write keeps the changes inside a block. So do the other lemmas that are named `wrote`.
pub proof fn Block.wrote(self, first: [u8], before: [u8], after: [u8], at: Int, count: Int) {
  require @has_changes(first, before), @has(at, count), is_same_outside(before, after, at, count)
  claim @has_changes(first, after)
}

// A block that starts in row `top`, and doesn't stick out.
pub proof fn Block.has_part(self, room: Int, top: Int, inner: Block) {
  require @fits(room), inner.step == @step, inner.size > 0, inner.rows > 0
  require 0 <= top, top + inner.rows <= @rows
  require @row(top) <= inner.start, inner.start + inner.size <= @row(top) + @size
  claim @contains(inner) and inner.fits(room)

  prove every y in 0..inner.rows { @has(inner.row(y), inner.size) } by {
    @in_row(room, top + y, inner.row(y), inner.size)
  }
}

pub proof fn Block.wrote_part(self, first: [u8], before: [u8], after: [u8], inner: Block) {
  require @has_changes(first, before), @contains(inner), inner.has_changes(before, after)
  claim @has_changes(first, after)
}

pub proof fn Block.wrote_bits(
  self,
  first: [u8],
  before: [u8],
  after: [u8],
  inner: Block,
  order: Order,
) {
  require @has_bit_changes(first, before, order), @contains(inner)
  require inner.has_bit_changes(before, after, order)
  claim @has_bit_changes(first, after, order)
}

pub proof fn Block.bytes_are_bits(self, before: [u8], after: [u8], order: Order) {
  require @has_changes(before, after)
  claim @in_bits().has_bit_changes(before, after, order)
}

// A band is a slice of the buffer, from byte `start`, where the block's row `top` is.
pub proof fn Block.wrote_band(
  self,
  start: Int,
  top: Int,
  inner: Block,
  before: [u8],
  after: [u8],
  order: Order,
) {
  require inner == Block { ..self, rows: inner.rows }, 8 * start == top * @step
  require 0 <= top <= @rows - inner.rows, inner.has_bit_changes(before, after, order)
  claim after.size == before.size and every at in 0..8 * before.size {
    is_same_bit(before, after, at, order) or @has(8 * start + at, 1)
  }

  prove every y in 0..inner.rows { @row(top + y) == 8 * start + inner.row(y) }
}

// The same for a slice that has all of the block.
pub proof fn Block.wrote_slice(
  self,
  before: [u8],
  after: [u8],
  start: Int,
  count: Int,
  order: Order,
) {
  spec inner = Block { ..self, start: @start - 8 * start }

  require 0 <= start <= start + count <= before.size, is_same_outside(before, after, start, count)
  require every at in 0..8 * count {
    is_same_bit(before[start..start + count], after[start..start + count], at, order)
      or inner.has(at, 1)
  }

  claim @has_bit_changes(before, after, order)

  prove every at in 0..8 * before.size { is_same_bit(before, after, at, order) or @has(at, 1) } by {
    if start <= at / 8 < start + count {
      prove is_same_bit(
        before[start..start + count],
        after[start..start + count],
        at - 8 * start,
        order,
      ) or inner.has(at - 8 * start, 1)
    }
  }
}
