// The words in which claims say where a copy reads and writes, and the lemmas about them. None of
// this is compiled.

// Some rows of a buffer, which start `step` apart. It's measured either in bytes or in bits.
pub spec data Block { start: Int, step: Int, size: Int, rows: Int }

pub spec fn Block.row(self, y: Int) -> Int { @start + y * @step }

// Whether one of the rows has all `count` places from `at` on.
pub spec fn Block.has(self, at: Int, count: Int) -> Bool {
  opaque
  any y in 0..@rows { @row(y) <= at and at + count <= @row(y) + @size }
}

pub spec fn Block.contains(self, inner: Block) -> Bool {
  opaque
  every y in 0..inner.rows { @has(inner.row(y), inner.size) }
}

// Whether it isn't empty, and is all in a buffer of this size.
pub spec fn Block.fits(self, room: Int) -> Bool {
  @size > 0 and @rows > 0 and 0 <= @start <= room - @size and 0 <= @row(@rows - 1) <= room - @size
}

// Whether two buffers differ only in this block of bytes.
pub spec fn Block.has_changes(self, before: [u8], after: [u8]) -> Bool {
  opaque
  after.size == before.size
    and every at in 0..before.size { after[at] == before[at] or @has(at, 1) }
}

pub spec fn is_same_outside(before: [u8], after: [u8], at: Int, count: Int) -> Bool {
  after.size == before.size
    and every i in 0..before.size { after[i] == before[i] or at <= i < at + count }
}

pub proof fn Block.no_change(self, bytes: [u8]) { claim @has_changes(bytes, bytes) }

pub proof fn Block.in_buffer(self, room: Int, at: Int, count: Int) {
  require @fits(room), @has(at, count)
  claim 0 <= at and at + count <= room
}

pub proof fn Block.in_row(self, room: Int, y: Int, at: Int, count: Int) {
  require @fits(room), 0 <= y < @rows, @row(y) <= at, at + count <= @row(y) + @size
  claim @has(at, count) and 0 <= @row(y) and @row(y) + @size <= room
}

pub proof fn Block.wrote(self, first: [u8], before: [u8], after: [u8], at: Int, count: Int) {
  require @has_changes(first, before), @has(at, count), is_same_outside(before, after, at, count)
  claim @has_changes(first, after)
}

// A block that starts in row `top`, and doesn't stick out.
pub proof fn Block.has_part(self, room: Int, top: Int, inner: Block) {
  require @fits(room), inner.step == @step, inner.size > 0, inner.rows > 0
  require 0 <= top, top + inner.rows <= @rows
  require @row(top) <= inner.start, inner.start + inner.size <= @row(top) + @size
  claim @contains(inner) and inner.fits(room)

  prove every y in 0..inner.rows { @has(inner.row(y), inner.size) } by {
    @in_row(room, top + y, inner.row(y), inner.size)
  }

  @in_row(room, top, inner.start, inner.size)
  @in_row(room, top + inner.rows - 1, inner.row(inner.rows - 1), inner.size)
}

pub proof fn Block.wrote_part(self, first: [u8], before: [u8], after: [u8], inner: Block) {
  require @has_changes(first, before), @contains(inner), inner.has_changes(before, after)
  claim @has_changes(first, after)
}
