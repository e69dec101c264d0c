// What every stage is told: where a block of pixels is, and where to put it.

import ../geometry { Length }
import ./block { Block, is_same_outside }
import ./pattern { Pattern, no_pattern }

// The bytes from one row to the next, which is negative if the rows are taken from the bottom up.
pub type Step = Int where -(1 << 31) < it < 1 << 31

// Some rows of a buffer. The first one's first pixel is `lead` bits into the byte at `start`,
// counting from the end that the format's order puts first. As a stage goes, it prefetches what is
// `ahead` bytes from where it is, since a processor can't foresee a walk down a column.
pub data Rows { start: Size, lead: BitOffset = 0, step: Step, ahead: ByteOffset = 0 }

pub type BitOffset = Int where 0 <= it < 8

pub type ByteOffset = Int where -(1 << 48) < it < 1 << 48

pub inline fn Rows.at(self, row: Length) -> Int { @start + row * @step }

pub spec fn Rows.block(self, size: Int, rows: Int) -> Block {
  Block { start: @start, step: @step, size, rows }
}

// The first `count` bits of some rows, after their lead, and the bytes that those touch.
pub spec fn Rows.bits(self, count: Int, rows: Int) -> Block {
  Block { start: 8 * @start + @lead, step: 8 * @step, size: count, rows }
}

pub spec fn Rows.touched(self, count: Int, rows: Int) -> Block {
  @block((@lead + count + 7) / 8, rows)
}

pub proof fn Rows.bits_fit(self, count: Int, rows: Int, room: Int) {
  require @bits(count, rows).fits(8 * room)
  claim @touched(count, rows).fits(room)
}

// The rows from a pixel that is further along and further down.
pub inline fn Rows.moved(self, bits: Size, y: Length, ahead: ByteOffset) -> Rows {
  Rows { start: @at(y) + (@lead + bits) / 8, lead: (@lead + bits) % 8, step: @step, ahead }
}

// The width and height are those of the block that is read. `Stage.can_mirror` says which stages
// can be asked to mirror the rows as they convert them. The pattern is as it lies on the source's
// rows, so it's no use to a stage after they're mirrored or turned.
pub data Pass {
  from: Rows,
  to: Rows,
  width: Length,
  height: Length,
  is_mirrored: Bool = false,
  pattern: Pattern = no_pattern,
}

// The bytes that a pass reads, and those that it writes, if a pixel has `size` bytes there.
pub spec fn Pass.source(self, size: Int) -> Block { @from.block(size * @width, @height) }
pub spec fn Pass.target(self, size: Int) -> Block { @to.block(size * @width, @height) }

// A transposition's target has a row for each of the source's columns.
pub spec fn Pass.sideways_target(self, size: Int) -> Block { @to.block(size * @height, @width) }

// Whether a buffer has a block's first and last rows, and so all of them.
pub inline fn has_block(buffer: [u8], at: Size, step: Step, bytes: Size, rows: Length) -> Bool {
  last = at + (rows - 1) * step
  at + bytes <= buffer.size and 0 <= last and last + bytes <= buffer.size
}

// Whether two buffers have all of a pass's pixels, which have these many bytes in each.
pub inline fn Pass.fits<from_size, to_size>(self, from: [u8], to: [u8]) -> Bool {
  has_block(from, @from.start, @from.step, from_size * @width, @height)
    and has_block(to, @to.start, @to.step, to_size * @width, @height)
}

// The same rows from further along, by some bytes in each buffer, and with another width.
pub inline fn Pass.part(self, from_skip: ByteOffset, to_skip: ByteOffset, width: Length) -> Pass {
  Pass {
    from: Rows { start: @from.start + from_skip, step: @from.step, ahead: @from.ahead },
    to: Rows { start: @to.start + to_skip, step: @to.step, ahead: @to.ahead },
    width,
    height: @height,
  }
}

// Calls `visit` with the start of each group of n, out of `count`. The last group overlaps the one
// before it, so that none is partial.
pub inline fn each_start<n>(count: Length, visit: fn(Length)) {
  require count >= n

  for start in 0..count by n { visit(min(start, count - n)) }
}

// Goes through a block n pixels at a time, which have `from_size` bytes each and become `to_size`.
// `visit` is given a group's place in each buffer, its number of pixels, and its x and y in the
// block that is read. The number is n, unless the rows are shorter. If `is_backward`, a row's
// groups go to the target in the opposite order.
pub inline fn each_group<n, from_size, to_size>(
  pass: Pass,
  is_backward: Bool,
  visit: fn(Int, Int, Size, Int, Int),
) {
  if pass.width == 8 {
    // A glyph's rows are moved at their own size, since a masked vector may touch one more cache
    // line.
    for y in 0..pass.height { visit(pass.from.at(y), pass.to.at(y), 8, 0, y) }
  } else if pass.width >= n {
    for y in 0..pass.height {
      (source, target) = (pass.from.at(y), pass.to.at(y))
      each_start<n>(pass.width, x => {
        visit(
          source + from_size * x,
          target + to_size * (if is_backward { pass.width - n - x } else { x }),
          n,
          x,
          y,
        )
      })
    }
  } else {
    for y in 0..pass.height { visit(pass.from.at(y), pass.to.at(y), pass.width, 0, y) }
  }
}

// Reads some bytes into the start of a vector. The rest of it is zeros.
pub inline fn load(from: [u8], at: Int, count: Size) -> Vector {
  var bytes: Vector = [0; 64]
  bytes[..count].copy_from(from[at..at + count])
  bytes
}

pub inline fn store(edit to: [u8], at: Int, count: Size, bytes: Vector) {
  claim is_same_outside(old to, to, at, count)

  // Left to itself, AVX2 would send three quarters of a vector through the stack.
  if count == 48 {
    to[at..at + 32].copy_from(bytes[..32])
    to[at + 32..at + 48].copy_from(bytes[32..48])
  } else {
    to[at..at + count].copy_from(bytes[..count])
  }
}

pub type Vector = [u8; 64]

// Converts each group of a block. Its bytes are at the start of the vector, before and after, and
// the rest have no meaning. `convert` is also told the group's x and y.
pub inline fn map_groups<n, from_size, to_size>(
  from: [u8],
  edit to: [u8],
  pass: Pass,
  is_backward: Bool,
  convert: fn(Vector, Int, Int) -> Vector,
) {
  spec source = pass.source(from_size)
  spec target = pass.target(to_size)

  proved require source.fits(from.size), target.fits(to.size)
  claim target.has_changes(old to, to)

  proof target.no_change(to)
  each_group<n, from_size, to_size>(pass, is_backward, (at, place, count, x, y) => {
    proof source.in_buffer(from.size, at, count * from_size)
    proof target.in_buffer(to.size, place, count * to_size)
    spec before = to
    from.prefetch(at + pass.from.ahead)
    to.prefetch(place + pass.to.ahead)

    // Without AVX-512, it's much quicker to read past a short row than to read only part of a
    // vector.
    is_exact = count == 8 or count == n or at > from.size - 64
    bytes = if is_exact { load(from, at, count * from_size) } else { load(from, at, 64) }
    store(edit to, place, count * to_size, convert(bytes, x, y))
    proof target.wrote(old to, before, to, place, count * to_size)
  })
}

// Sixteen pixels, each as the little-endian number that its bytes make.
pub type Group = [u32; 16]

// Like `map_groups`, for pixels of 1 to 4 bytes that are converted as numbers. The high bytes of a
// smaller pixel have no meaning, on the way in or out.
pub inline fn map_values<from_size, to_size>(
  from: [u8],
  edit to: [u8],
  pass: Pass,
  convert: fn(Group) -> Group,
) {
  proved require pass.source(from_size).fits(from.size), pass.target(to_size).fits(to.size)
  claim pass.target(to_size).has_changes(old to, to)

  map_placed<from_size, to_size>(from, edit to, pass, (group, _, _) => convert(group))
}

// The same, but `convert` is also given each pixel's threshold.
pub inline fn map_dithered<from_size, to_size>(
  from: [u8],
  edit to: [u8],
  pass: Pass,
  convert: fn(Group, Group) -> Group,
) {
  proved require pass.source(from_size).fits(from.size), pass.target(to_size).fits(to.size)
  claim pass.target(to_size).has_changes(old to, to)

  map_placed<from_size, to_size>(from, edit to, pass, (group, x, y) => {
    convert(group, pass.pattern.row_at(x, y))
  })
}

inline fn map_placed<from_size, to_size>(
  from: [u8],
  edit to: [u8],
  pass: Pass,
  convert: fn(Group, Int, Int) -> Group,
) {
  proved require pass.source(from_size).fits(from.size), pass.target(to_size).fits(to.size)
  claim pass.target(to_size).has_changes(old to, to)

  // Each case gets its own loops, so that neither pays for the other.
  if pass.is_mirrored {
    var opposite: Group = [0; 16]
    last = u32(min(pass.width, 16)) -% 1
    for k in 0..16 { opposite[k] = last -% u32(k) }
    map_groups<16, from_size, to_size>(from, edit to, pass, is_backward: true, (bytes, x, y) => {
      converted = convert(widen<from_size>(bytes), x, y)
      var reversed: Group = [0; 16]
      for k in 0..16 { reversed[k] = converted[opposite[k] & 15] }
      narrow<to_size>(reversed)
    })
  } else {
    map_groups<16, from_size, to_size>(from, edit to, pass, is_backward: false, (bytes, x, y) => {
      narrow<to_size>(convert(widen<from_size>(bytes), x, y))
    })
  }
}

inline fn widen<size>(bytes: Vector) -> Group {
  var spread: Vector = [0; 64], group: Group = [0; 16]
  for k in 0..64 { spread[k] = bytes[k / 4 * size + min(k % 4, size - 1)] }
  for k in 0..16 { group[k] = spread.load_le32(4 * k) }
  group
}

inline fn narrow<size>(group: Group) -> Vector {
  var wide: Vector = [0; 64], packed: Vector = [0; 64]
  for k in 0..16 { wide.store_le32(4 * k, group[k]) }
  for k in 0..64 { packed[k] = wide[(k / size * 4 + k % size) % 64] }
  packed
}

// Multiplies lane by lane, and adds each pair of products. That's one instruction.
pub inline fn add_products<n>(a: [i16; 2 * n], b: [i16; 2 * n]) -> [u32; n] {
  claim every k in 0..n {
    is_sum(result[k], a[2 * k] * b[2 * k] + a[2 * k + 1] * b[2 * k + 1])
  }

  var sums = [u32(0); n]
  for k in 0..n {
    sums[k] = u32.wrap(i32(a[2 * k]) *% i32(b[2 * k]) +% i32(a[2 * k + 1]) *% i32(b[2 * k + 1]))
  }

  sums
}

// Whether a lane has this sum, if the sum is one that it can hold.
pub spec fn is_sum(lane: u32, sum: Int) -> Bool { sum < 0 or lane == sum }

pub spec fn byte_of(word: u32, i: Int) -> u8 {
  require 0 <= i < 4

  u8((word >> (8 * i)) & 0xff)
}
