// Turns a tile's columns into rows, one block at a time, in vector registers.
//
// A tile takes at least a cache line's worth of bytes from each of a few hundred source rows, and
// so gives the target long runs to write. It is about the size of a first-level cache. Half that
// missed the cache a little less, but was 10 to 25% slower, since the runs were shorter.

import ../pixels/format { Depth, Order }

// The number of source columns and rows in a tile.
pub fn tile_columns(depth: Depth) -> Size { max(32, 512 / depth) }

pub fn tile_rows(depth: Depth) -> Size {
  if depth > 16 { 256 } else { 512 }
}

// The bytes from one of a turned tile's rows to the next. It's a little more than a row needs,
// since at a power of two the rows would compete for the same few cache sets.
pub fn tile_pitch(depth: Depth) -> Size { tile_rows(depth) * depth / 8 * 17 / 16 }

pub const tile_size = 34 * 1024

// The bytes from one row to the next, which is negative if the rows are taken from the bottom up.
type Step = Int where -(1 << 31) < it < 1 << 31

// Where a tile is in the source: `rows` runs of `bytes` bytes, of which the first is at `start`.
pub data Patch { start: Size, step: Step, bytes: Size, rows: Size }

// Writes each of a patch's columns as a row of the tile. The rest of the tile has no meaning.
pub simd fn transpose(from: [u8], patch: Patch, depth: Depth, order: Order, edit tile: [u8]) {
  match depth {
    1 => transpose_blocks<1, 32, 128>(from, patch, order, edit tile)
    2 => transpose_blocks<2, 32, 64>(from, patch, order, edit tile)
    4 => transpose_blocks<4, 32, 32>(from, patch, order, edit tile)
    8 => transpose_blocks<8, 32, 16>(from, patch, order, edit tile)
    16 => transpose_blocks<16, 32, 8>(from, patch, order, edit tile)
    24 => transpose_blocks<24, 24, 8>(from, patch, order, edit tile)
    else => transpose_blocks<32, 32, 8>(from, patch, order, edit tile)
  }
}

// A block has `bytes` bytes from each of `rows` rows.
inline fn transpose_blocks<depth, bytes, rows>(
  from: [u8],
  patch: Patch,
  order: Order,
  edit tile: [u8],
) {
  var edge = [u8(0); bytes * rows]
  for y in 0..patch.rows by rows {
    for x in 0..patch.bytes by bytes {
      at = patch.start + y * patch.step + x
      to = x * 8 / depth * tile_pitch(depth) + y * depth / 8

      // A block may read past the patch's right side, as long as it stays inside the buffer. One
      // that can't, or that has too few rows, is copied to where there's room for all of it.
      if y + rows <= patch.rows and max(at, at + (rows - 1) * patch.step) + bytes <= from.size {
        transpose_block<depth>(from, at, patch.step, order, edit tile[to..])
      } else {
        size = min(bytes, patch.bytes - x)
        for row in 0..min(rows, patch.rows - y) {
          start = at + row * patch.step
          edge[row * bytes..row * bytes + size].copy_from(from[start..start + size])
        }

        transpose_block<depth>(edge, 0, bytes, order, edit tile[to..])
      }
    }
  }
}

inline fn transpose_block<depth>(from: [u8], at: Size, step: Step, order: Order, edit to: [u8]) {
  pitch = tile_pitch(depth)
  match depth {
    32 => transpose_32(from, at, step, edit to, pitch)
    24 => transpose_24(from, at, step, edit to, pitch)
    16 => transpose_16(from, at, step, edit to, pitch)
    8 => transpose_8(from, at, step, edit to, pitch)
    4 => transpose_packed<4, 2>(from, at, step, order, edit to, pitch)
    2 => transpose_packed<2, 4>(from, at, step, order, edit to, pitch)
    else => transpose_packed<1, 8>(from, at, step, order, edit to, pitch)
  }
}

// Whether a buffer has a block's first and last rows, and so all of them.
inline fn has_block(buffer: [u8], at: Size, step: Step, bytes: Size, rows: Size) -> Bool {
  last = at + (rows - 1) * step
  at + bytes <= buffer.size and 0 <= last and last + bytes <= buffer.size
}

inline fn transpose_32(from: [u8], at: Size, step: Step, edit to: [u8], pitch: Step) {
  require has_block(from, at, step, 32, 8), has_block(to, 0, pitch, 32, 8)

  var rows = [[u32(0); 8]; 8]
  for y in 0..8 {
    for x in 0..8 { rows[y][x] = from.load_le32(at + y * step + 4 * x) }
  }

  for x in 0..8 {
    for y in 0..8 { to.store_le32(x * pitch + 4 * y, rows[y][x]) }
  }
}

inline fn transpose_24(from: [u8], at: Size, step: Step, edit to: [u8], pitch: Step) {
  require has_block(from, at, step, 24, 8), has_block(to, 0, pitch, 32, 8)

  var rows = [[u32(0); 8]; 8]
  for y in 0..8 {
    for x in 0..8 {
      i = at + y * step + 3 * x
      rows[y][x] = u32(from[i]) | (u32(from[i + 1]) << 8) | (u32(from[i + 2]) << 16)
    }
  }

  // Each store is a whole vector. Its last 8 bytes fall where the next block goes, or in the
  // padding.
  for x in 0..8 {
    var column = [u8(0); 32], packed = [u8(0); 32]
    for y in 0..8 { column.store_le32(4 * y, rows[y][x]) }
    for k in 0..32 { packed[k] = column[(k + k / 3) % 32] }
    for k in 0..32 { to[x * pitch + k] = packed[k] }
  }
}

inline fn transpose_16(from: [u8], at: Size, step: Step, edit to: [u8], pitch: Step) {
  require has_block(from, at, step, 32, 8), has_block(to, 0, pitch, 16, 16)

  var rows = [[u16(0); 16]; 8]
  for y in 0..8 {
    for x in 0..16 { rows[y][x] = from.load_le16(at + y * step + 2 * x) }
  }

  for x in 0..16 {
    for y in 0..8 { to.store_le16(x * pitch + 2 * y, rows[y][x]) }
  }
}

inline fn transpose_8(from: [u8], at: Size, step: Step, edit to: [u8], pitch: Step) {
  require has_block(from, at, step, 32, 16), has_block(to, 0, pitch, 16, 32)

  var rows = [[u8(0); 32]; 16]
  for y in 0..16 {
    for x in 0..32 { rows[y][x] = from[at + y * step + x] }
  }

  for x in 0..32 {
    for y in 0..16 { to[x * pitch + y] = rows[y][x] }
  }
}

// For `n` pixels to a byte. A byte from each of n rows makes a small square of pixels. These
// squares are transposed first, which leaves bytes that only have to be moved whole.
inline fn transpose_packed<depth, n>(
  from: [u8],
  at: Size,
  step: Step,
  order: Order,
  edit to: [u8],
  pitch: Step,
) {
  // The squares are numbered from a byte's low bits, so the other order takes them backward.
  backward = if order is :high_first { n - 1 } else { 0 }

  // Plane i has the bytes for the columns whose pixel is at place i in its byte.
  var planes = [u8(0); n * 512]
  for group in 0..16 {
    var rows = [[u8(0); 32]; n]
    for y in 0..n {
      start = at + (group * n + (y ^ backward)) * step
      row = from[start..start + 32]
      for x in 0..32 { rows[y][x] = row[x] }
    }

    swap_corners<n, 4, 0x0f>(edit rows, 4 / depth)
    if depth <= 2 { swap_corners<n, 2, 0x33>(edit rows, 2 / depth) }
    if depth == 1 { swap_corners<n, 1, 0x55>(edit rows, 1) }
    for i in 0..n {
      for x in 0..32 { planes[i * 512 + group * 32 + x] = rows[i][x] }
    }
  }

  for i in 0..n {
    transpose_8(planes, i * 512, 32, edit to[(i ^ backward) * pitch..], n * pitch)
  }
}

// One round of a transposition by halves: exchanges the high `bits` of each field in one row with
// the low ones in the row that is `gap` below it.
inline fn swap_corners<n, bits, mask>(edit rows: [[u8; 32]; n], gap: Size) {
  for y in 0..n {
    if y & gap == 0 {
      for x in 0..32 {
        difference = ((rows[y][x] >> bits) ^ rows[y + gap][x]) & u8(mask)
        rows[y + gap][x] ^= difference
        rows[y][x] ^= difference <<% bits
      }
    }
  }
}
