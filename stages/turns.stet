// Mirrors and transposes pixels of 1, 2 or 4 bytes, in vector registers.

import cpu/simd512
import ../geometry { Length }
import ./block { Block }
import ./pass { Pass, Step, each_start, has_block }

// Reverses the order of each row's pixels, which have `size` bytes.
pub simd fn mirror<size>(from: [u8], edit to: [u8], pass: Pass) {
  proved require pass.source(size).fits(from.size), pass.target(size).fits(to.size)
  claim never panics
  claim pass.target(size).has_changes(old to, to)

  simd512.enable()
  if pass.width >= 64 / size {
    mirror_groups<size, 64 / size>(from, edit to, pass)
  } else if pass.width >= 8 {
    mirror_groups<size, 8>(from, edit to, pass)
  } else {
    mirror_groups<size, 1>(from, edit to, pass)
  }
}

inline fn mirror_groups<size, n>(from: [u8], edit to: [u8], pass: Pass) {
  require pass.width >= n
  proved require pass.source(size).fits(from.size), pass.target(size).fits(to.size)
  claim never panics
  claim pass.target(size).has_changes(old to, to)

  for y in 0..pass.height {
    (source, target) = (pass.from.at(y), pass.to.at(y))
    each_start<n>(pass.width, x => {
      proof pass.source(size).in_row(from.size, y, source + size * (pass.width - n - x), size * n)
      proof pass.target(size).in_row(to.size, y, target + size * x, size * n)
      at = source + size * (pass.width - n - x)
      group = from[at..at + size * n]
      var bytes = [u8(0); size * n], reversed = [u8(0); size * n]
      for k in 0..size * n { bytes[k] = group[k] }
      for k in 0..size * n { reversed[k] = bytes[size * (n - 1 - k / size) + k % size] }
      edit place = to[target + size * x..target + size * x + size * n]
      for k in 0..size * n { place[k] = reversed[k] }
    })
  }
}

// Writes each column as a row. A tall block gives each of the target's rows a whole vector.
pub simd fn transpose<size>(from: [u8], edit to: [u8], pass: Pass) {
  proved require pass.source(size).fits(from.size), pass.sideways_target(size).fits(to.size)
  claim never panics
  claim pass.sideways_target(size).has_changes(old to, to)

  simd512.enable()
  if size < 4 and pass.width >= 16 / size and pass.height >= 64 / size {
    transpose_blocks<size, 16 / size, 64 / size>(from, edit to, pass)
  } else if pass.width >= 16 and pass.height >= 16 {
    transpose_blocks<size, 16, 16>(from, edit to, pass)
  } else if pass.width >= 8 and pass.height >= 8 {
    transpose_blocks<size, 8, 8>(from, edit to, pass)
  } else {
    transpose_singly<size>(from, edit to, pass)
  }
}

inline fn transpose_blocks<size, columns, rows>(from: [u8], edit to: [u8], pass: Pass) {
  require pass.width >= columns, pass.height >= rows
  proved require pass.source(size).fits(from.size), pass.sideways_target(size).fits(to.size)
  claim never panics
  claim pass.sideways_target(size).has_changes(old to, to)

  each_start<rows>(pass.height, y => each_start<columns>(pass.width, x => {
    spec taken = Block {
      ..pass.source(size),
      start: pass.from.at(y) + size * x,
      size: size * columns,
      rows,
    }

    spec given = Block {
      ..pass.sideways_target(size),
      start: pass.to.at(x) + size * y,
      size: size * rows,
      rows: columns,
    }

    proof pass.source(size).has_part(from.size, y, taken)
    proof pass.sideways_target(size).has_part(to.size, x, given)
    spec before = to
    (source, target) = (pass.from.at(y) + size * x, pass.to.at(x) + size * y)
    if pass.from.ahead != 0 and size * x % 64 < size * columns {
      for k in 0..rows { from.prefetch(source + pass.from.ahead + k * pass.from.step) }
    }

    if pass.to.ahead != 0 {
      for k in 0..columns { to.prefetch(target + pass.to.ahead + k * pass.to.step) }
    }

    transpose_block<size, columns, rows>(
      from,
      source,
      pass.from.step,
      edit to,
      target,
      pass.to.step,
    )
    proof pass.sideways_target(size).wrote_part(old to, before, to, given)
  }))
}

inline fn transpose_block<size, columns, rows>(
  from: [u8],
  at: Size,
  step: Step,
  edit to: [u8],
  start: Size,
  pitch: Step,
) {
  spec target = Block { start, step: pitch, size: size * rows, rows: columns }

  require has_block(from, at, step, size * columns, rows),
    has_block(to, start, pitch, size * rows, columns)
  claim never panics
  claim target.has_changes(old to, to)

  if size == 4 {
    var block = [[u32(0); columns]; rows]
    for y in 0..rows {
      for x in 0..columns { block[y][x] = from.load_le32(at + y * step + size * x) }
    }

    for x in 0..columns {
      for y in 0..rows { to.store_le32(start + x * pitch + size * y, block[y][x]) }
    }
  } else if size == 2 {
    var block = [[u16(0); columns]; rows]
    for y in 0..rows {
      for x in 0..columns { block[y][x] = from.load_le16(at + y * step + size * x) }
    }

    for x in 0..columns {
      for y in 0..rows { to.store_le16(start + x * pitch + size * y, block[y][x]) }
    }
  } else {
    var block = [[u8(0); columns]; rows]
    for y in 0..rows {
      for x in 0..columns { block[y][x] = from[at + y * step + x] }
    }

    for x in 0..columns {
      for y in 0..rows { to[start + x * pitch + y] = block[y][x] }
    }
  }
}

// The inner loop goes across the block's shorter side, if that has more than one pixel. Along the
// longer side, one picture has a cache line for each pixel, which may be gone by the next trip.
inline fn transpose_singly<size>(from: [u8], edit to: [u8], pass: Pass) {
  spec target = pass.sideways_target(size)

  proved require pass.source(size).fits(from.size), target.fits(to.size)
  claim never panics
  claim target.has_changes(old to, to)

  proof target.no_change(to)
  if pass.height == 1 or 1 < pass.width < pass.height {
    for y in 0..pass.height {
      invariant target.has_changes(old to, to)

      spec column = Block { ..target, start: target.start + size * y, size }
      proof pass.source(size).in_row(from.size, y, pass.from.at(y), size * pass.width)
      proof target.has_part(to.size, 0, column)
      spec before = to
      copy_line<size>(
        from,
        pass.from.at(y),
        size,
        edit to,
        pass.to.start + size * y,
        pass.to.step,
        pass.width,
      )
      proof target.wrote_part(old to, before, to, column)
    }
  } else {
    for x in 0..pass.width {
      invariant target.has_changes(old to, to)

      spec row = Block { start: target.row(x), step: size, size, rows: pass.height }

      proof target.in_row(to.size, x, row.start, target.size)

      spec before = to
      copy_line<size>(
        from,
        pass.from.start + size * x,
        pass.from.step,
        edit to,
        pass.to.at(x),
        size,
        pass.height,
      )
      proof target.wrote_part(old to, before, to, row)
    }
  }
}

inline fn copy_line<size>(
  from: [u8],
  at: Size,
  step: Step,
  edit to: [u8],
  start: Size,
  pitch: Step,
  count: Length,
) {
  spec taken = Block { start: at, step, size, rows: count }
  spec given = Block { start, step: pitch, size, rows: count }

  proved require taken.fits(from.size), given.fits(to.size)
  claim never panics
  claim given.has_changes(old to, to)

  for i in 0..count {
    proof given.in_row(to.size, i, given.row(i), size)
    (source, target) = (at + i * step, start + i * pitch)
    to[target..target + size].copy_from(from[source..source + size])
  }
}
