// Cuts a copy into tiles that fit the first-level cache, and sends each through the stages.
//
// The first stage reads the source and the last writes the target. Between them, a tile goes back
// and forth between two buffers on the stack.

part proofs/tiles

import cpu/simd512
import ../geometry { Clipped, Length, Rect, fits }
import ../pixels/format { Order }
import ../surface { Surface }
import ./block { Block }
import ./pass { ByteOffset, Pass, Rows }
import ./pattern { Anchor, Pattern, Spot, first_spot, no_pattern }
import ./pipeline { Pipeline, transposes }

// A copy of up to this many pixels is fetched all at once, and is one tile if that fits.
const small_copy = 4096

// Unpacking works on whole bytes, so a row may have up to 7 more pixels at each end. Mirroring
// packed pixels may add 15 bytes.
const neighbors = 15

// Packing reads a little before and after a tile. A whole vector keeps the tile aligned.
const margin = 64

// The pixels in a tile that isn't sideways, and the most bytes that any tile has.
const wide_tile_pixels = 2048
const buffer_size = 4 * wide_tile_pixels
const max_scratch = 2 * (buffer_size + 2 * margin)

// The source's columns in a sideways tile, which are its rows in the target.
pub const sideways_columns = 64

// How far a sideways copy prefetches, down the source and along the target.
const rows_ahead = 16
const bytes_ahead = 64

inline fn rows_of(surface: Surface, area: Rect, is_bottom_up: Bool) -> Rows {
  y: Length = if is_bottom_up { area.y + area.height - 1 } else { area.y }
  x: Length = area.x
  Rows {
    start: y * surface.stride + x * surface.format.depth / 8,
    lead: x * surface.format.depth % 8,
    step: if is_bottom_up { -surface.stride } else { surface.stride },
  }
}

type BitsInRow = Int where 0 <= it < 1 << 48

// Asks for all of a block's cache lines at once, so that the waits for them overlap. It's `simd`
// only to keep it from being inlined, where its loops would run out of registers.
simd fn prefetch(buffer: [u8], rows: Rows, bits: BitsInRow, height: Length) {
  last = (rows.lead + bits - 1) >> 3
  if last < 64 {
    prefetch_lines<1>(buffer, rows, last, height)
  } else if last < 128 {
    prefetch_lines<2>(buffer, rows, last, height)
  } else if last < 192 {
    prefetch_lines<3>(buffer, rows, last, height)
  } else {
    prefetch_lines<4>(buffer, rows, last, height)
  }
}

// The processor follows a longer row by itself.
inline fn prefetch_lines<n>(buffer: [u8], rows: Rows, last: ByteOffset, height: Length) {
  for y in 0..height {
    for k in 0..n { buffer.prefetch(rows.at(y) + 64 * k) }
    buffer.prefetch(rows.at(y) + last)
  }
}

// `corner` is where the target's top left corner lies on the screen.
pub inline fn copy_area(
  pipeline: Pipeline,
  source: Surface,
  target: Surface,
  kept: Clipped,
  anchor: Anchor,
  corner: Spot,
  from: [u8],
  edit to: [u8],
) {
  proved require pipeline.from == source.format.depth, pipeline.to == target.format.depth
  proved require pipeline.writes(target.format.order), kept.has_turned_size(pipeline.turn)
  proved require source.holds(kept.from, from.size), target.holds(kept.to, to.size)
  claim never panics
  claim target.bits_of(kept.to).has_bit_changes(old to, to, target.format.order)

  // The source's rows are in the order that they have in the target, whether they're rows or
  // columns there.
  turn = pipeline.turn
  whole = Pass {
    from: rows_of(source, kept.from, turn.reverses_y),
    to: rows_of(target, kept.to, turn.is_sideways and turn.reverses_x),
    width: kept.from.width,
    height: kept.from.height,
    is_mirrored: pipeline.first_mirrors,
    pattern: pattern_for(pipeline, source, kept, anchor, corner),
  }

  proof rows_have_area(source, kept.from, whole.from, turn.reverses_y, from.size)
  proof rows_have_area(target, kept.to, whole.to, turn.is_sideways and turn.reverses_x, to.size)
  prove is_inside(pipeline, whole, from.size, to.size)
  prove every after: [u8] {
    if target_of(pipeline, whole).has_bit_changes(to, after, target.format.order) {
      target.bits_of(kept.to).has_bit_changes(to, after, target.format.order)
    }
  } by {
    target.bits_of(kept.to)
      .wrote_bits(to, to, after, target_of(pipeline, whole), target.format.order)
  }

  if whole.width * whole.height > small_copy {
    return run_large_copy(pipeline, from, edit to, whole)
  }

  // A small copy would be over before the processor saw where it was going.
  prefetch(from, whole.from, whole.width * source.format.depth, whole.height)
  prefetch(to, whole.to, kept.to.width * target.format.depth, kept.to.height)
  run_small_copy(pipeline, from, edit to, whole)
}

// The pattern as it lies on the source's area. A copy that doesn't dither isn't slowed by finding
// it.
inline fn pattern_for(
  pipeline: Pipeline,
  source: Surface,
  kept: Clipped,
  anchor: Anchor,
  corner: Spot,
) -> Pattern {
  proved require fits(kept.from, source.extent())
  claim never panics

  if not pipeline.uses_pattern { return no_pattern }
  spot = first_spot(anchor, kept, source.extent(), pipeline.turn, corner)
  Pattern(spot, pipeline.turn, kept.from.width)
}

inline fn run_large_copy(pipeline: Pipeline, from: [u8], edit to: [u8], whole: Pass) {
  proved require is_inside(pipeline, whole, from.size, to.size)
  claim never panics
  claim writes_only(pipeline, whole, old to, to)

  // A single stage needs no buffer, so it only needs tiles to keep a sideways copy in the cache.
  if pipeline.stages is [only] and not pipeline.turn.is_sideways {
    only.run(from, edit to, whole)
  } else {
    run_tiles(pipeline, from, edit to, whole)
  }
}

inline fn run_small_copy(pipeline: Pipeline, from: [u8], edit to: [u8], whole: Pass) {
  proved require is_inside(pipeline, whole, from.size, to.size)
  proved require whole.width * whole.height <= small_copy
  claim never panics
  claim writes_only(pipeline, whole, old to, to)

  if pipeline.stages is [only] { return only.run(from, edit to, whole) }

  // A buffer has to be cleared, so the copy gets the smallest that will do.
  needed = scratch_size(pipeline, whole.width, whole.height)
  if needed <= 768 {
    run_one_tile<768>(pipeline, from, edit to, whole)
  } else if needed <= 2048 {
    run_one_tile<2048>(pipeline, from, edit to, whole)
  } else if needed <= 5120 {
    run_one_tile<5120>(pipeline, from, edit to, whole)
  } else if needed <= 10240 {
    run_one_tile<10240>(pipeline, from, edit to, whole)
  } else if needed <= max_scratch {
    run_one_tile<max_scratch>(pipeline, from, edit to, whole)
  } else {
    run_tiles(pipeline, from, edit to, whole)
  }
}

// The most bytes that a row has between two stages.
inline fn row_size(pipeline: Pipeline, width: Length) -> Int {
  max(width * pipeline.pixel_size, if pipeline.from < 8 { width + neighbors } else { 0 })
}

inline fn scratch_size(pipeline: Pipeline, width: Length, height: Length) -> Int {
  buffer = row_size(pipeline, width) * height + 2 * margin
  if pipeline.stages.size > 2 { 2 * buffer } else { buffer }
}

simd fn run_one_tile<size>(pipeline: Pipeline, from: [u8], edit to: [u8], tile: Pass) {
  proved require is_inside(pipeline, tile, from.size, to.size)
  proved require has_room(pipeline, tile.width, tile.height, size)
  claim never panics
  claim writes_only(pipeline, tile, old to, to)

  simd512.enable()
  var scratch = [u8(0); size]
  run_stages(pipeline, from, edit to, tile, edit scratch)
}

simd fn run_tiles(pipeline: Pipeline, from: [u8], edit to: [u8], whole: Pass) {
  proved require is_inside(pipeline, whole, from.size, to.size)
  claim never panics
  claim writes_only(pipeline, whole, old to, to)

  simd512.enable()
  var scratch = [u8(0); max_scratch]
  if pipeline.turn.is_sideways {
    run_sideways_tiles(pipeline, from, edit to, whole, edit scratch)
  } else {
    run_wide_tiles(pipeline, from, edit to, whole, edit scratch)
  }
}

// Tiles are as wide as they can be, so that both pictures are visited in order.
fn run_wide_tiles(pipeline: Pipeline, from: [u8], edit to: [u8], whole: Pass, edit scratch: [u8]) {
  proved require is_inside(pipeline, whole, from.size, to.size)
  proved require not pipeline.turn.is_sideways, scratch.size == max_scratch
  claim never panics
  claim writes_only(pipeline, whole, old to, to)

  columns = min(whole.width, wide_tile_pixels)

  // A small tile lets reading and writing overlap, but packed pixels take little time for either.
  room = if max(pipeline.from, pipeline.to) < 8 {
    buffer_size
  } else {
    wide_tile_pixels * pipeline.pixel_size
  }

  rows = max(room / row_size(pipeline, columns), 1)

  // This is why the largest tile fits a buffer.
  prove rows * row_size(pipeline, columns) <= buffer_size
  for y in 0..whole.height by rows {
    for x in 0..whole.width by columns {
      (width, height) = (min(columns, whole.width - x), min(rows, whole.height - y))
      from_x = if pipeline.turn.reverses_x { whole.width - width - x } else { x }
      proof pixel_is_inside(pipeline, whole, from_x, y, x, y, from.size, to.size)
      tile = Pass {
        from: whole.from.moved(from_x * pipeline.from, y, rows * whole.from.step),
        to: whole.to.moved(x * pipeline.to, y, rows * whole.to.step),
        width,
        height,
        is_mirrored: whole.is_mirrored,
        pattern: whole.pattern.moved(from_x, y),
      }

      proof tile_is_inside(pipeline, whole, tile, from_x, y, x, y, from.size, to.size)
      proof tile_has_room(pipeline, width, height, columns, rows)
      spec before = to
      run_stages(pipeline, from, edit to, tile, edit scratch)
      proof tile_written(pipeline, whole, tile, old to, before, to)
    }
  }
}

// Goes down a band of the source's columns, and so along some of the target's rows. A band is at
// least a cache line wide.
fn run_sideways_tiles(
  pipeline: Pipeline,
  from: [u8],
  edit to: [u8],
  whole: Pass,
  edit scratch: [u8],
) {
  proved require is_inside(pipeline, whole, from.size, to.size)
  proved require pipeline.turn.is_sideways, scratch.size == max_scratch
  claim never panics
  claim writes_only(pipeline, whole, old to, to)

  columns = sideways_columns

  // Short tiles keep the prefetches of both pictures close together, but each stage has a cost.
  usual_rows = if pipeline.stages.size == 1 and pipeline.from > 8 {
    16
  } else if pipeline.pixel_size > 2 {
    32
  } else {
    64
  }

  // A narrow copy has room for more.
  rows = usual_rows * (row_size(pipeline, columns) / row_size(pipeline, min(columns, whole.width)))

  // This is why the largest tile fits a buffer.
  prove rows * row_size(pipeline, min(columns, whole.width)) <= buffer_size
  band = max(columns, 512 / pipeline.from)
  for left in 0..whole.width by band {
    for y in 0..whole.height by rows {
      for x in left..min(left + band, whole.width) by columns {
        proof pixel_is_inside(pipeline, whole, x, y, y, x, from.size, to.size)
        tile = Pass {
          from: whole.from.moved(x * pipeline.from, y, rows_ahead * whole.from.step),
          to: whole.to.moved(y * pipeline.to, x, bytes_ahead),
          width: min(columns, whole.width - x),
          height: min(rows, whole.height - y),
          pattern: whole.pattern.moved(x, y),
        }

        proof tile_is_inside(pipeline, whole, tile, x, y, y, x, from.size, to.size)
        proof tile_has_room(pipeline, tile.width, tile.height, min(columns, whole.width), rows)
        spec before = to
        run_stages(pipeline, from, edit to, tile, edit scratch)
        proof tile_written(pipeline, whole, tile, old to, before, to)
      }
    }
  }
}

fn run_stages(pipeline: Pipeline, from: [u8], edit to: [u8], tile: Pass, edit scratch: [u8]) {
  proved require is_inside(pipeline, tile, from.size, to.size)
  proved require has_room(pipeline, tile.width, tile.height, scratch.size),
    scratch.size <= max_scratch
  claim never panics
  claim writes_only(pipeline, tile, old to, to)

  half = if pipeline.stages.size > 2 { scratch.size / 2 } else { scratch.size }
  var rows = tile.from, width = tile.width, height = tile.height
  for i, stage in pipeline.stages {
    // The block is on its side once it has been transposed.
    invariant (width, height)
      == if transposes(pipeline.stages[..i]) == 0 {
        (tile.width, tile.height)
      } else {
        (tile.height, tile.width)
      }

    // Each stage after the first finds its pixels in a buffer, clear of the margins.
    invariant if i == 0 {
      rows == tile.from
    } else {
      is_in_buffer(rows, width * pipeline.stages[i].from, height, half)
        and (pipeline.stages[i].from < 8 or rows.lead == 0)
    }

    prove transposes(pipeline.stages[..i + 1]) <= transposes(pipeline.stages)
    prove transposes(pipeline.stages[..i + 1])
      == transposes(pipeline.stages[..i]) + Int(stage.action is :transpose)
    prove stage.source(Pass { from: rows, to: tile.to, width, height })
      .fits(if i == 0 { from.size } else { half })
    is_mirrored = i == 0 and tile.is_mirrored
    if i == pipeline.stages.size - 1 {
      input = if i == 0 { from } else if i % 2 == 1 { scratch[..half] } else { scratch[half..] }
      prove stage.target_bits(Pass { from: rows, to: tile.to, width, height })
        == target_of(pipeline, tile)
      proof tile.to.bits_fit(
        target_of(pipeline, tile).size,
        target_of(pipeline, tile).rows,
        to.size,
      )
      return stage.run(input, edit to, Pass {
        from: rows,
        to: tile.to,
        width,
        height,
        is_mirrored,
        pattern: tile.pattern,
      })
    }

    prove width * height * pipeline.pixel_size + 2 * margin <= half
    prove if stage.from < 8 { i == 0 and (width + neighbors) * height + 2 * margin <= half }
    prove if stage.to >= 8 { width * height * (stage.to / 8) + 2 * margin <= half }
    output = stage.output(rows.lead, width, height)
    prove output.step * (if stage.action is :transpose { width } else { height }) + 2 * margin
      <= half
    pass = Pass {
      from: rows,
      to: Rows { start: margin, step: output.step },
      width,
      height,
      is_mirrored,
      pattern: tile.pattern,
    }

    prove stage.target(pass)
      == pass.to.block(output.step, if stage.action is :transpose { width } else { height })
    prove stage.target(pass).fits(half)
    if i == 0 {
      stage.run(from, edit scratch[..half], pass)
    } else if i % 2 == 0 {
      stage.run(scratch[half..], edit scratch[..half], pass)
    } else {
      stage.run(scratch[..half], edit scratch[half..], pass)
    }

    rows = Rows { start: margin + output.start, lead: output.lead, step: output.step }
    if stage.action is :transpose { (width, height) = (height, width) }
  }
}
