// Cuts a copy into tiles that fit the first-level cache, and sends each through the stages.
//
// The first stage reads the source and the last writes the target. Between them, a tile goes back
// and forth between two buffers on the stack.

import ../geometry { Clipped, Length, Rect }
import ../pixels/format { Depth }
import ../surface { Surface }
import ./pass { BitOffset, Pass, Rows, Step }
import ./pipeline { Pipeline }

// The bytes in each of the two buffers. They have to be cleared, so a small copy gets small ones.
const small_tile = 1024
const large_tile = 8192

// A copy of up to this many pixels is fetched all at once.
const small_copy = 4096

// Unpacking and packing work on whole bytes, so a row may have up to 7 more pixels at each end.
const margin = 14

// Where one side of a copy is. The fields are those of Rows.
data Side { start: Size, lead: BitOffset, step: Step, depth: Depth }

inline fn side_of(surface: Surface, area: Rect, is_bottom_up: Bool) -> Side {
  y: Length = if is_bottom_up { area.y + area.height - 1 } else { area.y }
  x: Length = area.x
  Side {
    start: y * surface.stride + x * surface.format.depth / 8,
    lead: x * surface.format.depth % 8,
    step: if is_bottom_up { -surface.stride } else { surface.stride },
    depth: surface.format.depth,
  }
}

inline fn Side.rows(self, x: Length, y: Length, ahead: Int = 0) -> Rows {
  bits = @lead + x * @depth
  Rows { start: @start + y * @step + bits / 8, lead: bits % 8, step: @step, ahead }
}

// Asks for all of a block's cache lines at once, so that the waits for them overlap.
inline fn prefetch(buffer: [u8], side: Side, width: Length, height: Length) {
  last = (side.lead + width * side.depth - 1) >> 3
  for y in 0..height {
    start = side.start + y * side.step
    var x = 0
    while x < last {
      buffer.prefetch(start + x)
      x += 64
    }

    buffer.prefetch(start + last)
  }
}

// A copy, with its size as the source sees it. The source's rows are in the order that they have
// in the target, whether they're rows or columns there.
data Walk { from: Side, to: Side, width: Length, height: Length }

pub fn copy_area(
  pipeline: Pipeline,
  source: Surface,
  target: Surface,
  kept: Clipped,
  from: [u8],
  edit to: [u8],
) {
  turn = pipeline.turn
  walk = Walk {
    from: side_of(source, kept.from, turn.reverses_y),
    to: side_of(target, kept.to, turn.is_sideways and turn.reverses_x),
    width: kept.from.width,
    height: kept.from.height,
  }

  pixels = walk.width * walk.height
  tile_size = walk.row_size(pipeline) * walk.height
  if pixels <= small_copy {
    prefetch(from, walk.from, walk.width, walk.height)
    prefetch(to, walk.to, kept.to.width, kept.to.height)
  }

  whole = Pass {
    from: walk.from.rows(0, 0),
    to: walk.to.rows(0, 0),
    width: walk.width,
    height: walk.height,
  }

  if pipeline.stages is [only] and (pixels <= small_copy or not turn.is_sideways) {
    only.run(from, edit to, whole)
  } else if tile_size <= small_tile {
    var even = [u8(0); small_tile + 128], odd = [u8(0); small_tile + 128]
    run_stages(pipeline, from, edit to, whole, edit even, edit odd)
  } else {
    var even = [u8(0); large_tile + 128], odd = [u8(0); large_tile + 128]
    if tile_size <= large_tile {
      run_stages(pipeline, from, edit to, whole, edit even, edit odd)
    } else if turn.is_sideways {
      walk.sideways_tiles(
        pipeline,
        pass => run_stages(pipeline, from, edit to, pass, edit even, edit odd),
      )
    } else {
      walk.level_tiles(
        pipeline,
        pass => run_stages(pipeline, from, edit to, pass, edit even, edit odd),
      )
    }
  }
}

// The most bytes that a row has between two stages.
inline fn Walk.row_size(self, pipeline: Pipeline) -> Int {
  max(@width * pipeline.pixel_size, if @from.depth < 8 { @width + margin } else { 0 })
}

// Tiles are as wide as they can be, so that both pictures are visited in order.
inline fn Walk.level_tiles(self, pipeline: Pipeline, visit: fn(Pass)) {
  columns = min(@width, large_tile / 4)
  rows = max(large_tile / @row_size(pipeline), 1)
  for y in 0..@height by rows {
    for x in 0..@width by columns {
      (width, height) = (min(columns, @width - x), min(rows, @height - y))
      from_x = if pipeline.turn.reverses_x { @width - width - x } else { x }
      visit(Pass { from: @from.rows(from_x, y), to: @to.rows(x, y), width, height })
    }
  }
}

// Goes down a band of the source's columns, and so along some of the target's rows. A band is at
// least a cache line wide.
inline fn Walk.sideways_tiles(self, pipeline: Pipeline, visit: fn(Pass)) {
  columns = 64
  rows = if pipeline.pixel_size > 2 or @to.depth > 16 { 32 } else { 64 }
  band = max(columns, 512 / @from.depth)
  for left in 0..@width by band {
    for y in 0..@height by rows {
      for x in left..min(left + band, @width) by columns {
        visit(Pass {
          from: @from.rows(x, y, rows * @from.step),
          to: @to.rows(y, x, 128),
          width: min(columns, @width - x),
          height: min(rows, @height - y),
        })
      }
    }
  }
}

fn run_stages(
  pipeline: Pipeline,
  from: [u8],
  edit to: [u8],
  tile: Pass,
  edit even: [u8],
  edit odd: [u8],
) {
  var pass = tile
  last = pipeline.stages.size - 1
  for i, stage in pipeline.stages {
    if i == last {
      pass.to = tile.to
      return stage.run(if i == 0 { from } else if i % 2 == 1 { even } else { odd }, edit to, pass)
    }

    (width, height) = if stage.action is :transpose {
      (pass.height, pass.width)
    } else {
      (pass.width, pass.height)
    }

    (skipped, step) = if stage.action is :unpack(_) {
      per_byte = 3 - stage.from / 2
      (
        pass.from.lead >> (stage.from / 2),
        ((pass.from.lead + width * stage.from + 7) / 8) << per_byte,
      )
    } else {
      (0, width * stage.to / 8)
    }

    pass.to = Rows { start: 64, step }
    if i % 2 == 0 {
      stage.run(if i == 0 { from } else { odd }, edit even, pass)
    } else {
      stage.run(even, edit odd, pass)
    }

    pass = Pass { ..pass, from: Rows { start: 64 + skipped, step }, width, height }
  }
}
