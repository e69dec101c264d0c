// Cuts a copy into tiles that fit the first-level cache, and sends each through the stages.

import ../geometry { Clipped, Length, Rect }
import ../pixels/format { Depth }
import ../surface { Surface }
import ./pass { Pass, Rows, Step }
import ./pipeline { Pipeline }

// Where one side of a copy is: the position in bits of its first row's first pixel, and the bytes
// from one row to the next.
data Side { start: Size, step: Step, depth: Depth }

fn side_of(surface: Surface, area: Rect, is_bottom_up: Bool) -> Side {
  y: Length = if is_bottom_up { area.y + area.height - 1 } else { area.y }
  x: Length = area.x
  Side {
    start: y * surface.stride + x * surface.format.depth / 8,
    step: if is_bottom_up { -surface.stride } else { surface.stride },
    depth: surface.format.depth,
  }
}

inline fn Side.rows(self, x: Length, y: Length, ahead: Int) -> Rows {
  Rows { start: @start + y * @step + x * @depth / 8, step: @step, ahead }
}

// Asks for all of a block's cache lines at once, so that the waits for them overlap.
inline fn prefetch(buffer: [u8], side: Side, width: Length, height: Length) {
  last = (width * side.depth + 7) / 8 - 1
  for y in 0..height {
    start = side.start + y * side.step
    var x = 0
    while x < last {
      buffer.prefetch(start + x)
      x += 64
    }

    buffer.prefetch(start + last)
  }
}

const tile_rows = 32
const tile_columns = 64

pub fn copy_area(
  pipeline: Pipeline,
  source: Surface,
  target: Surface,
  kept: Clipped,
  from: [u8],
  edit to: [u8],
) {
  // The source's rows are taken in the order that they have in the target, whether they're rows or
  // columns there.
  turn = pipeline.turn
  input = side_of(source, kept.from, turn.reverses_y)
  output = side_of(target, kept.to, turn.is_sideways and turn.reverses_x)
  width: Length = kept.from.width
  height: Length = kept.from.height
  if width * height <= 4096 {
    prefetch(from, input, width, height)
    prefetch(to, output, kept.to.width, kept.to.height)
  }

  if not turn.is_sideways or width * height <= 4096 {
    pass = Pass { from: input.rows(0, 0, 0), to: output.rows(0, 0, 0), width, height }
    return pipeline.stages[0].run(from, edit to, pass)
  }

  for x in 0..width by tile_columns {
    for y in 0..height by tile_rows {
      pass = Pass {
        from: input.rows(x, y, tile_rows * input.step),
        to: output.rows(y, x, 128),
        width: min(tile_columns, width - x),
        height: min(tile_rows, height - y),
      }

      pipeline.stages[0].run(from, edit to, pass)
    }
  }
}
