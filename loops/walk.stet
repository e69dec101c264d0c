// Walks over a rectangle in the order that suits its turn, and hands its rows to a Converter.

import ../geometry { Clipped, Rect, Turn }
import ../surface { Surface, bytes_for }
import ./mirror { reverse_pixels }
import ./rows { Converter, Run, Scratch }
import ./transpose { Patch, tile_columns, tile_pitch, tile_rows, tile_size, transpose }

// Some rows of a buffer, by the position in bits of the first one's first pixel, and the distance
// to the next. That's negative if they're taken from the bottom up.
data Rows { start: Int, step: Int }

fn rows_of(surface: Surface, area: Rect, is_bottom_up: Bool) -> Rows {
  y = if is_bottom_up { area.y + area.height - 1 } else { area.y }
  Rows {
    start: 8 * y * surface.stride + area.x * surface.format.depth,
    step: if is_bottom_up { -8 * surface.stride } else { 8 * surface.stride },
  }
}

fn Rows.at(self, row: Int) -> Size { @start + row * @step }

// A copy, with its size as the source sees it. The source's rows are in the order that they have
// in the target, whether they're rows or columns there.
pub type Walk { from: Rows, to: Rows, width: Size, height: Size, turn: Turn }

pub fn Walk.new(source: Surface, target: Surface, kept: Clipped, turn: Turn) -> Walk {
  Walk {
    from: rows_of(source, kept.from, turn.reverses_y),
    to: rows_of(target, kept.to, turn.is_sideways and turn.reverses_x),
    width: kept.from.width,
    height: kept.from.height,
    turn,
  }
}

pub fn Walk.run(self, converter: Converter, from: [u8], edit to: [u8]) {
  var scratch = Scratch()
  if @turn.is_sideways {
    @run_sideways(converter, from, edit to, edit scratch)
  } else if @turn.reverses_x {
    @run_mirrored(converter, from, edit to, edit scratch)
  } else {
    for y in 0..@height {
      run = Run { buffer: from, start: @from.at(y), count: @width }
      converter.write_row(run, edit to, @to.at(y), edit scratch)
    }
  }
}

// How many pixels are reversed at a time.
const mirror_size = 512

fn Walk.run_mirrored(self, converter: Converter, from: [u8], edit to: [u8], edit scratch: Scratch) {
  depth = converter.from.depth
  var reversed = [u8(0); 4 * mirror_size]
  for y in 0..@height {
    for x in 0..@width by mirror_size {
      count = min(mirror_size, @width - x)
      end = @from.at(y) + (@width - x) * depth
      (first, past) = ((end - count * depth) / 8, (end + 7) / 8)
      reverse_pixels(from[first..past], edit reversed[..past - first], depth)

      // What followed the pixels in their last byte now comes before them.
      run = Run { buffer: reversed, start: 8 * past - end, count }
      converter.write_row(run, edit to, @to.at(y) + x * converter.to.depth, edit scratch)
    }
  }
}

fn Walk.run_sideways(self, converter: Converter, from: [u8], edit to: [u8], edit scratch: Scratch) {
  depth = converter.from.depth
  var tile = [u8(0); tile_size]

  // Tiles begin at a whole byte, which may hold some pixels to the left of the rectangle.
  lead = @from.start % 8 / depth
  for left in -lead..@width by tile_columns(depth) {
    right = min(left + tile_columns(depth), @width)
    for top in 0..@height by tile_rows(depth) {
      patch = Patch {
        start: (@from.at(top) + left * depth) / 8,
        step: @from.step / 8,
        bytes: bytes_for(right - left, depth),
        rows: min(tile_rows(depth), @height - top),
      }

      transpose(from, patch, depth, converter.from.order, edit tile)
      for x in max(left, 0)..right {
        start = @to.at(x) + top * converter.to.depth

        // The processor can't foresee the jump to the next row, so it's told two rows ahead.
        prefetch_bytes(to, (start + 2 * @to.step) / 8, bytes_for(patch.rows, converter.to.depth))
        run = Run { buffer: tile, start: 8 * (x - left) * tile_pitch(depth), count: patch.rows }
        converter.write_row(run, edit to, start, edit scratch)
      }
    }
  }
}

// A hint that is outside the buffer does nothing.
fn prefetch_bytes(buffer: [u8], start: Int, count: Size) {
  for at in start..start + count by 64 { buffer.prefetch(at) }
}
