// The dithering pattern, as it lies on a block of pixels. It's upright on the target, and pixels
// are dithered before they're turned, so a block sees it turned the other way.

import ../geometry { Clipped, Extent, Rect, Turn, landing_x, landing_y }

const thresholds: [[u8; 8]; 8] = [
  [0, 32, 8, 40, 2, 34, 10, 42],
  [48, 16, 56, 24, 50, 18, 58, 26],
  [12, 44, 4, 36, 14, 46, 6, 38],
  [60, 28, 52, 20, 62, 30, 54, 22],
  [3, 35, 11, 43, 1, 33, 9, 41],
  [51, 19, 59, 27, 49, 17, 57, 25],
  [15, 47, 7, 39, 13, 45, 5, 37],
  [63, 31, 55, 23, 61, 29, 53, 21],
]

// What the pattern is fixed to. It starts at the top left corner of the screen, or of the whole
// source once that's turned.
pub type Anchor = screen | picture

// A place in the pattern. It repeats every 8 pixels, so these are meant to wrap.
pub data Spot { x: u8, y: u8 }

pub inline fn Spot.new(x: Int, y: Int) -> Spot { Spot { x: u8.wrap(x), y: u8.wrap(y) } }

pub inline fn Spot.moved(self, x: Int, y: Int) -> Spot {
  Spot { x: @x +% u8.wrap(x), y: @y +% u8.wrap(y) }
}

// Where the top left pixel that a copy writes lies in the pattern. `corner` is where the target's
// top left corner lies on the screen.
pub inline fn first_spot(
  anchor: Anchor,
  kept: Clipped,
  source: Extent,
  turn: Turn,
  corner: Spot,
) -> Spot {
  spec whole = Rect { width: source.width, height: source.height }

  // Counted from there, each pixel has its place in the turned whole. So it doesn't matter where
  // the copy goes, or which of the other pixels it has.
  claim if anchor is :picture {
    every column: Int, row: Int {
      x = landing_x(kept.from, turn, result.x, column, row)
      y = landing_y(kept.from, turn, result.y, column, row)
      (x - landing_x(whole, turn, 0, column, row)) % 8 == 0
        and (y - landing_y(whole, turn, 0, column, row)) % 8 == 0
    }
  }

  match anchor {
    :screen => corner.moved(kept.to.x, kept.to.y)
    :picture => {
      place = turn.apply(kept.from, source.width, source.height)
      Spot(place.x, place.y)
    }
  }
}

// Where in `lines` a block's first row starts. It's one number, so that passing it from stage to
// stage doesn't slow down a glyph that isn't dithered.
pub type Pattern { start: u16 }

pub const no_pattern = Pattern { start: 0 }

// The pattern for a block of this width, whose top left corner will be at `place` once it's turned.
// Its rows have to be in the order that they'll have there, whether as rows or as columns.
pub inline fn Pattern.new(place: Spot, turn: Turn, width: Int) -> Pattern {
  (along, line) = if turn.is_sideways { (place.y, place.x) } else { (place.x, place.y) }
  first = if turn.reverses_x { 1 -% along -% u8.wrap(width) } else { along }
  direction = 2 * Int(turn.is_sideways) + Int(turn.reverses_x)
  Pattern { start: u16(8 * line_size * direction) }.moved(first, line)
}

// The pattern from a pixel of the block that is further along and further down. The mask drops
// the carries, so that a row stays within the first 8 places of one of its direction's 8 lines.
pub inline fn Pattern.moved(self, x: Int, y: Int) -> Pattern {
  within = (@start +% u16(x & 7) +% u16(line_size * (y & 7))) & (7 * line_size + 7)
  Pattern { start: (@start & (3 * 8 * line_size)) | within }
}

// The thresholds of sixteen pixels in a row of the block, from (x, y) on.
pub inline fn Pattern.row_at(self, x: Int, y: Int) -> [u32; 16] {
  start = Int(@moved(x, y).start)
  var row = [u32(0); 16]
  for k in 0..16 { row[k] = u32(lines[start + k] & 63) }
  row
}

// Each row of the pattern, forward and then backward, and then each column. A line is long enough
// for sixteen pixels from any of its first eight.
const lines = all_lines()
const line_size = 32

fn all_lines() -> [u8; 32 * line_size] {
  var all = [u8(0); 32 * line_size]
  for number in 0..8 {
    for k in 0..line_size {
      back = (-k).floor_mod(8)
      all[line_size * number + k] = thresholds[number][k % 8]
      all[line_size * (8 + number) + k] = thresholds[number][back]
      all[line_size * (16 + number) + k] = thresholds[k % 8][number]
      all[line_size * (24 + number) + k] = thresholds[back][number]
    }
  }

  all
}
