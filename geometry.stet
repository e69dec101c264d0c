// Rectangles, the eight ways to turn one, and clipping.

// x grows to the right and y downward. A rectangle is empty unless both of its sizes are positive.
pub data Rect { x: Int = 0, y: Int = 0, width: Int, height: Int }

// Each turn first reverses some of the source's axes, and then swaps the two if it's sideways.
// `mirrored` exchanges left and right, and `flipped` top and bottom.
pub table Turn     | reverses_x: Bool | reverses_y: Bool | is_sideways: Bool {
  upright          | false            | false            | false
  clockwise        | false            | true             | true
  upside_down      | true             | true             | false
  counterclockwise | true             | false            | true
  mirrored         | true             | false            | false
  flipped          | false            | true             | false
  transposed       | false            | false            | true
  antitransposed   | true             | true             | true
}

// The turn that undoes this one, such as to map a touch on the screen back to the picture.
pub fn Turn.inverse(self) -> Turn {
  match self {
    :clockwise => :counterclockwise
    :counterclockwise => :clockwise
    :upright | :upside_down | :mirrored | :flipped | :transposed | :antitransposed => self
  }
}

// Returns where part of a picture ends up when the whole picture, of the given size, is turned.
pub fn Turn.apply(self, area: Rect, width: Int, height: Int) -> Rect {
  x = if @reverses_x { width - area.x - area.width } else { area.x }
  y = if @reverses_y { height - area.y - area.height } else { area.y }
  if @is_sideways {
    Rect { x: y, y: x, width: area.height, height: area.width }
  } else {
    Rect { ..area, x, y }
  }
}

// The width and height of a surface.
pub type Length = Int where 0 <= it < 1 << 31
pub data Extent { width: Length, height: Length }

// Returns the part of a rectangle that is on a surface, which may be empty.
internal fn Rect.within(self, extent: Extent) -> Rect {
  claim result == Rect { width: 0, height: 0 } or fits(result, extent)
  claim every point: Point {
    has(result, point.column, point.row)
      == (has(self, point.column, point.row) and is_inside(extent, point.column, point.row))
  }

  clip(self, extent, :upright, @x, @y, extent)?.from else Rect { width: 0, height: 0 }
}

// The pixels that a copy reads, and those that it writes.
pub data Clipped { from: Rect, to: Rect }

pub spec fn Clipped.has_turned_size(self, turn: Turn) -> Bool {
  (@to.width, @to.height)
    == if turn.is_sideways { (@from.height, @from.width) } else { (@from.width, @from.height) }
}

// Clips a copy of `area` whose top left corner, once it's turned, is at (x, y) in the target.
// Returns none if no pixel is left.
pub fn clip(area: Rect, source: Extent, turn: Turn, x: Int, y: Int, target: Extent) -> Clipped? {
  claim never panics

  // A pixel is kept exactly if it's in the area and in both surfaces.
  claim every column: Int, row: Int {
    (result is some(kept) and has(kept.from, column, row))
      == (has(area, column, row)
        and is_inside(source, column, row)
        and is_inside(
          target,
          landing_x(area, turn, x, column, row),
          landing_y(area, turn, y, column, row),
        ))
  }

  // It lands where it would have without the clipping.
  claim if result is some(kept) {
    every column: Int, row: Int {
      landing_x(kept.from, turn, kept.to.x, column, row) == landing_x(area, turn, x, column, row)
        and landing_y(kept.from, turn, kept.to.y, column, row)
          == landing_y(area, turn, y, column, row)
    }
  }

  claim Request { area, frame: area, turn, x, y }.fills(result?.to, source, target)
  claim if result is some(kept) { fits(kept.from, source) and fits(kept.to, target) }
  claim if result is some(kept) { kept.has_turned_size(turn) }

  (to_x, room_x) = if turn.is_sideways { (y, target.height) } else { (x, target.width) }
  (to_y, room_y) = if turn.is_sideways { (x, target.width) } else { (y, target.height) }
  across = try clip_axis(area.x, area.width, source.width, turn.reverses_x, to_x, room_x)
  down = try clip_axis(area.y, area.height, source.height, turn.reverses_y, to_y, room_y)
  (new_across, new_down) = if turn.is_sideways { (down, across) } else { (across, down) }
  Clipped {
    from: Rect { x: across.from, y: down.from, width: across.length, height: down.length },
    to: Rect {
      x: new_across.to,
      y: new_down.to,
      width: new_across.length,
      height: new_down.length,
    },
  }
}

data Span { from: Length, to: Length, length: Length }

inline fn clip_axis(
  from: Int,
  length: Int,
  source_size: Length,
  is_reversed: Bool,
  to: Int,
  target_size: Length,
) -> Span? {
  // Most spans don't stick out at all.
  if from >= 0 and to >= 0 and 0 < length <= min(source_size - from, target_size - to) {
    return Span { from, to, length }
  }

  cut_axis(from, length, source_size, is_reversed, to, target_size)
}

// The sums are in 128 bits, so that no position is too far away to be clipped.
fn cut_axis(
  from: i128,
  length: i128,
  source_size: Length,
  is_reversed: Bool,
  to: i128,
  target_size: Length,
) -> Span? {
  // These are how far the span sticks out of the target, at each end.
  low = max(-to, 0)
  high = max(to + length - target_size, 0)

  // These are how much to cut, at each end in the source.
  first = max(-from, if is_reversed { high } else { low })
  last = max(from + length - source_size, if is_reversed { low } else { high })
  if first + last >= length { return none }
  Span {
    from: Int(from + first),
    to: Int(to + if is_reversed { last } else { first }),
    length: Int(length - first - last),
  }
}

// The source's pixels that a copy is asked for, and where they go: it turns `frame`, and puts its
// new top left corner at (x, y).
pub spec data Request { area: Rect, frame: Rect, turn: Turn, x: Int, y: Int }

// A spec type's numbers have no limit, so these are all the pixels of the plane.
spec data Point { column: Int, row: Int }

// Whether a rectangle has exactly the places in the target where the pixels that were asked for
// land, or is none if there are no such places.
pub spec fn Request.fills(self, written: Rect?, source: Extent, target: Extent) -> Bool {
  (if written is some(inside) { fits(inside, target) }) and every point: Point {
    (column, row) = (point.column, point.row)
    x = landing_x(@frame, @turn, @x, column, row)
    y = landing_y(@frame, @turn, @y, column, row)
    (written is some(inside) and has(inside, x, y))
      == (has(@area, column, row) and is_inside(source, column, row) and is_inside(target, x, y))
  }
}

pub spec fn has(area: Rect, column: Int, row: Int) -> Bool {
  area.x <= column < area.x + area.width and area.y <= row < area.y + area.height
}

spec fn is_inside(extent: Extent, column: Int, row: Int) -> Bool {
  0 <= column < extent.width and 0 <= row < extent.height
}

pub spec fn fits(area: Rect, extent: Extent) -> Bool {
  0 <= area.x < area.x + area.width <= extent.width
    and 0 <= area.y < area.y + area.height <= extent.height
}

// These two say where a pixel lands, for each turn by name, without the table's columns.
pub spec fn landing_x(area: Rect, turn: Turn, x: Int, column: Int, row: Int) -> Int {
  x + match turn {
    :upright | :flipped => column - area.x
    :mirrored | :upside_down => area.x + area.width - 1 - column
    :counterclockwise | :transposed => row - area.y
    :clockwise | :antitransposed => area.y + area.height - 1 - row
  }
}

pub spec fn landing_y(area: Rect, turn: Turn, y: Int, column: Int, row: Int) -> Int {
  y + match turn {
    :upright | :mirrored => row - area.y
    :flipped | :upside_down => area.y + area.height - 1 - row
    :clockwise | :transposed => column - area.x
    :counterclockwise | :antitransposed => area.x + area.width - 1 - column
  }
}
