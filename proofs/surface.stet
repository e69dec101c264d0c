// Why an area that is on a surface is in its buffer, and shares no bit with another pixel.

part of surface

internal proof fn Surface.holds_any_area(self, area: Rect, room: Int) {
  require fits(area, @extent()), room >= @min_bytes()
  claim @holds(area, room)
}

// The slice of a buffer that has just an area's rows.
internal proof fn Surface.rows_hold_area(self, area: Rect, room: Int) {
  spec size = min((area.y + area.height) * @stride, room) - area.y * @stride

  require fits(area, @extent()), room >= @min_bytes()

  claim @stride > 0 and area.y * @stride >= 0 and 0 < size <= area.height * @stride
  claim @holds(Rect { ..area, y: 0 }, size)
}

// A chunk of that slice, with up to `height` rows.
internal proof fn Surface.band_holds_area(self, area: Rect, size: Int, start: Int, height: Length) {
  require @stride > 0,
    height > 0,
    @holds(Rect { ..area, y: 0 }, size),
    size <= area.height * @stride
  require 0 <= start < size, start % (height * @stride) == 0
  claim start == start / @stride * @stride and 0 <= start / @stride < area.height
  claim @holds(
    Rect { ..area, y: 0, height: min(height, area.height - start / @stride) },
    min(height * @stride, size - start),
  )
}

// A copy's claim is about bits. This says what it means for a caller who reads the pixels.
internal proof fn Surface.other_pixels_are_kept(
  self,
  area: Rect,
  before: [u8],
  after: [u8],
  x: Length,
  y: Length,
) {
  spec depth = @format.depth
  spec first = 8 * y * @stride + x * depth

  require @differs_only_in(area, before, after), fits(area, @extent()), before.size >= @min_bytes()
  require x < @width, y < @height, not has(area, x, y)

  claim @get(after, x, y) == @get(before, x, y)

  @holds_any_area(Rect { x, y, width: 1, height: 1 }, before.size)
  prove every row in 0..area.height {
    @bits_of(area).row(row) >= first + depth
      or @bits_of(area).row(row) + area.width * depth <= first
  } by {
    cases area.y + row < y, area.y + row == y
  }

  prove every at in first..first + depth { not @bits_of(area).has(at, 1) }
  prove every at in first..first + depth { is_same_bit(before, after, at, @format.order) }
  if depth < 8 {
    prove every bit in first % 8..first % 8 + depth {
      bit_of(after[first / 8], bit, @format.order) == bit_of(before[first / 8], bit, @format.order)
    } by {
      prove is_same_bit(before, after, first / 8 * 8 + bit, @format.order)
    }

    same_bits_are_equal(after[first / 8], before[first / 8], first % 8, depth, @format.order)
  } else {
    prove every i in first / 8..first / 8 + depth / 8 { after[i] == before[i] } by {
      prove every bit in 0..8 {
        bit_of(after[i], bit, @format.order) == bit_of(before[i], bit, @format.order)
      } by {
        prove is_same_bit(before, after, 8 * i + bit, @format.order)
      }

      same_bits_are_equal(after[i], before[i], 0, 8, @format.order)
    }
  }
}

proof fn same_bits_are_equal(a: u8, b: u8, start: Int, count: Int, order: Order) {
  spec shift = if order is :low_first { start } else { 8 - count - start }

  require 0 <= start < start + count <= 8
  require every bit in 0..8 {
    if start <= bit < start + count { bit_of(a, bit, order) == bit_of(b, bit, order) }
  }

  claim (u32(a) >> shift) & u32((1 << count) - 1)
    == (u32(b) >> shift) & u32((1 << count) - 1) by bits
}
