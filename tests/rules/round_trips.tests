// The rule on round trips: a color that is widened and narrowed again is unchanged.

import blitter {
  Color, Format, Plan, Surface, abgr8888, argb1555, argb4444, argb8888, bgr888, gray1, gray2, gray4,
  gray8, rgb332, rgb565, rgb888, xrgb2101010, xrgb8888,
}

// Whether every value of a format comes back from a turned copy to another format. With dithering,
// each value fills a square, and so is tried at all of the pattern's places.
fn survives(small: Format, large: Format, dither: Bool) -> Bool {
  side = if dither { 8 } else { 1 }
  width = side << small.depth
  (row, column) = (Surface(small, width, side), Surface(large, side, width))
  var original = row.new_buffer(), wide = column.new_buffer(), returned = row.new_buffer()
  for y in 0..side {
    for x in 0..width { row.set(edit original, x, y, u32(x / side)) }
  }

  _ = Plan(row, column, :clockwise, dither).update(original, edit wide)
  _ = Plan(column, row, :counterclockwise, dither).update(wide, edit returned)
  returned == original
}

test "every 16-bit color comes back from a wider format" {
  expect survives(rgb565, xrgb8888, dither: false)
  expect survives(rgb565, xrgb2101010, dither: false)
  expect survives(argb1555, abgr8888, dither: false)
  expect survives(argb4444, argb8888, dither: false)
}

test "every 8-bit color comes back from a wider format" {
  dither = each(false, true)
  expect survives(rgb332, each(rgb565, bgr888, xrgb2101010), dither)
  expect survives(Format.rgb(8, 0xc0, 0x30, 0xc, alpha: 0x3), argb8888, dither)
}

test "every gray comes back from a wider gray, or from colors" {
  dither = each(false, true)
  expect survives(each(gray1, gray2), each(gray4, rgb332), dither)
  expect survives(gray4, each(gray8, rgb565, argb4444), dither)
  expect survives(Format.gray(4, 0xe, alpha: 0x1), each(argb1555, argb8888), dither)
}

test "every 8-bit gray comes back" {
  expect survives(gray8, each(Format.gray(32), rgb888, xrgb2101010), dither: each(false, true))
}

test "every index of a palette without repeats comes back" {
  palette = List.filled_by(16, i => Color { red: u8(i), green: 7, blue: 9, alpha: u8(i % 2) })
  large = each(argb8888, Format.indexed(8, palette.reversed()))
  expect survives(Format.indexed(4, palette), large, dither: each(false, true))
}

// At 8 bits, these grays are cut off partway through a repeat.
test "every gray comes back from a palette that has it" {
  small = Format.gray(4, 0xe, alpha: 0x1)
  large = Format.indexed(8, List.filled_by(16, i => small.color_of(u32(15 - i))))
  expect survives(small, large, dither: each(false, true))
}
