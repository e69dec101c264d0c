// Copies that were worked out by hand.

import blitter {
  Format, Method, Plan, Rect, Surface, Turn, argb8888, gray1, gray4, gray8, rgb565, xrgb8888,
}
import ../pictures { black, palette_format, red, updated, white }

// Turns the letters   abc
//                     def   and returns the rows of the result.
fn turned_letters(turn: Turn) -> Text {
  (width, height) = if turn.is_sideways { (2, 3) } else { (3, 2) }
  var letters = List.filled(6, u8('.'))
  plan = Plan(Surface(gray8, 3, 2), Surface(gray8, width, height), turn)
  expect plan.update("abcdef", edit letters) == Rect { width, height }
  letters.chunks(width).map(row => row.utf8_lossy()).join(" ")
}

test "the eight turns" {
  expect turned_letters(:upright) == "abc def"
  expect turned_letters(:clockwise) == "da eb fc"
  expect turned_letters(:upside_down) == "fed cba"
  expect turned_letters(:counterclockwise) == "cf be ad"
  expect turned_letters(:mirrored) == "cba fed"
  expect turned_letters(:flipped) == "def abc"
  expect turned_letters(:transposed) == "ad be cf"
  expect turned_letters(:antitransposed) == "fc eb da"
}

test "a picture is converted for a big-endian panel that is mounted sideways" {
  red_then_blue: List<u8> = [0, 0, 255, 0, 255, 0, 0, 0]
  panel = Surface(rgb565.with_order(:high_first), 1, 2, stride: 3)
  var bytes: List<u8> = [7, 7, 7, 7, 7]
  _ = Plan(Surface(xrgb8888, 2, 1), panel, :clockwise).update(red_then_blue, edit bytes)
  expect bytes == [0xf8, 0x00, 7, 0x00, 0x1f]
}

test "a byte that is in no channel is only kept between equal formats" {
  (format, bytes) = each(
    (xrgb8888, [u8(0x11), 0x22, 0x33, 0x44]),
    (xrgb8888.with_order(:high_first), [u8(0x00), 0x33, 0x22, 0x11]),
    (argb8888, [u8(0x11), 0x22, 0x33, 0xff]),
  )
  plan = Plan(Surface(xrgb8888, 1, 1), Surface(format, 1, 1), :clockwise, dither: true)
  expect updated(plan, 0x4433_2211) == bytes
}

test "an update puts a changed area where it belongs in the whole" {
  plan = Plan(Surface(gray8, 3, 2), Surface(gray8, 2, 3), :clockwise)
  var bytes = List.filled(6, u8('.'))
  changed = Rect { x: 1, y: -5, width: Int.max_value(), height: 6 }
  expect plan.update("abcdef", edit bytes, changed) == Rect { x: 1, y: 1, width: 1, height: 2 }
  expect bytes.utf8_lossy() == ".." + ".b" + ".c"
  expect plan.update("abcdef", edit bytes, Rect { x: Int.min_value(), width: 1, height: 1 }) is none
}

test "a smaller target shows the top left corner of the turned whole" {
  (turn, corner) =
    each((Turn.mirrored, "cb"), (Turn.upside_down, "fe"), (Turn.counterclockwise, "cf"))
  plan = Plan(Surface(gray8, 3, 2), Surface(gray8, 2, 1), turn)
  var one = List.filled(2, u8('.')), several = List.filled(2, u8('.'))
  expect plan.update("abcdef", edit one) == Rect { width: 2, height: 1 }
  expect plan.update_in_parallel("abcdef", edit several) == Rect { width: 2, height: 1 }
  expect one.utf8_lossy() == corner and several.utf8_lossy() == corner
}

test "a buffer can be scrolled onto itself" {
  surface = Surface(gray8, 2, 3)
  var bytes = copy "abcdef".bytes
  _ = Plan(surface, surface).blit(copy bytes, edit bytes, surface.bounds(), 0, 1)
  expect bytes.utf8_lossy() == "ababcd"
}

test "an empty surface needs no buffer" {
  var bytes = List<u8>()
  plan = Plan(Surface(gray8, 0, 5), Surface(gray1, 5, 0), each(Turn.all))
  expect plan.update([], edit bytes) is none
}

fn method(from: Format, to: Format, dither: Bool = false) -> Method {
  Plan(Surface(from, 8, 8), Surface(to, 8, 8), dither: dither).method()
}

test "a plan chooses its inner loop by the two formats" {
  reds = palette_format(4, [red])
  expect method(rgb565, rgb565) == :slices
  expect method(gray1, rgb565) == :byte_table and method(reds, xrgb8888) == :byte_table
  expect method(reds, gray1) == :pixel_table and method(rgb565, reds) == :pixel_table
  expect method(xrgb8888, rgb565) == :shifts and method(gray8, gray1) == :shifts
  expect method(xrgb8888, gray8) == :luma
  expect method(xrgb8888, reds) == :palette_search
}

test "dithering may call for another inner loop" {
  inks = palette_format(1, [white, black])
  expect method(xrgb8888, inks, dither: each(false, true)) == :palette_search
  expect method(rgb565, inks) == :pixel_table
  expect method(rgb565, inks, dither: true) == :palette_search
  expect method(inks, rgb565) == :byte_table and method(inks, rgb565, dither: true) == :shifts
  expect method(gray4, gray1) == :shifts and method(gray4, gray1, dither: true) == :pixel_table
}
