// Dithered copies that were worked out by hand.

import blitter {
  Format, Plan, Rect, Surface, Turn, argb4444, argb8888, gray1, gray2, gray4, gray8, rgb565,
  xrgb8888,
}
import ../pictures { black, filled, palette_format, red, rows, updated, white }
import ../plain

fn plan_for(from: Format, to: Format, turn: Turn = :upright, dither: Bool = true) -> Plan {
  Plan(Surface(from, 8, 8), Surface(to, 8, 8), turn, dither)
}

fn updated_rows(plan: Plan, value: u32) -> Text { rows(plan.target, updated(plan, value)) }

// Whether each of the target's pixels has the value that its threshold calls for.
fn gives(from: Format, value: u32, to: Format, expected: fn(Int) -> u32) -> Bool {
  plan = plan_for(from, to)
  bytes = updated(plan, value)
  List
    .filled_by(64, i => (i % 8, i / 8))
    .all(((x, y)) => plan.target.get(bytes, x, y) == expected(plain.threshold(x, y)))
}

test "a gray has the same pattern in every turn" {
  expect updated_rows(plan_for(gray8, gray1, each(Turn.all)), 100) == "aa 54 aa 11 aa 44 aa 11"
}

test "dithering is off unless it's asked for" {
  expect updated_rows(Plan(Surface(gray8, 8, 8), Surface(gray1, 8, 8)), 100)
    == "00 00 00 00 00 00 00 00"
}

test "grays that are almost black or white" {
  plan = plan_for(gray8, gray1)
  expect updated_rows(plan, 1) == "00 00 00 00 00 00 00 00"
  expect updated_rows(plan, 2) == "80 00 00 00 00 00 00 00"
  expect updated_rows(plan, 254) == "ff ff ff ff ff ff ff ff"
}

test "an update of an area has that area's part of the pattern" {
  plan = plan_for(gray8, gray1)
  var bytes = List.filled(8, u8(0xff))
  _ = plan.update(filled(plan.source, 100), edit bytes, Rect { x: 3, y: 1, width: 4, height: 1 })
  expect rows(plan.target, bytes) == "ff f5 ff ff ff ff ff ff"
}

fn blitted(x: Int, screen_x: Int, screen_y: Int) -> Text {
  plan = plan_for(gray8, gray1)
  var bytes = plan.target.new_buffer()
  _ = plan.blit(
    filled(plan.source, 100),
    edit bytes,
    plan.source.bounds(),
    x,
    0,
    screen_x,
    screen_y,
  )
  rows(plan.target, bytes)
}

test "the pattern moves with the screen, and not with the picture" {
  expect blitted(-3, 0, 0) == "a8 50 a8 10 a8 40 a8 10"
  expect blitted(0, 3, -2) == "55 88 55 a2 55 88 55 22"
  expect blitted(0, Int.max_value() - 4, Int.min_value() + 6) == "55 88 55 a2 55 88 55 22"
}

test "each color is dithered by itself, and alpha isn't" {
  plan = plan_for(xrgb8888, rgb565.with_order(:high_first))
  expect updated_rows(plan, 0x80_0aff).starts_with("807f805f807f785f807f805f807f785f")
  expect gives(xrgb8888, 0x84_08ff, rgb565, _ => 0x805f)
  expect gives(argb8888, 0x1919_1919, argb4444, t => if t < 30 { 0x1222 } else { 0x1111 })
}

test "a color's gray is dithered, unless the color is exactly one of the target's grays" {
  expect gives(xrgb8888, 0xff_0000, gray2, t => u32(t < 57))
  expect gives(rgb565, 0x1082, gray4, _ => 1)
  expect gives(rgb565, 0x1083, gray4, t => if t == 0 { 2 } else { 1 })
}

test "deep grays are compared exactly, and a tie is rounded down" {
  expect updated_rows(plan_for(Format.gray(32), gray1), 0x8000_0000) == "aa 55 aa 55 aa 55 aa 55"
  expect gives(Format.gray(16), 1, Format.gray(16, 0x1ff), _ => 0)
  expect gives(Format.gray(16), 2, Format.gray(16, 0x1ff), t => u32(t == 0))
}

test "a color is mixed from a palette's entries, darkest first" {
  inks = palette_format(2, [white, black, red])
  expect gives(xrgb8888, 0xff_0000, inks, _ => 2)
  expect gives(xrgb8888, 0xc0_4040, inks, t => if t < 16 { 1 } else if t < 48 { 2 } else { 0 })
  expect gives(xrgb8888, 0x00_ff00, inks, t => u32(t < 44))
}
