// Copies with the pattern fixed to the picture, which were worked out by hand.

import blitter { Anchor, Plan, Rect, Surface, Turn, gray1, gray8, rgb565, xrgb8888 }
import ../pictures { black, filled, palette_format, red, rows, white }

fn anchored(source: Surface, target: Surface, turn: Turn = :upright) -> Plan {
  Plan(source, target, turn, dither: true, anchor: :picture)
}

// The target's rows, once a source that is all 100 has been copied to (x, y).
fn drawn(plan: Plan, x: Int, y: Int, screen: (Int, Int) = (0, 0), background: u32 = 0) -> Text {
  from = filled(plan.source, 100)
  var to = filled(plan.target, background)
  _ = plan.blit(from, edit to, plan.source.bounds(), x, y, screen.0, screen.1)
  rows(plan.target, to)
}

// The values that a source of one color becomes, row by row, when it's copied to (x, y).
fn written(plan: Plan, color: u32, x: Int, y: Int) -> List<u32> {
  var to = plan.target.new_buffer()
  _ = plan.blit(filled(plan.source, color), edit to, plan.source.bounds(), x, y)
  (width, height) = (plan.source.width, plan.source.height)
  List.filled_by(width * height, i => plan.target.get(to, x + i % width, y + i / width))
}

const square = Surface(gray8, 8, 8)
const panel = Surface(gray1, 16, 10)

test "the pattern moves with the picture" {
  plan = anchored(square, panel)
  expect drawn(plan, 0, 0) == "aa00 5400 aa00 1100 aa00 4400 aa00 1100 0000 0000"
  expect drawn(plan, 1, 0) == "5500 2a00 5500 0880 5500 2200 5500 0880 0000 0000"
}

test "the target's place on the screen makes no difference" {
  screen = each((0, 0), (5, -7), (Int.max_value(), Int.min_value()))
  expect drawn(anchored(square, panel), 3, 2, screen)
    == "0000 0000 1540 0a80 1540 0220 1540 0880 1540 0220"
}

test "the pattern is fixed to the screen by default" {
  expect drawn(Plan(square, panel, dither: true), 3, 2)
    == "0000 0000 0aa0 1100 0aa0 0440 0aa0 1100 0aa0 1440"
}

test "an anchor doesn't turn dithering on" {
  expect drawn(Plan(square, panel, anchor: each(Anchor.all)), 3, 2)
    == "0000 0000 0000 0000 0000 0000 0000 0000 0000 0000"
}

test "the pattern starts at the turned picture's corner, and isn't turned" {
  turn = each(Turn.all)
  expect drawn(anchored(Surface(gray8, 5, 3), Surface(gray1, 8, 8), turn), 1, 2)
    == if turn.is_sideways { "00 00 50 20 50 00 50 00" } else { "00 00 54 28 54 00 00 00" }
}

test "the pixels around the picture are untouched" {
  expect drawn(anchored(Surface(gray8, 5, 3), Surface(gray1, 8, 8)), 1, 2, background: 1)
    == "ff ff d7 ab d7 ff ff ff"
}

test "channels are dithered from the picture's corner" {
  expect written(anchored(Surface(xrgb8888, 8, 1), Surface(rgb565, 16, 10)), 0x80_0aff, 5, 3)
    == [0x807f, 0x805f, 0x807f, 0x785f, 0x807f, 0x805f, 0x807f, 0x785f]
}

test "a palette's entries are mixed from the picture's corner" {
  inks = palette_format(2, [white, black, red])
  expect written(anchored(Surface(xrgb8888, 4, 2), Surface(inks, 16, 10)), 0xc0_4040, 1, 0)
    == [1, 2, 1, 2, 0, 2, 0, 2]
}

test "a turned color is mixed from black and white, with either anchor" {
  (anchor, expected) =
    each((Anchor.picture, "00 18 08 10 08 00"), (Anchor.screen, "00 10 18 10 18 00"))
  (source, target) = (Surface(xrgb8888, 4, 2), Surface(palette_format(1, [white, black]), 8, 6))
  plan = Plan(source, target, :clockwise, dither: true, anchor: anchor)
  var to = target.new_buffer()
  expect plan.blit(filled(source, red), edit to, source.bounds(), 3, 1)
    == Rect { x: 3, y: 1, width: 2, height: 4 }
  expect rows(target, to) == expected
}

test "a whole update starts the pattern at the target's corner" {
  plan = anchored(square, Surface(gray1, 8, 8), :clockwise)
  var one = plan.target.new_buffer(), several = plan.target.new_buffer()
  _ = plan.update(filled(square, 100), edit one)
  _ = plan.update_in_parallel(filled(square, 100), edit several)
  expect rows(plan.target, one) == "aa 54 aa 11 aa 44 aa 11" and several == one
}

// In these two, the whole picture would be aa 54 aa 11 aa 44 aa 11.
test "clipping doesn't move the pattern" {
  expect drawn(anchored(square, Surface(gray1, 8, 4), each(Turn.all)), -3, -1) == "a0 50 88 50"
}

test "an area has its own part of the whole picture's pattern" {
  plan = anchored(square, Surface(gray1, 8, 2))
  var to = plan.target.new_buffer()
  _ = plan.blit(filled(square, 100), edit to, Rect { x: 3, y: 1, width: 4, height: 2 }, 0, 0)
  expect rows(plan.target, to) == "a0 50"
}

test "frames of one size share a pattern if they're a multiple of 8 pixels apart, both ways" {
  sheet = Surface(gray8, 27, 19)
  plan = anchored(sheet, Surface(gray1, 8, 8), each(Turn.all))
  [first, second, third] = [(3, 2), (19, 10), (12, 2)].map(((x, y)) => {
    var to = plan.target.new_buffer()
    _ = plan.blit(filled(sheet, 100), edit to, Rect { x, y, width: 7, height: 5 }, 0, 0)
    to
  }) else panic("there are three frames")

  expect first == second and first != third
}
