// The rule on refusals. Descriptions that can't be right are tried beside the code that refuses
// them, in pixels/format.tests and surface.tests.

import blitter { Format, Plan, Rect, Surface, gray8 }

test "a short buffer is refused, and nothing is written" {
  plan = Plan(Surface(gray8, 2, 2), Surface(Format.gray(16), 2, 2))
  var short = List.filled(7, u8(0)), enough = List.filled(8, u8(0))
  expect plan.update("abcd", edit short) fails :target(8)
  expect plan.update("abc", edit enough) fails :source(4)
  expect plan.update_in_parallel("abcd", edit short) fails :target(8)
  expect (short + enough).all(byte => byte == 0)
}

test "a short buffer is refused even if the area wouldn't reach its end" {
  plan = Plan(Surface(gray8, 2, 2), Surface(gray8, 2, 2))
  side = each(1, 0)
  var short = List.filled(3, u8(0))
  expect plan.blit("abcd", edit short, Rect { width: side, height: side }, 0, 0) fails :target(4)
  expect short == [0, 0, 0]
}

test "a refusal says what was wrong" {
  expect "{blitter.FormatError.mask_has_gap(5)}"
    == "the bits of mask 0x5 aren't all next to each other"
  expect "{blitter.SurfaceError.stride_too_small(9)}"
    == "the rows would overlap, since each needs 9 bytes"
  expect "{blitter.ShortBuffer.target(8)}"
    == "the target's buffer is shorter than its surface's 8 bytes"
}
