// The rule on rectangles: nothing outside one changes, and clipping moves nothing.

import blitter { Plan, Rect, Surface, Turn, gray1, gray8 }
import random
import ../jobs { any_job, any_layout, depths, pick, surface_of }

test "only the bits of the rectangle that a copy reports can change" (seed: u64) {
  var rng = random.new(seed)
  from = any_layout(edit rng, pick(edit rng, depths))
  to = if rng.chance(0.3) { from } else { any_layout(edit rng, pick(edit rng, [1, 2, 4, 24])) }
  job = any_job(edit rng, from, to, pick(edit rng, Turn.all), rng.below(20), rng.below(20))
  plan = Plan(surface_of(job.source), surface_of(job.target), job.turn)
  before = rng.bytes(plan.target.min_bytes() + 40)
  var after = copy before
  source = rng.bytes(plan.source.min_bytes())
  if plan.blit(source, edit after, job.area, job.x, job.y) is some(written) {
    // Undoing the changes inside the rectangle has to undo them all.
    for y in written.y..written.y + written.height {
      for x in written.x..written.x + written.width {
        plan.target.set(edit after, x, y, plan.target.get(before, x, y))
      }
    }
  }

  expect after == before
}

test "pixels that share a byte with the rectangle are untouched" {
  plan = Plan(Surface(gray1, 16, 1), Surface(gray1, 16, 1))
  var bytes: List<u8> = [0xff, 0xff]
  _ = plan.blit([0, 0], edit bytes, Rect { x: 1, width: 3, height: 1 }, 2, 0)
  expect bytes == [0b1100_0111, 0xff]
  _ = plan.blit([0, 0], edit bytes, Rect { width: 2, height: 1 }, 7, 0)
  expect bytes == [0b1100_0110, 0b0111_1111]
}

test "a rectangle that sticks out is clipped, and the rest doesn't move" {
  plan = Plan(Surface(gray8, 3, 2), Surface(gray8, 3, 3), :clockwise)
  var bytes = List.filled(9, u8('.'))
  written = plan.blit("abcdef", edit bytes, Rect { x: -1, width: 9, height: 2 }, 2, 0)
  expect written == Rect { x: 2, y: 1, width: 1, height: 2 }
  expect bytes.utf8_lossy() == "..." + "..d" + "..e"
  expect plan.blit("abcdef", edit bytes, plan.source.bounds(), 3, 0) is none
}
