// The rules in NOTES.md, on made-up formats, strides and rectangles.

import blitter { Plan, Surface, Turn }
import random
import ./jobs {
  agrees, any_job, any_layout, depths, pick, surface_of, updates_agree, with_any_target,
}

test "any copy matches the plain version" (seed: u64) {
  var rng = random.new(seed)
  from = any_layout(edit rng, pick(edit rng, depths))
  to = if rng.chance(0.3) { from } else { any_layout(edit rng, pick(edit rng, depths)) }
  turn = pick(edit rng, Turn.all)
  job = any_job(edit rng, from, to, turn, rng.below(40), rng.below(40))
  expect agrees(edit rng, job)
}

test "any update matches the plain version, on a target of any size" (seed: u64) {
  var rng = random.new(seed)
  from = any_layout(edit rng, pick(edit rng, depths))
  to = if rng.chance(0.3) { from } else { any_layout(edit rng, pick(edit rng, depths)) }
  job = any_job(edit rng, from, to, pick(edit rng, Turn.all), rng.below(40), rng.below(40))
  resized = with_any_target(edit rng, job)
  expect updates_agree(edit rng, resized)
}

test "every pair of depths matches the plain version, in every turn" {
  var rng = random.new(1)
  for from_depth in depths {
    for to_depth in depths {
      for turn in Turn.all {
        (from, to) = (any_layout(edit rng, from_depth), any_layout(edit rng, to_depth))
        job = any_job(edit rng, from, to, turn, 19, 11)
        expect agrees(edit rng, job)
      }
    }
  }
}

test "only the bits of the rectangle that a copy reports can change" (seed: u64) {
  var rng = random.new(seed)
  from = any_layout(edit rng, pick(edit rng, depths))
  to = if rng.chance(0.3) { from } else { any_layout(edit rng, pick(edit rng, [1, 2, 4, 24])) }
  job = any_job(edit rng, from, to, pick(edit rng, Turn.all), rng.below(20), rng.below(20))
  plan = Plan(surface_of(job.source), surface_of(job.target), job.turn)
  before = rng.bytes(plan.target.min_bytes() + 40)
  var after = copy before
  source = rng.bytes(plan.source.min_bytes())
  if plan.blit(source, edit after, job.area, job.x, job.y) is some(written) {
    // Undoing the changes inside the rectangle has to undo them all.
    for y in written.y..written.y + written.height {
      for x in written.x..written.x + written.width {
        plan.target.set(edit after, x, y, plan.target.get(before, x, y))
      }
    }
  }

  expect after == before
}

// Whether every value of a format comes back from a turned copy to another format.
fn survives(small: blitter.Format, large: blitter.Format) -> Bool {
  count = 1 << small.depth
  (row, column) = (Surface(small, count, 1), Surface(large, 1, count))
  var original = row.new_buffer(), wide = column.new_buffer(), returned = row.new_buffer()
  for value in 0..count { row.set(edit original, value, 0, u32(value)) }
  _ = Plan(row, column, :clockwise).update(original, edit wide)
  _ = Plan(column, row, :counterclockwise).update(wide, edit returned)
  returned == original
}

test "every color comes back from a wider format" {
  expect survives(blitter.rgb565, blitter.xrgb8888)
  expect survives(blitter.rgb565, blitter.xrgb2101010)
  expect survives(blitter.argb1555, blitter.abgr8888)
  expect survives(blitter.argb4444, blitter.argb8888)
  expect survives(blitter.rgb332, blitter.rgb565)
  expect survives(blitter.rgb332, blitter.bgr888)
}

test "every gray comes back from a wider gray, or from colors" {
  expect survives(each(blitter.gray1, blitter.gray2), each(blitter.gray4, blitter.rgb332))
  expect survives(blitter.gray4, each(blitter.gray8, blitter.rgb565, blitter.argb4444))
}

test "every 8-bit gray comes back" {
  expect survives(blitter.gray8, each(blitter.Format.gray(32), blitter.rgb888, blitter.xrgb2101010))
}

test "every index of a palette without repeats comes back" {
  palette =
    List.filled_by(16, i => blitter.Color { red: u8(i), green: 7, blue: 9, alpha: u8(i % 2) })
  small = blitter.Format.indexed(4, palette)
  expect survives(small, each(blitter.argb8888, blitter.Format.indexed(8, palette.reversed())))
}
