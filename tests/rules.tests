// The rules in NOTES.md, on made-up formats, strides and rectangles.

import blitter { Plan, Turn }
import random
import ./jobs {
  agrees, any_job, any_layout, depths, pick, surface_of, updates_agree, with_any_target,
}

test "any copy matches the plain version" (seed: u64) {
  var rng = random.new(seed)
  from = any_layout(edit rng, pick(edit rng, depths))
  to = if rng.chance(0.3) { from } else { any_layout(edit rng, pick(edit rng, depths)) }
  turn = pick(edit rng, Turn.all)
  job = any_job(edit rng, from, to, turn, rng.below(40), rng.below(40))
  expect agrees(edit rng, job)
}

test "any update matches the plain version, on a target of any size" (seed: u64) {
  var rng = random.new(seed)
  from = any_layout(edit rng, pick(edit rng, depths))
  to = if rng.chance(0.3) { from } else { any_layout(edit rng, pick(edit rng, depths)) }
  job = any_job(edit rng, from, to, pick(edit rng, Turn.all), rng.below(40), rng.below(40))
  resized = with_any_target(edit rng, job)
  expect updates_agree(edit rng, resized)
}

test "every pair of depths matches the plain version, in every turn" {
  var rng = random.new(1)
  for from_depth in depths {
    for to_depth in depths {
      for turn in Turn.all {
        (from, to) = (any_layout(edit rng, from_depth), any_layout(edit rng, to_depth))
        job = any_job(edit rng, from, to, turn, 19, 11)
        expect agrees(edit rng, job)
      }
    }
  }
}

test "only the bits of the rectangle that a copy reports can change" (seed: u64) {
  var rng = random.new(seed)
  from = any_layout(edit rng, pick(edit rng, depths))
  to = if rng.chance(0.3) { from } else { any_layout(edit rng, pick(edit rng, [1, 2, 4, 24])) }
  job = any_job(edit rng, from, to, pick(edit rng, Turn.all), rng.below(20), rng.below(20))
  plan = Plan(surface_of(job.source), surface_of(job.target), job.turn)
  before = rng.bytes(plan.target.min_bytes() + 40)
  var after = copy before
  source = rng.bytes(plan.source.min_bytes())
  if plan.blit(source, edit after, job.area, job.x, job.y) is some(written) {
    // Undoing the changes inside the rectangle has to undo them all.
    for y in written.y..written.y + written.height {
      for x in written.x..written.x + written.width {
        plan.target.set(edit after, x, y, plan.target.get(before, x, y))
      }
    }
  }

  expect after == before
}
