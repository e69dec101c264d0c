// The rule that a copy is the same as the plain version's, on made-up formats, strides and
// rectangles. ../paths.tests and ../dithered_paths.tests aim at the edges of each fast path.

import blitter { Anchor, Turn }
import random
import ../jobs {
  agrees, any_job, any_layout, depths, dithered, pick, updates_agree, with_any_target,
}

test "any copy matches the plain version" (seed: u64) {
  var rng = random.new(seed)
  from = any_layout(edit rng, pick(edit rng, depths))
  to = if rng.chance(0.3) { from } else { any_layout(edit rng, pick(edit rng, depths)) }
  turn = pick(edit rng, Turn.all)
  job = any_job(edit rng, from, to, turn, rng.below(40), rng.below(40))
  expect agrees(edit rng, job)
}

test "any update matches the plain version, on a target of any size" (seed: u64) {
  var rng = random.new(seed)
  from = any_layout(edit rng, pick(edit rng, depths))
  to = if rng.chance(0.3) { from } else { any_layout(edit rng, pick(edit rng, depths)) }
  job = any_job(edit rng, from, to, pick(edit rng, Turn.all), rng.below(40), rng.below(40))
  resized = with_any_target(edit rng, job)
  expect updates_agree(edit rng, resized)
}

test "every pair of depths matches the plain version, in every turn" {
  var rng = random.new(1)
  for from_depth in depths {
    for to_depth in depths {
      for turn in Turn.all {
        (from, to) = (any_layout(edit rng, from_depth), any_layout(edit rng, to_depth))
        job = any_job(edit rng, from, to, turn, 19, 11)
        expect agrees(edit rng, job)
      }
    }
  }
}

test "any dithered copy or update matches the plain version" (seed: u64) {
  var rng = random.new(seed)
  from = any_layout(edit rng, pick(edit rng, depths))
  to = if rng.chance(0.1) { from } else { any_layout(edit rng, pick(edit rng, depths)) }
  fitting = any_job(edit rng, from, to, pick(edit rng, Turn.all), rng.below(40), rng.below(12))
  for anchor in Anchor.all {
    job = dithered(edit rng, fitting, anchor)
    expect agrees(edit rng, job)
    expect updates_agree(edit rng, with_any_target(edit rng, job))
  }
}

test "every pair of depths matches the plain version when it's dithered, in every turn" {
  from_depth = each(depths)
  var rng = random.new(from_depth)
  for to_depth in depths {
    for turn in Turn.all {
      (from, to) = (any_layout(edit rng, from_depth), any_layout(edit rng, to_depth))
      job = any_job(edit rng, from, to, turn, 19, 9)
      for anchor in Anchor.all { expect agrees(edit rng, dithered(edit rng, job, anchor)) }
    }
  }
}
