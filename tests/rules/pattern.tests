// The rule on the pattern: a dithered screen has no seams, and a picture can keep its pixels as it
// moves.

import blitter { Anchor, Plan, Surface, Turn }
import random
import ../jobs {
  any_format, any_job, any_layout, depths, dithered, has_no_seams, pick, survives_moving,
}

test "a dithered screen has no seams" (seed: u64) {
  var rng = random.new(seed)
  source = Surface(any_format(edit rng), rng.between(1, 40), rng.between(1, 20))
  turn = pick(edit rng, Turn.all)
  turned = turn.apply(source.bounds(), source.width, source.height)
  screen = Surface(any_format(edit rng), turned.width, turned.height)
  for anchor in Anchor.all {
    plan = Plan(source, screen, turn, dither: true, anchor: anchor)
    expect has_no_seams(edit rng, plan, rng.between(3, 20), rng.between(3, 20), rng.between(1, 13))
  }
}

test "moving a picture that has the pattern doesn't change its pixels" (seed: u64) {
  var rng = random.new(seed)
  (from, to) =
    (any_layout(edit rng, pick(edit rng, depths)), any_layout(edit rng, pick(edit rng, depths)))
  job = any_job(
    edit rng,
    from,
    to,
    pick(edit rng, Turn.all),
    rng.between(1, 30),
    rng.between(1, 12),
  )
  expect survives_moving(edit rng, dithered(edit rng, job, :picture))
}
