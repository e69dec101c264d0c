// The rules in NOTES.md, with dithering.

import blitter { Anchor, Color, Plan, Rect, Surface, Turn }
import random
import ./jobs {
  agrees, any_job, any_layout, any_palette, depths, dithered, format_of, has_no_seams, pick,
  plan_of, survives_moving, updates_agree, with_any_target,
}
import ./layouts { argb8888, gray, indexed, rgb, rgb565, rgb666, rgb888, xrgb8888 }
import ./plain { Job, Sheet }

test "any dithered copy or update matches the plain version" (seed: u64) {
  var rng = random.new(seed)
  from = any_layout(edit rng, pick(edit rng, depths))
  to = if rng.chance(0.1) { from } else { any_layout(edit rng, pick(edit rng, depths)) }
  fitting = any_job(edit rng, from, to, pick(edit rng, Turn.all), rng.below(40), rng.below(12))
  for anchor in Anchor.all {
    job = dithered(edit rng, fitting, anchor)
    expect agrees(edit rng, job)
    expect updates_agree(edit rng, with_any_target(edit rng, job))
  }
}

test "every pair of depths matches the plain version when it's dithered, in every turn" {
  from_depth = each(depths)
  var rng = random.new(from_depth)
  for to_depth in depths {
    for turn in Turn.all {
      (from, to) = (any_layout(edit rng, from_depth), any_layout(edit rng, to_depth))
      job = any_job(edit rng, from, to, turn, 19, 9)
      for anchor in Anchor.all { expect agrees(edit rng, dithered(edit rng, job, anchor)) }
    }
  }
}

test "a dithered screen has no seams" (seed: u64) {
  var rng = random.new(seed)
  source = Surface(
    format_of(any_layout(edit rng, pick(edit rng, depths))),
    rng.between(1, 40),
    rng.between(1, 20),
  )
  turn = pick(edit rng, Turn.all)
  turned = turn.apply(source.bounds(), source.width, source.height)
  screen =
    Surface(format_of(any_layout(edit rng, pick(edit rng, depths))), turned.width, turned.height)
  for anchor in Anchor.all {
    plan = Plan(source, screen, turn, dither: true, anchor: anchor)
    expect has_no_seams(edit rng, plan, rng.between(3, 20), rng.between(3, 20), rng.between(1, 13))
  }
}

test "moving a picture that has the pattern doesn't change its pixels" (seed: u64) {
  var rng = random.new(seed)
  (from, to) =
    (any_layout(edit rng, pick(edit rng, depths)), any_layout(edit rng, pick(edit rng, depths)))
  job = any_job(
    edit rng,
    from,
    to,
    pick(edit rng, Turn.all),
    rng.between(1, 30),
    rng.between(1, 12),
  )
  expect survives_moving(edit rng, dithered(edit rng, job, :picture))
}

// The target's area doesn't start at a multiple of 8, and so neither do its bands.
test "the pattern goes on from band to band" {
  set_time_limit(120s)
  var rng = random.new(7)
  source = Sheet { layout: gray(32), width: 380, height: 380, stride: 1520 }
  job = Job {
    source,
    target: Sheet { ..source, layout: gray(32, bits: 3) },
    turn: each(Turn.upside_down, Turn.clockwise),
    area: Rect { x: 3, y: 1, width: 370, height: 374 },
    x: 0,
    y: 0,
    dither: true,
    anchor: each(Anchor.all),
  }

  expect updates_agree(edit rng, job)
}

test "a channel of any width is dithered to any narrower one" {
  var rng = random.new(1)
  from = each(2..=32)
  for to in 1..from {
    job = any_job(edit rng, gray(32, bits: from), gray(32, bits: to), :upright, 17, 3)
    expect agrees(edit rng, dithered(edit rng, job))
  }
}

// These are dithered by the first stage, by the second, and after they're unpacked.
test "the pattern goes on from tile to tile, in every turn" {
  var rng = random.new(2)
  (from, to) = each((xrgb8888, rgb565), (rgb888, rgb666), (rgb565, gray(2)), (gray(4), gray(1)))
  turn = each(Turn.all)
  (width, height) = if turn.is_sideways {
    each((67, 35), (19, 110))
  } else {
    each((2051, 2), (300, 9))
  }

  job = any_job(edit rng, from, to, turn, width, height)
  expect agrees(edit rng, dithered(edit rng, job, each(Anchor.all)))
}

// Noise is hardly ever an exact gray. These are the grays, and the colors that are one bit away.
test "exact grays, and colors that almost are, match the plain version" {
  masks: [u32; 4] =
    each([0xf800, 0x07e0, 0x1f, 0], [0xe0, 0x1c, 0x3, 0xf00], [0x7ff, 0xffe0_0000, 0x1f_f800, 0])
  bits = each(1..=11)
  (colors, grays) = (rgb(32, masks), gray(16, bits))
  job = Job {
    source: Sheet { layout: colors, width: 33, height: 16, stride: 132 },
    target: Sheet { layout: grays, width: 33, height: 16, stride: 66 },
    turn: :upright,
    area: Rect { width: 33, height: 16 },
    x: 0,
    y: 0,
    dither: true,
  }

  plan = plan_of(job)
  var rng = random.new(3)
  var from = plan.source.new_buffer(), fast = rng.bytes(plan.target.min_bytes())
  var slow = copy fast
  _ = Plan(plan.target, plan.source).update(fast, edit from)
  for y in 0..16 {
    for x in 0..32 {
      plan.source.set(edit from, x, y, plan.source.get(from, x, y) ^ (u32(1) << x))
    }
  }

  expect plan.update(from, edit fast) == plain.update(job, from, edit slow) and fast == slow
}

test "deep pixels are mixed from a palette of any size" {
  size = each(1, 2, 7, 256)
  var rng = random.new(size)
  to = indexed(8, any_palette(edit rng, size))
  job = any_job(
    edit rng,
    each(argb8888, rgb565, gray(24, bits: 20)),
    to,
    each(Turn.mirrored, Turn.clockwise),
    17,
    4,
  )
  expect agrees(edit rng, dithered(edit rng, job))
}

// These entries are all in one corner, so errors grow as large as they can. The first two have the
// same 16-bit gray, so their indexes decide their order.
test "a palette that can't mix most colors" {
  var rng = random.new(4)
  low = each(u8(0), u8(190))
  palette = [(54, 0, 18), (0, 31, 0), (0, 0, 0), (0, 0, 0)].map(((red, green, blue)) => Color {
    red: low + u8(red),
    green: low + u8(green),
    blue: low + u8(blue),
  })

  job = any_job(edit rng, argb8888, indexed(2, palette), :upright, 40, 20)
  expect agrees(edit rng, dithered(edit rng, job))
}

test "a palette's colors are dithered to any kind of format" {
  var rng = random.new(5)
  depth = each(2, 8)
  from = indexed(depth, any_palette(edit rng, (1 << depth) - 1))
  to = each(
    gray(1),
    gray(4, bits: 3),
    gray(16, bits: 12),
    rgb565,
    rgb666,
    indexed(4, any_palette(edit rng, 7)),
  )
  job = any_job(edit rng, from, to, each(Turn.mirrored, Turn.counterclockwise), 40, 20)
  expect agrees(edit rng, dithered(edit rng, job))
}

test "a dithered index is kept, even if its palette has that color twice" {
  var rng = random.new(6)
  colors = List.filled_by(4, i => Color { red: u8(i / 2 * 99), green: 0, blue: 0 })
  job = any_job(edit rng, indexed(each(2, 8), colors), indexed(4, colors), :upright, 40, 20)
  expect agrees(edit rng, dithered(edit rng, job))
}
