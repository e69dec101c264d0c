// Each fast path that dithers against the plain version, with the inputs that are hardest for it.

import blitter { Anchor, Color, Plan, Rect, Turn }
import random
import ./jobs { agrees, any_job, any_palette, dithered, plan_of, updates_agree }
import ./layouts { argb8888, gray, indexed, rgb, rgb565, rgb666, rgb888, xrgb8888 }
import ./plain { Job, Sheet }

// The target's area doesn't start at a multiple of 8, and so neither do its bands.
test "the pattern goes on from band to band" {
  set_time_limit(120s)
  var rng = random.new(7)
  source = Sheet { layout: gray(32), width: 380, height: 380, stride: 1520 }
  job = Job {
    source,
    target: Sheet { ..source, layout: gray(32, bits: 3) },
    turn: each(Turn.upside_down, Turn.clockwise),
    area: Rect { x: 3, y: 1, width: 370, height: 374 },
    x: 0,
    y: 0,
    dither: true,
    anchor: each(Anchor.all),
  }

  expect updates_agree(edit rng, job)
}

test "a channel of any width is dithered to any narrower one" {
  var rng = random.new(1)
  from = each(2..=32)
  for to in 1..from {
    job = any_job(edit rng, gray(32, bits: from), gray(32, bits: to), :upright, 17, 3)
    expect agrees(edit rng, dithered(edit rng, job))
  }
}

// These are dithered by the first stage, by the second, and after they're unpacked.
test "the pattern goes on from tile to tile, in every turn" {
  var rng = random.new(2)
  (from, to) = each((xrgb8888, rgb565), (rgb888, rgb666), (rgb565, gray(2)), (gray(4), gray(1)))
  turn = each(Turn.all)
  (width, height) = if turn.is_sideways {
    each((67, 35), (19, 110))
  } else {
    each((2051, 2), (300, 9))
  }

  job = any_job(edit rng, from, to, turn, width, height)
  expect agrees(edit rng, dithered(edit rng, job, each(Anchor.all)))
}

// Noise is hardly ever an exact gray. These are the grays, and the colors that are one bit away.
test "exact grays, and colors that almost are, match the plain version" {
  masks: [u32; 4] =
    each([0xf800, 0x07e0, 0x1f, 0], [0xe0, 0x1c, 0x3, 0xf00], [0x7ff, 0xffe0_0000, 0x1f_f800, 0])
  bits = each(1..=11)
  (colors, grays) = (rgb(32, masks), gray(16, bits))
  job = Job {
    source: Sheet { layout: colors, width: 33, height: 16, stride: 132 },
    target: Sheet { layout: grays, width: 33, height: 16, stride: 66 },
    turn: :upright,
    area: Rect { width: 33, height: 16 },
    x: 0,
    y: 0,
    dither: true,
  }

  plan = plan_of(job)
  var rng = random.new(3)
  var from = plan.source.new_buffer(), fast = rng.bytes(plan.target.min_bytes())
  var slow = copy fast
  _ = Plan(plan.target, plan.source).update(fast, edit from)
  for y in 0..16 {
    for x in 0..32 {
      plan.source.set(edit from, x, y, plan.source.get(from, x, y) ^ (u32(1) << x))
    }
  }

  expect plan.update(from, edit fast) == plain.update(job, from, edit slow) and fast == slow
}

test "deep pixels are mixed from a palette of any size" {
  size = each(1, 2, 7, 256)
  var rng = random.new(size)
  to = indexed(8, any_palette(edit rng, size))
  job = any_job(
    edit rng,
    each(argb8888, rgb565, gray(24, bits: 20)),
    to,
    each(Turn.mirrored, Turn.clockwise),
    17,
    4,
  )
  expect agrees(edit rng, dithered(edit rng, job))
}

// These entries are all in one corner, so errors grow as large as they can. The first two have the
// same 16-bit gray, so their indexes decide their order.
test "a palette that can't mix most colors" {
  var rng = random.new(4)
  low = each(u8(0), u8(190))
  palette = [(54, 0, 18), (0, 31, 0), (0, 0, 0), (0, 0, 0)].map(((red, green, blue)) => Color {
    red: low + u8(red),
    green: low + u8(green),
    blue: low + u8(blue),
  })

  job = any_job(edit rng, argb8888, indexed(2, palette), :upright, 40, 20)
  expect agrees(edit rng, dithered(edit rng, job))
}

test "a palette's colors are dithered to any kind of format" {
  var rng = random.new(5)
  depth = each(2, 8)
  from = indexed(depth, any_palette(edit rng, (1 << depth) - 1))
  to = each(
    gray(1),
    gray(4, bits: 3),
    gray(16, bits: 12),
    rgb565,
    rgb666,
    indexed(4, any_palette(edit rng, 7)),
  )
  job = any_job(edit rng, from, to, each(Turn.mirrored, Turn.counterclockwise), 40, 20)
  expect agrees(edit rng, dithered(edit rng, job))
}

test "a dithered index is kept, even if its palette has that color twice" {
  var rng = random.new(6)
  colors = List.filled_by(4, i => Color { red: u8(i / 2 * 99), green: 0, blue: 0 })
  job = any_job(edit rng, indexed(each(2, 8), colors), indexed(4, colors), :upright, 40, 20)
  expect agrees(edit rng, dithered(edit rng, job))
}
