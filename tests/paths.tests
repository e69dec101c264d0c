// Each fast path against the plain version, at the sizes and offsets where it changes gear.

import blitter { Plan, Rect, Turn }
import random
import ./jobs { agrees, any_job, any_palette, depths, pick, surface_of, updates_agree }
import ./layouts { argb1555, argb4444, argb8888, gray, indexed, rgb, rgb565, rgb888 }
import ./plain { Job, Layout, Sheet }

// Tries every pair of offsets within a byte, in buffers that end where the row does.
fn agrees_at_every_offset(from: Layout, to: Layout, turn: Turn) -> Bool {
  var rng = random.new(2)
  for from_x in 0..max(8 / from.depth, 1) {
    for to_x in 0..max(8 / to.depth, 1) {
      for width in [1, 2, 3, 7, 8, 9, 16, 17, 25, 70] {
        job = Job {
          source: one_row(from, from_x + width),
          target: one_row(to, to_x + width),
          turn,
          area: Rect { x: from_x, width, height: 1 },
          x: to_x,
          y: 0,
        }

        if not agrees(edit rng, job) { return false }
      }
    }
  }

  true
}

fn one_row(layout: Layout, width: Int) -> Sheet {
  Sheet { layout, width, height: 1, stride: (width * layout.depth + 7) / 8 }
}

test "slices, at every offset" {
  layout = gray(each(depths), is_high_first: each(true, false))
  expect agrees_at_every_offset(layout, layout, :upright)
}

test "mirroring, at every offset" {
  layout = gray(each(depths), is_high_first: each(true, false))
  expect agrees_at_every_offset(layout, layout, :mirrored)
}

test "mirroring long rows" {
  var rng = random.new(3)
  layout = gray(each(depths), is_high_first: each(true, false))
  job = any_job(edit rng, layout, layout, :upside_down, each(511, 512, 513, 1100), 3)
  expect agrees(edit rng, job)
}

const sideways: [Turn; 4] = [:clockwise, :counterclockwise, :transposed, :antitransposed]

// The first two sizes cross a tile's edge in each direction, and the third has whole blocks.
test "transposing more than a tile" {
  var rng = random.new(4)
  layout = gray(each(depths), is_high_first: each(true, false))
  columns = max(32, 512 / layout.depth)
  for i, (width, height) in [(columns + 3, 5), (9, 530), (columns / 2 + 9, 131)] {
    for turn in sideways[i % 2 * 2..i % 2 * 2 + 2] {
      job = any_job(edit rng, layout, layout, turn, width, height)
      expect agrees(edit rng, job)
    }
  }
}

test "transposing whole blocks that reach the end of the buffer" {
  var rng = random.new(5)
  layout = gray(each(depths), is_high_first: true)
  (width, height) = (8, 128)
  job = Job {
    source: Sheet { ..one_row(layout, width), height },
    target: Sheet { ..one_row(layout, height), height: width },
    turn: each(sideways),
    area: Rect { width, height },
    x: 0,
    y: 0,
  }

  expect agrees(edit rng, job)
}

test "converting between packed depths and orders, at every offset" {
  from = gray(each(1, 2, 4), is_high_first: each(true, false))
  expect agrees_at_every_offset(
    from,
    gray(each(1, 2, 4), is_high_first: each(true, false)),
    :upright,
  )
}

// At three pixels into a byte, one tile ends in the byte where the next begins.
fn agrees_across_tiles(from: Layout, to: Layout) -> Bool {
  var rng = random.new(6)
  [509, 512, 513, 1100, 2045, 2048, 2049].all(width => agrees(edit rng, Job {
    source: one_row(from, width + 5),
    target: one_row(to, width + 4),
    turn: :upright,
    area: Rect { x: 5, width, height: 1 },
    x: 3,
    y: 0,
  }))
}

test "shifting rows that are longer than a tile" {
  expect agrees_across_tiles(rgb565, argb8888) and agrees_across_tiles(argb8888, rgb565)
  expect agrees_across_tiles(gray(4), gray(1, is_high_first: false))
}

fn made_up_indexed(depth: Int, size: Int) -> Layout {
  var rng = random.new(size)
  indexed(depth, any_palette(edit rng, size))
}

test "a table of bytes, with every size of entry" {
  (from, to) = (each(1, 2, 4, 8), each(depths))
  expect agrees_across_tiles(made_up_indexed(from, (1 << from) - 1), gray(to, is_high_first: false))
}

test "a table of pixels" {
  expect agrees_across_tiles(made_up_indexed(8, 256), each(made_up_indexed(4, 16), gray(2)))
}

test "brightness, from channels of every width" {
  var rng = random.new(7)
  width = each(0..=30)
  from = rgb(32, [0x8000_0000, u32((1 << width) - 1), 0x4000_0000, 0])
  job = any_job(edit rng, from, gray(24, is_high_first: true), :upright, 70, 3)
  expect agrees(edit rng, job)
}

test "brightness, in rows that are longer than a tile" {
  expect agrees_across_tiles(each(rgb565, argb8888), gray(each(1, 4, 8), is_high_first: true))
}

test "matching deep pixels to a full palette" {
  expect agrees_across_tiles(each(rgb565, argb8888, gray(24)), made_up_indexed(8, 256))
}

// This is the one table that isn't proved, so all of its entries are tried.
test "every 16-bit pixel is matched to a palette as in the plain version" {
  set_time_limit(120s)
  entries = List.filled_by(5, i => blitter.Color {
    red: u8(60 * i),
    green: u8(i * 111 % 256),
    blue: u8(i * 201 % 256),
    alpha: u8(255 - i * 77 % 256),
  })

  count = 1 << 16
  job = Job {
    source: one_row(each(rgb565, argb4444), count),
    target: one_row(indexed(8, entries), count),
    turn: :upright,
    area: Rect { width: count, height: 1 },
    x: 0,
    y: 0,
  }

  var from = List<u8>(), fast = List.filled(count, u8(9)), slow = List.filled(count, u8(9))
  for value in 0..count { from.put_le16(u16(value)) }
  _ = Plan(surface_of(job.source), surface_of(job.target)).update(from, edit fast)
  _ = plain.blit(job, from, edit slow)
  expect fast == slow
}

test "a palette with repeated colors keeps its indexes at another depth" {
  colors = List.filled_by(4, i => blitter.Color { red: u8(i / 2), green: 0, blue: 0 })
  small = indexed(2, colors)
  large = indexed(8, colors)
  expect agrees_across_tiles(small, large) and agrees_across_tiles(large, small)
}

test "brightness, from whole bytes in any order" {
  masks: [u32; 4] = each([0xff_0000, 0xff00, 0xff, 0], [0xff00, 0xff, 0xff_0000, 0])
  from = rgb(each(24, 32), masks, is_high_first: each(true, false))
  middle_bits = Layout { depth: 8, is_high_first: false, kind: :gray([0x3c, 0]) }
  expect agrees_at_every_offset(
    from,
    each(gray(2, is_high_first: false), gray(8), middle_bits),
    :upright,
  )
}

// Unpacking makes each of these rows a whole byte's worth of pixels wide.
test "a column that is taller than a tile" {
  var rng = random.new(8)
  (from, to) = (each(gray(1), gray(4, is_high_first: false), argb8888), each(gray(1), rgb565))
  turn = each(Turn.mirrored, Turn.clockwise)
  area = Rect { width: 1, height: 2300 }
  turned = turn.apply(area, 1, 2300)
  source = Sheet { ..one_row(from, 1), height: 2300 }
  target = Sheet { ..one_row(to, turned.width), height: turned.height }
  expect agrees(edit rng, Job { source, target, turn, area, x: 0, y: 0 })
}

// These need no shift to the left, a few, as many as fit in registers, and more than that.
test "shifting between the usual formats, in either byte order" {
  from = Layout {
    ..each(rgb565, argb4444, argb1555, rgb888, argb8888),
    is_high_first: each(true, false),
  }

  to = Layout { ..each(rgb565, rgb888, argb8888), is_high_first: each(true, false) }
  expect agrees_at_every_offset(from, to, :mirrored)
}

// Tests run the bands one after another. test/optimized.sh runs them at the same time.
test "an update in bands, and one that is too small for that" {
  var rng = random.new(9)
  turn = each(Turn.upside_down, Turn.clockwise)
  job = any_job(edit rng, argb8888, argb8888, turn, each(450, 20), 330)
  expect updates_agree(edit rng, job)
}

test "an update in bands, to a target that is smaller both ways" {
  var rng = random.new(13)
  job = Job {
    source: Sheet { ..one_row(argb8888, 380), height: 380 },
    target: Sheet { ..one_row(argb8888, 365), height: 370 },
    turn: each(Turn.upside_down, Turn.antitransposed),
    area: Rect { x: 1, y: 2, width: 380, height: 377 },
    x: 0,
    y: 0,
  }

  expect updates_agree(edit rng, job)
}

test "mirroring rows that are longer than a tile, while they're converted or not" {
  var rng = random.new(10)
  (from, to) = each((gray(1), gray(1)), (rgb888, rgb888), (argb8888, gray(4, is_high_first: false)))
  job = any_job(edit rng, from, to, :upside_down, each(2048, 4200), 2)
  expect agrees(edit rng, job)
}

// These sizes need each of the buffers that a copy can choose, and the last needs several tiles.
test "converting sideways, with every size of buffer" {
  var rng = random.new(11)
  (from, to) = each((gray(1, is_high_first: false), rgb565), (rgb888, rgb888), (argb8888, gray(1)))
  (width, height) = each((8, 16), (17, 24), (33, 31), (45, 45), (64, 64), (131, 70))
  job = any_job(edit rng, from, to, pick(edit rng, sideways), width, height)
  expect agrees(edit rng, job)
}

test "matching translucent pixels to translucent entries" {
  var rng = random.new(12)
  palette = List.filled_by(30, i => blitter.Color {
    red: u8(8 * i),
    green: 9,
    blue: u8(i),
    alpha: u8(i * 77 % 256),
  })

  to = indexed(8, palette)
  from = Layout { ..argb8888, is_high_first: each(true, false) }
  job = any_job(edit rng, from, to, each(Turn.upright, Turn.mirrored, Turn.clockwise), 21, 9)
  expect agrees(edit rng, job)
}

// These go by way of a gray byte, or by way of a word if alpha counts.
test "colors go to a palette of grays, dithered or not, from tile to tile" {
  var rng = random.new(13)
  alpha_step = each(0, 85)
  palette = List.filled_by(4, i => blitter.Color {
    red: u8(250 - 80 * i),
    green: u8(250 - 80 * i),
    blue: u8(250 - 80 * i),
    alpha: u8(255 - i % 2 * 3 * alpha_step),
  })

  to = indexed(2, palette)
  from = each(argb8888, rgb565, rgb(24, [0x3f, 0xfc0, 0x3_f000, 0xfc_0000]))
  (turn, width, height) = each((Turn.mirrored, 2051, 2), (Turn.clockwise, 67, 65))
  job = any_job(edit rng, from, to, turn, width, height)
  expect agrees(edit rng, job)
  expect agrees(edit rng, Job { ..job, dither: true })
}
