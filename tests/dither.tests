// The rules in NOTES.md, with dithering.

import blitter { Turn }
import random
import ./jobs { agrees, any_job, dithered }
import ./plain { Layout }

fn gray(depth: Int, bits: Int) -> Layout {
  Layout { depth, is_high_first: depth < 8, kind: :gray([u32((1 << bits) - 1), 0]) }
}

const rgb565 = Layout { depth: 16, is_high_first: true, kind: :rgb([0xf800, 0x07e0, 0x1f, 0]) }
const rgb666 = Layout { depth: 24, is_high_first: false, kind: :rgb([0xfc_0000, 0xfc00, 0xfc, 0]) }
const rgb888 = Layout { depth: 24, is_high_first: false, kind: :rgb([0xff_0000, 0xff00, 0xff, 0]) }
const xrgb8888 = Layout { ..rgb888, depth: 32 }

test "a channel of any width is dithered to any narrower one" {
  var rng = random.new(1)
  from = each(2..=32)
  for to in 1..from {
    job = any_job(edit rng, gray(32, from), gray(32, to), :upright, 17, 3)
    expect agrees(edit rng, dithered(edit rng, job))
  }
}

// These are dithered by the first stage, by the second, and after they're unpacked.
test "the pattern goes on from tile to tile, in every turn" {
  var rng = random.new(2)
  (from, to) = each((xrgb8888, rgb565), (rgb888, rgb666), (gray(4, 4), gray(1, 1)))
  turn = each(Turn.all)
  (width, height) = if turn.is_sideways {
    each((67, 35), (19, 110))
  } else {
    each((2051, 2), (300, 9))
  }

  job = any_job(edit rng, from, to, turn, width, height)
  expect agrees(edit rng, dithered(edit rng, job))
}
