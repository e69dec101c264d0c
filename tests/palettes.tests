// What a copy to a palette must never do. These don't use the plain version's rules, since it would
// share any mistake in those.

import blitter { Color, Format, Plan, Surface }
import random { Rng }
import ./jobs { any_layout, any_palette, depths, format_of, grays_of, pick }

const pixels = 64

// The colors that an 8 x 8 picture has after a copy to another format.
fn colors_after(picture: [u8], from: Format, to: Format, dither: Bool = false) -> List<Color> {
  plan = Plan(Surface(from, 8, 8), Surface(to, 8, 8), dither: dither)
  var bytes = plan.target.new_buffer()
  _ = plan.update(picture, edit bytes)
  List.filled_by(pixels, i => to.color_of(plan.target.get(bytes, i % 8, i / 8)))
}

fn any_format(edit rng: Rng) -> Format { format_of(any_layout(edit rng, pick(edit rng, depths))) }

fn noise(edit rng: Rng, format: Format) -> List<u8> { rng.bytes(pixels * format.depth / 8) }

// Its entries are clear, opaque or in between.
fn any_translucent_palette(edit rng: Rng) -> List<Color> {
  any_palette(edit rng, rng.between(2, 12))
    .map(entry => Color { ..entry, alpha: pick(edit rng, [u8(0), 1, 128, 254, 255]) })
}

test "dithering never changes a pixel's alpha" (seed: u64) {
  var rng = random.new(seed)
  from = any_format(edit rng)
  picture = noise(edit rng, from)
  for to in [any_format(edit rng), Format.indexed(4, any_translucent_palette(edit rng))] {
    expect colors_after(picture, from, to, dither: true).map(color => color.alpha)
      == colors_after(picture, from, to).map(color => color.alpha)
  }
}

test "a clear pixel stays clear, if the palette has a clear entry" (seed: u64) {
  var rng = random.new(seed)
  var palette = any_translucent_palette(edit rng)
  palette[rng.below(palette.size)].alpha = 0
  to = Format.indexed(4, palette)

  // Much of these formats' noise is clear. They're matched by each kind of table, and by a search.
  from = each(
    Format.indexed(4, any_translucent_palette(edit rng)),
    Format.gray(8, alpha: 0x1),
    blitter.argb1555,
    Format.rgb(24, 0xff_0000, 0xff00, 0xfe, alpha: 0x1),
    Format.gray(32, alpha: 0x8000_0000),
  )
  picture = noise(edit rng, from)
  before = colors_after(picture, from, from)
  for dither in [false, true] {
    after = colors_after(picture, from, to, dither)
    for i in 0..pixels { expect before[i].alpha != 0 or after[i].alpha == 0 }
  }
}

// Whether a palette of all of a format's grays, in any order, shows noise as that format does.
fn shows_the_same(edit rng: Rng, from: Format, gray: Format) -> Bool {
  picture = noise(edit rng, from)
  var palette = List.filled_by(1 << gray.depth, value => gray.color_of(u32(value)))
  rng.shuffle(edit palette)
  colors_after(picture, from, Format.indexed(gray.depth, palette))
    == colors_after(picture, from, gray)
}

test "a palette of black and white shows what gray1 does" (seed: u64) {
  var rng = random.new(seed)
  from = any_format(edit rng)
  expect shows_the_same(edit rng, from, blitter.gray1)
}

// These plans are slow to make, so each depth gets only a few formats.
test "a palette of 256 grays shows what gray8 does" {
  var rng = random.new(1)
  for depth in depths {
    for _ in 0..4 {
      from = format_of(any_layout(edit rng, depth))
      expect shows_the_same(edit rng, from, blitter.gray8)
    }
  }
}

test "colors are matched or dithered to a palette of grays as their own grays are" (seed: u64) {
  var rng = random.new(seed)
  from = any_format(edit rng)
  picture = noise(edit rng, from)
  gray = Format.gray(16, 0xff, alpha: 0xff00)
  grays = colors_after(picture, from, gray).flat_map(color => [color.green, color.alpha])
  for palette in [any_palette(edit rng, 5), any_translucent_palette(edit rng)] {
    to = Format.indexed(4, grays_of(palette))
    for dither in [false, true] {
      expect colors_after(picture, from, to, dither) == colors_after(grays, gray, to, dither)
    }
  }
}
