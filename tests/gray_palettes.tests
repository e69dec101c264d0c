// A palette of grays keeps a color's brightness. These compare it with the gray formats, since the
// plain version would share any mistake in the rules for palettes.

import blitter { Format }
import random { Rng }
import ./jobs {
  any_format, any_layout, any_palette, any_translucent_palette, depths, format_of, grays_of,
}
import ./pictures { colors_after, noise }

// Whether a palette of all of a format's grays, in any order, shows noise as that format does.
fn shows_the_same(edit rng: Rng, from: Format, gray: Format) -> Bool {
  picture = noise(edit rng, from)
  var palette = List.filled_by(1 << gray.depth, value => gray.color_of(u32(value)))
  rng.shuffle(edit palette)
  colors_after(picture, from, Format.indexed(gray.depth, palette))
    == colors_after(picture, from, gray)
}

test "a palette of black and white shows what gray1 does" (seed: u64) {
  var rng = random.new(seed)
  from = any_format(edit rng)
  expect shows_the_same(edit rng, from, blitter.gray1)
}

// These plans are slow to make, so each depth gets only a few formats.
test "a palette of 256 grays shows what gray8 does" {
  var rng = random.new(1)
  for depth in depths {
    for _ in 0..4 {
      from = format_of(any_layout(edit rng, depth))
      expect shows_the_same(edit rng, from, blitter.gray8)
    }
  }
}

test "colors are matched or dithered to a palette of grays as their own grays are" (seed: u64) {
  var rng = random.new(seed)
  from = any_format(edit rng)
  picture = noise(edit rng, from)
  gray = Format.gray(16, 0xff, alpha: 0xff00)
  grays = colors_after(picture, from, gray).flat_map(color => [color.green, color.alpha])
  for palette in [any_palette(edit rng, 5), any_translucent_palette(edit rng)] {
    to = Format.indexed(4, grays_of(palette))
    for dither in [false, true] {
      expect colors_after(picture, from, to, dither) == colors_after(grays, gray, to, dither)
    }
  }
}
