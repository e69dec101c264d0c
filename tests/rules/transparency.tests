// The rule on transparency. These don't use the plain version, since it would share any mistake in
// the rules for palettes.

import blitter { Format }
import random
import ../jobs { any_format, any_translucent_palette }
import ../pictures { colors_after, noise }

test "dithering never changes a pixel's alpha" (seed: u64) {
  var rng = random.new(seed)
  from = any_format(edit rng)
  picture = noise(edit rng, from)
  for to in [any_format(edit rng), Format.indexed(4, any_translucent_palette(edit rng))] {
    expect colors_after(picture, from, to, dither: true).map(color => color.alpha)
      == colors_after(picture, from, to).map(color => color.alpha)
  }
}

test "a clear pixel stays clear, if the palette has a clear entry" (seed: u64) {
  var rng = random.new(seed)
  var palette = any_translucent_palette(edit rng)
  palette[rng.below(palette.size)].alpha = 0
  to = Format.indexed(4, palette)

  // Much of these formats' noise is clear. They're matched by each kind of table, and by a search.
  from = each(
    Format.indexed(4, any_translucent_palette(edit rng)),
    Format.gray(8, alpha: 0x1),
    blitter.argb1555,
    Format.rgb(24, 0xff_0000, 0xff00, 0xfe, alpha: 0x1),
    Format.gray(32, alpha: 0x8000_0000),
  )
  picture = noise(edit rng, from)
  before = colors_after(picture, from, from)
  for dither in [false, true] {
    after = colors_after(picture, from, to, dither)
    for i in 0..before.size { expect before[i].alpha != 0 or after[i].alpha == 0 }
  }
}
