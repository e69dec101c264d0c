// What users can rely on for any one pixel, besides the round trips in round_trip.stet.

part of format

// Black stays black and white stays white, at any two widths.
pub proof fn extremes_are_kept(from: Channel, to: Channel) {
  require from.width > 0
  claim to.place(from.level(0)) == 0 by bits
  claim to.place(from.level(from.mask())) == to.mask() by bits
}

// In a palette of grays, a color never gets a lighter entry than a brighter one of the same alpha.
pub proof fn grays_keep_order(to: Format, dark: Color, light: Color) {
  claim if to.colors is :indexed(palette)
      and (every entry in palette { entry.red == entry.green and entry.green == entry.blue })
      and dark.alpha == light.alpha
      and dark.levels().luma() <= light.levels().luma() {
    palette[to.value_of(dark)].green <= palette[to.value_of(light)].green
  }

  if to.colors is :indexed(palette) {
    (low, high) = (dark.levels().color_for(palette), light.levels().color_for(palette))
    nearest_keeps_order(palette, low, high)
  }
}

// Dithering never changes a pixel's alpha.
pub proof fn dither_keeps_alpha(value: u32, from: Format, to: Format, threshold: Threshold) {
  claim levels_of(to, dither(value, from, to, threshold)).alpha
    == levels_of(to, convert(value, from, to)).alpha

  (levels, bits) = (levels_of(from, value), bits_of(from))
  (dithered, usual) = (dither(value, from, to, threshold), convert(value, from, to))
  if to.colors is :rgb(rgb) {
    channels_stay_apart(rgb, levels)
    masks_separate(
      rgb.red.dither(levels.red, bits.red, threshold),
      rgb.green.dither(levels.green, bits.green, threshold),
      rgb.blue.dither(levels.blue, bits.blue, threshold),
      rgb.alpha.place(levels.alpha),
      rgb.red.mask(),
      rgb.green.mask(),
      rgb.blue.mask(),
      rgb.alpha.mask(),
    )
    same_bits_are_same_level(rgb.alpha, dithered, usual)
  }

  if to.colors is :gray(gray) {
    gray_stays_apart(gray, gray.level.place(levels.red), levels.alpha)
    gray_stays_apart(gray, gray.level.place(levels.luma()), levels.alpha)
    gray_stays_apart(gray, gray.level.dither(levels.red, bits.red, threshold), levels.alpha)
    gray_stays_apart(gray, gray.level.dither(levels.luma(), 16, threshold), levels.alpha)
    same_bits_are_same_level(gray.alpha, dithered, usual)
  }
}

// A clear pixel stays clear if the palette has a clear entry, with dithering or without.
pub proof fn clear_stays_clear(value: u32, from: Format, to: Format, threshold: Threshold) {
  claim if to.colors is :indexed(palette)
      and (any entry in palette { entry.alpha == 0 })
      and from.color_of(value).alpha == 0 {
    to.color_of(convert(value, from, to)).alpha == 0
      and to.color_of(dither(value, from, to, threshold)).alpha == 0
  }

  dither_keeps_alpha(value, from, to, threshold)
  if to.colors is :indexed(palette) and palette.get(convert(value, from, to)) is some(entry) {
    color_returns(entry)
  }
}
