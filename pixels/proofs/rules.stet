// The facts about `convert` and `dither` that the fast paths' proofs use.

part of format

// A converted pixel has no more bits than its format does.
pub proof fn value_fits(value: u32, from: Format, to: Format) {
  claim convert(value, from, to) <= largest_value(to.depth)

  levels = levels_of(from, value)
  if to.colors is :rgb(rgb) {
    red = rgb.red.place(levels.red)
    green = rgb.green.place(levels.green)
    blue = rgb.blue.place(levels.blue)
    colors_fit(rgb, red, green, blue, levels.alpha, to.depth)
  }

  if to.colors is :gray(gray) {
    level = if from.colors is :gray(_) { levels.red } else { levels.luma() }
    gray_fits(gray, gray.level.place(level), levels.alpha, to.depth)
  }
}

// A dithered pixel has no more bits than its format does.
pub proof fn dither_fits(value: u32, from: Format, to: Format, threshold: Threshold) {
  claim dither(value, from, to, threshold) <= largest_value(to.depth)

  if to.colors is :rgb(rgb) {
    (levels, bits) = (levels_of(from, value), bits_of(from))
    red = rgb.red.dither(levels.red, bits.red, threshold)
    green = rgb.green.dither(levels.green, bits.green, threshold)
    blue = rgb.blue.dither(levels.blue, bits.blue, threshold)
    colors_fit(rgb, red, green, blue, levels.alpha, to.depth)
  }

  if to.colors is :gray(gray) {
    levels = levels_of(from, value)
    own = gray.level.dither(levels.red, bits_of(from).red, threshold)
    luma = gray.level.dither(levels.luma(), 16, threshold)
    gray_fits(gray, own, levels.alpha, to.depth)
    gray_fits(gray, luma, levels.alpha, to.depth)
    gray_fits(gray, gray.level.place(levels.red), levels.alpha, to.depth)
  }
}

// Where no channel loses bits, a plan that dithers gives what any other does.
pub proof fn dithers_nothing(value: u32, from: Format, to: Format, threshold: Threshold) {
  claim can_dither(from, to) or dither(value, from, to, threshold) == convert(value, from, to)

  if from.colors is not :gray(_) and to.colors is :gray(gray) and not can_dither(from, to) {
    prove every level: Level { gray.level.width > 0 or gray.level.place(level) == 0 }
    if from.colors is :rgb(rgb) { one_is_narrower(rgb.red, rgb.green, rgb.blue) }
  }
}

// A palette's color is dithered as it would be from a format that has a byte for each channel.
pub proof fn palette_is_bytes(
  value: u32,
  from: Format,
  bytes: Format,
  to: Format,
  threshold: Threshold,
) {
  require from.colors is :indexed(_), to.colors is not :indexed(_)
  require bytes.colors is :rgb(rgb) and rgb.bits() == bits_of(from) and rgb.alpha.width == 8
  claim dither(convert(value, from, bytes), bytes, to, threshold)
    == dither(value, from, to, threshold)

  if from.colors is :indexed(palette) and bytes.colors is :rgb(rgb) {
    color_is_stored(rgb, palette.get(value) else missing_entry)
  }
}
