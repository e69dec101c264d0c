// What one pixel becomes in another format, when it's dithered.

part of format

// Like `convert`, for a dithered pixel whose place has this threshold.
pub fn dither(value: u32, from: Format, to: Format, threshold: Threshold) -> u32 {
  claim never panics

  levels = levels_of(from, value)
  bits = bits_of(from)
  match to.colors {
    :rgb(rgb) => rgb.dither(levels, bits, threshold)
    :gray(gray) if from.colors is :gray(_) =>
      gray.level.dither(levels.red, bits.red, threshold) | gray.alpha.place(levels.alpha)
    :gray(gray) => gray.dither(levels, bits, threshold)
    :indexed(palette) => mix_of(value, from, palette)[threshold / 4]
  }
}

// Whether a pixel's threshold could make a difference between two formats.
pub fn can_dither(from: Format, to: Format) -> Bool {
  bits = bits_of(from)
  match to.colors {
    :rgb(rgb) =>
      rgb.red.narrows(bits.red) or rgb.green.narrows(bits.green) or rgb.blue.narrows(bits.blue)
    :gray(gray) => gray.level.narrows(if from.colors is :gray(_) { bits.red } else { 16 })
    :indexed(_) => true
  }
}

// The indexes that a pixel gets in a palette, for each four thresholds in turn.
pub fn mix_of(value: u32, from: Format, palette: Palette) -> List<u8> {
  claim never panics
  claim result.size == mixing.picks and every index in result { index < palette.size }

  if from.colors is :indexed(source) and keeps_index(value, source, palette) {
    return List.filled(mixing.picks, u8(value))
  }

  mix(palette, levels_of(from, value).color_for(palette))
}

// How many bits a source's colors have, before they're widened to levels.
pub data Bits { red: BitCount, green: BitCount, blue: BitCount }

pub fn Rgb.bits(self) -> Bits {
  Bits { red: @red.width, green: @green.width, blue: @blue.width }
}

pub fn Gray.bits(self) -> Bits {
  Bits { red: @level.width, green: @level.width, blue: @level.width }
}

fn bits_of(format: Format) -> Bits {
  match format.colors {
    :rgb(rgb) => rgb.bits()
    :gray(gray) => gray.bits()
    :indexed(_) => Bits { red: 8, green: 8, blue: 8 }
  }
}

pub fn Rgb.dither(self, levels: Levels, bits: Bits, threshold: Threshold) -> u32 {
  @red.dither(levels.red, bits.red, threshold)
    | @green.dither(levels.green, bits.green, threshold)
    | @blue.dither(levels.blue, bits.blue, threshold)
    | @alpha.place(levels.alpha)
}

// A gray that was widened to colors may not have that gray's luma, since each channel cuts off the
// repeated bits at its own width. So it has to be recognized, or it wouldn't come back unchanged.
pub fn Gray.dither(self, levels: Levels, bits: Bits, threshold: Threshold) -> u32 {
  gray = @level.place(levels.red)
  is_exact = is_widened_gray(@level, gray, levels.red, bits.red)
    and is_widened_gray(@level, gray, levels.green, bits.green)
    and is_widened_gray(@level, gray, levels.blue, bits.blue)
  (if is_exact { gray } else { @level.dither(levels.luma(), 16, threshold) })
    | @alpha.place(levels.alpha)
}

// Whether a level, at the bits that it came from, is a gray that was widened or kept its width.
pub fn is_widened_gray(channel: Channel, gray: u32, level: Level, bits: BitCount) -> Bool {
  source = Channel { shift: 0, width: bits }
  bits >= channel.width and source.place(level) == source.place(channel.level(gray))
}

// Dithering never changes a pixel's alpha.
pub proof fn dither_keeps_alpha(value: u32, from: Format, to: Format, threshold: Threshold) {
  claim levels_of(to, dither(value, from, to, threshold)).alpha
    == levels_of(to, convert(value, from, to)).alpha

  (levels, bits) = (levels_of(from, value), bits_of(from))
  (dithered, usual) = (dither(value, from, to, threshold), convert(value, from, to))
  if to.colors is :rgb(rgb) {
    channels_stay_apart(rgb, levels)
    masks_separate(
      rgb.red.dither(levels.red, bits.red, threshold),
      rgb.green.dither(levels.green, bits.green, threshold),
      rgb.blue.dither(levels.blue, bits.blue, threshold),
      rgb.alpha.place(levels.alpha),
      rgb.red.mask(),
      rgb.green.mask(),
      rgb.blue.mask(),
      rgb.alpha.mask(),
    )
    same_bits_are_same_level(rgb.alpha, dithered, usual)
  }

  if to.colors is :gray(gray) {
    alpha_is_apart(gray, gray.level.place(levels.red), levels.alpha)
    alpha_is_apart(gray, gray.level.place(levels.luma()), levels.alpha)
    alpha_is_apart(gray, gray.level.dither(levels.red, bits.red, threshold), levels.alpha)
    alpha_is_apart(gray, gray.level.dither(levels.luma(), 16, threshold), levels.alpha)
    same_bits_are_same_level(gray.alpha, dithered, usual)
  }
}

// A clear pixel stays clear if the palette has a clear entry, with dithering or without.
pub proof fn clear_stays_clear(value: u32, from: Format, to: Format, threshold: Threshold) {
  claim if to.colors is :indexed(palette)
      and (any entry in palette { entry.alpha == 0 })
      and from.color_of(value).alpha == 0 {
    to.color_of(convert(value, from, to)).alpha == 0
      and to.color_of(dither(value, from, to, threshold)).alpha == 0
  }

  dither_keeps_alpha(value, from, to, threshold)
  if to.colors is :indexed(palette) and palette.get(convert(value, from, to)) is some(entry) {
    color_returns(entry)
  }
}

proof fn alpha_is_apart(gray: Gray, part: u32, alpha: Level) {
  require part & gray.level.mask() == part
  claim (part | gray.alpha.place(alpha)) & gray.alpha.mask() == gray.alpha.place(alpha)

  masks_separate(part, gray.alpha.place(alpha), 0, 0, gray.level.mask(), gray.alpha.mask(), 0, 0)
}

proof fn same_bits_are_same_level(channel: Channel, a: u32, b: u32) {
  require a & channel.mask() == b & channel.mask()
  claim channel.level(a) == channel.level(b) by bits
}

// A dithered pixel has no more bits than its format does.
pub proof fn dither_fits(value: u32, from: Format, to: Format, threshold: Threshold) {
  claim dither(value, from, to, threshold) <= largest_value(to.depth)

  if to.colors is :rgb(rgb) {
    (levels, bits) = (levels_of(from, value), bits_of(from))
    red = rgb.red.dither(levels.red, bits.red, threshold)
    green = rgb.green.dither(levels.green, bits.green, threshold)
    blue = rgb.blue.dither(levels.blue, bits.blue, threshold)
    part_fits(0, rgb.red, red, to.depth)
    part_fits(red, rgb.green, green, to.depth)
    part_fits(red | green, rgb.blue, blue, to.depth)
    adding_fits(red | green | blue, rgb.alpha, levels.alpha, to.depth)
  }

  if to.colors is :gray(gray) {
    levels = levels_of(from, value)
    own = gray.level.dither(levels.red, bits_of(from).red, threshold)
    luma = gray.level.dither(levels.luma(), 16, threshold)
    gray_fits(gray, own, levels.alpha, to.depth)
    gray_fits(gray, luma, levels.alpha, to.depth)
    gray_fits(gray, gray.level.place(levels.red), levels.alpha, to.depth)
  }
}

proof fn gray_fits(gray: Gray, part: u32, alpha: Level, depth: Depth) {
  require gray.fits(depth), part & gray.level.mask() == part
  claim part | gray.alpha.place(alpha) <= largest_value(depth)

  adding_fits(part, gray.alpha, alpha, depth)
}

proof fn part_fits(value: u32, channel: Channel, part: u32, depth: Depth) {
  require value <= largest_value(depth), channel.fits(depth), part & channel.mask() == part
  claim value | part <= largest_value(depth)

  prove channel.mask() <= largest_value(depth) by bits
}

// Where no channel loses bits, a plan that dithers gives what any other does.
pub proof fn dithers_nothing(value: u32, from: Format, to: Format, threshold: Threshold) {
  claim can_dither(from, to) or dither(value, from, to, threshold) == convert(value, from, to)

  if from.colors is not :gray(_) and to.colors is :gray(gray) and not can_dither(from, to) {
    prove every level: Level { gray.level.width > 0 or gray.level.place(level) == 0 }
    if from.colors is :rgb(rgb) { one_is_narrower(rgb.red, rgb.green, rgb.blue) }
  }
}

proof fn one_is_narrower(a: Channel, b: Channel, c: Channel) {
  require a.is_apart(b), a.is_apart(c), b.is_apart(c)
  claim a.width < 16 or b.width < 16 or c.width < 16 by bits
}

// A palette's color is dithered as it would be from a format that has a byte for each channel.
pub proof fn palette_is_bytes(
  value: u32,
  from: Format,
  bytes: Format,
  to: Format,
  threshold: Threshold,
) {
  require from.colors is :indexed(_), to.colors is not :indexed(_)
  require bytes.colors is :rgb(rgb) and rgb.bits() == bits_of(from) and rgb.alpha.width == 8
  claim dither(convert(value, from, bytes), bytes, to, threshold)
    == dither(value, from, to, threshold)

  if from.colors is :indexed(palette) and bytes.colors is :rgb(rgb) {
    color = palette.get(value) else missing_entry
    wide = convert(value, from, bytes)
    channels_stay_apart(rgb, color.levels())
    level_returns(color.red, wide, rgb.red)
    level_returns(color.green, wide, rgb.green)
    level_returns(color.blue, wide, rgb.blue)
    level_returns(color.alpha, wide, rgb.alpha)
  }
}

proof fn level_returns(byte: u8, wide: u32, channel: Channel) {
  spec level = Channel { shift: 0, width: 8 }.level(byte)

  claim channel.width != 8
    or wide & channel.mask() != channel.place(level)
    or channel.level(wide) == level by bits
}
