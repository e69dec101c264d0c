// What one pixel becomes in another format, when it's dithered.

part of format

// Like `convert`, for a dithered pixel whose place has this threshold.
pub fn dither(value: u32, from: Format, to: Format, threshold: Threshold) -> u32 {
  claim never panics

  levels = levels_of(from, value)
  bits = bits_of(from)
  match to.colors {
    :rgb(rgb) => rgb.dither(levels, bits, threshold)
    :gray(gray) if from.colors is :gray(_) =>
      gray.level.dither(levels.red, bits.red, threshold) | gray.alpha.place(levels.alpha)
    :gray(gray) => gray.dither(levels, bits, threshold)
    :indexed(palette) => mix_of(value, from, palette)[threshold / 4]
  }
}

// Whether a pixel's threshold could make a difference between two formats.
pub fn can_dither(from: Format, to: Format) -> Bool {
  bits = bits_of(from)
  match to.colors {
    :rgb(rgb) =>
      rgb.red.narrows(bits.red) or rgb.green.narrows(bits.green) or rgb.blue.narrows(bits.blue)
    :gray(gray) => gray.level.narrows(if from.colors is :gray(_) { bits.red } else { 16 })
    :indexed(_) => true
  }
}

// The indexes that a pixel gets in a palette, for each four thresholds in turn.
pub fn mix_of(value: u32, from: Format, palette: Palette) -> List<u8> {
  claim never panics
  claim result.size == mixing.picks and every index in result { index < palette.size }

  if from.colors is :indexed(source) and keeps_index(value, source, palette) {
    return List.filled(mixing.picks, u8(value))
  }

  mix(palette, levels_of(from, value).color_for(palette))
}

// How many bits a source's colors have, before they're widened to levels.
pub data Bits { red: BitCount, green: BitCount, blue: BitCount }

pub fn Rgb.bits(self) -> Bits {
  Bits { red: @red.width, green: @green.width, blue: @blue.width }
}

pub fn Gray.bits(self) -> Bits {
  Bits { red: @level.width, green: @level.width, blue: @level.width }
}

fn bits_of(format: Format) -> Bits {
  match format.colors {
    :rgb(rgb) => rgb.bits()
    :gray(gray) => gray.bits()
    :indexed(_) => Bits { red: 8, green: 8, blue: 8 }
  }
}

pub fn Rgb.dither(self, levels: Levels, bits: Bits, threshold: Threshold) -> u32 {
  @red.dither(levels.red, bits.red, threshold)
    | @green.dither(levels.green, bits.green, threshold)
    | @blue.dither(levels.blue, bits.blue, threshold)
    | @alpha.place(levels.alpha)
}

// A gray that was widened to colors may not have that gray's luma, since each channel cuts off the
// repeated bits at its own width. So it has to be recognized, or it wouldn't come back unchanged.
pub fn Gray.dither(self, levels: Levels, bits: Bits, threshold: Threshold) -> u32 {
  gray = @level.place(levels.red)
  is_exact = is_widened_gray(@level, gray, levels.red, bits.red)
    and is_widened_gray(@level, gray, levels.green, bits.green)
    and is_widened_gray(@level, gray, levels.blue, bits.blue)
  (if is_exact { gray } else { @level.dither(levels.luma(), 16, threshold) })
    | @alpha.place(levels.alpha)
}

// Whether a level, at the bits that it came from, is a gray that was widened or kept its width.
pub fn is_widened_gray(channel: Channel, gray: u32, level: Level, bits: BitCount) -> Bool {
  source = Channel { shift: 0, width: bits }
  bits >= channel.width and source.place(level) == source.place(channel.level(gray))
}
