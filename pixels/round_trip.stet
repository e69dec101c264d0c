// The promise that converting a pixel to a wider format, and back again, loses nothing.

part of format

// Whether each of one format's channels has at least as many bits in another.
spec fn is_widened(small: Rgb, large: Rgb) -> Bool {
  small.red.width <= large.red.width
    and small.green.width <= large.green.width
    and small.blue.width <= large.blue.width
    and small.alpha.width <= large.alpha.width
}

// A pixel that is converted to a wider format and back has all of its channels as they were.
pub proof fn round_trip(value: u32, small: Format, large: Format) {
  claim if small.colors is :rgb(a) and large.colors is :rgb(b) and is_widened(a, b) {
    has_same_channels(a, convert(convert(value, small, large), large, small), value)
  }

  if small.colors is :rgb(a) and large.colors is :rgb(b) and is_widened(a, b) {
    wide = convert(value, small, large)
    channels_stay_apart(b, levels_of(small, value))
    channels_stay_apart(a, levels_of(large, wide))
    channel_returns(value, wide, a.red, b.red)
    channel_returns(value, wide, a.green, b.green)
    channel_returns(value, wide, a.blue, b.blue)
    channel_returns(value, wide, a.alpha, b.alpha)
  }
}

// So does a gray, in a format with at least as many grays.
pub proof fn gray_round_trip(value: u32, small: Format, large: Format) {
  claim if small.colors is :gray(a)
      and large.colors is :gray(b)
      and a.level.width <= b.level.width
      and a.alpha.width <= b.alpha.width {
    has_same_gray(a, convert(convert(value, small, large), large, small), value)
  }

  if small.colors is :gray(a)
      and large.colors is :gray(b)
      and a.level.width <= b.level.width
      and a.alpha.width <= b.alpha.width {
    wide = convert(value, small, large)
    gray_stays_apart(b, b.level.place(a.level.level(value)), alpha_at(a.alpha, value))
    gray_stays_apart(a, a.level.place(b.level.level(wide)), alpha_at(b.alpha, wide))
    channel_returns(value, wide, a.level, b.level)
    channel_returns(value, wide, a.alpha, b.alpha)
  }
}

// And in a format of colors whose channels are each as wide as the gray, even if they differ.
pub proof fn gray_round_trip_in_colors(value: u32, small: Format, large: Format) {
  claim if small.colors is :gray(a) and large.colors is :rgb(b) and is_spread(a, b) {
    has_same_gray(a, convert(convert(value, small, large), large, small), value)
  }

  if small.colors is :gray(a) and large.colors is :rgb(b) and is_spread(a, b) {
    wide = convert(value, small, large)
    levels = b.levels(wide)
    channels_stay_apart(b, a.levels(value))
    gray_stays_apart(a, a.level.place(levels.luma()), levels.alpha)
    channel_returns(value, wide, a.level, b.red)
    channel_returns(value, wide, a.level, b.green)
    channel_returns(value, wide, a.level, b.blue)
    channel_returns(value, wide, a.alpha, b.alpha)
    one_is_narrow(b.red, b.green)
    luma_keeps_shared_bits(a.level, levels)
  }
}

// An index comes back from a format that can hold its color, as one with the same color. So it's
// the same index, unless the palette lists that color twice.
pub proof fn palette_round_trip(value: u32, small: Format, large: Format) {
  claim if small.colors is :indexed(palette)
      and palette.get(value) is some(color)
      and large.can_hold(color) {
    palette.get(convert(convert(value, small, large), large, small)) == color
  }

  if small.colors is :indexed(palette)
      and palette.get(value) is some(color)
      and large.colors is :rgb(rgb)
      and large.can_hold(color) {
    color_is_stored(rgb, color)
  }

  if small.colors is :indexed(palette) and palette.get(value) is some(color) {
    color_returns(color)
  }
}

// A pixel comes back from a wider format just as it does without dithering. So the round trips
// above all hold with it, wherever the pixel is each time.
pub proof fn dithered_round_trip(
  value: u32,
  small: Format,
  large: Format,
  there: Threshold,
  back: Threshold,
) {
  spec returned = dither(dither(value, small, large, there), large, small, back)

  claim if small.colors is :rgb(a) and large.colors is :rgb(b) and is_widened(a, b) {
    has_same_channels(a, returned, value)
  }

  claim if small.colors is :gray(a)
      and large.colors is :gray(b)
      and a.level.width <= b.level.width
      and a.alpha.width <= b.alpha.width {
    has_same_gray(a, returned, value)
  }

  claim if small.colors is :gray(a) and large.colors is :rgb(b) and is_spread(a, b) {
    has_same_gray(a, returned, value)
  }

  claim if small.colors is :indexed(palette)
      and palette.get(value) is some(color)
      and large.can_hold(color) {
    palette.get(returned) == color
  }

  dithers_nothing(value, small, large, there)
  round_trip(value, small, large)
  gray_round_trip(value, small, large)
  gray_round_trip_in_colors(value, small, large)
  colors_come_back(value, small, large, back)
  gray_comes_back(value, small, large, back)
  gray_comes_back_from_colors(value, small, large, back)
  index_comes_back(value, small, large, there, back)
}

spec fn is_spread(gray: Gray, rgb: Rgb) -> Bool {
  gray.level.width <= min(rgb.red.width, min(rgb.green.width, rgb.blue.width))
    and gray.alpha.width <= rgb.alpha.width
}

spec fn Format.can_hold(self, color: Color) -> Bool {
  match @colors {
    :rgb(rgb) => rgb.can_hold(color)
    :gray(_) => false
    :indexed(palette) => palette.has(color)
  }
}

spec fn Rgb.can_hold(self, color: Color) -> Bool {
  min(@red.width, min(@green.width, @blue.width)) >= 8
    and (@alpha.width >= 8 or (@alpha.width == 0 and color.alpha == 255))
}

spec fn has_same_gray(gray: Gray, a: u32, b: u32) -> Bool {
  a & gray.level.mask() == b & gray.level.mask() and a & gray.alpha.mask() == b & gray.alpha.mask()
}

spec fn has_same_channels(rgb: Rgb, a: u32, b: u32) -> Bool {
  a & rgb.red.mask() == b & rgb.red.mask()
    and a & rgb.green.mask() == b & rgb.green.mask()
    and a & rgb.blue.mask() == b & rgb.blue.mask()
    and a & rgb.alpha.mask() == b & rgb.alpha.mask()
}
