// The proof that converting a pixel to a wider format, and back again, loses nothing.

part of format

// Whether each of one format's channels has at least as many bits in another.
spec fn is_widened(small: Rgb, large: Rgb) -> Bool {
  small.red.width <= large.red.width
    and small.green.width <= large.green.width
    and small.blue.width <= large.blue.width
    and small.alpha.width <= large.alpha.width
}

// A pixel that is converted to a wider format and back has all of its channels as they were.
pub proof fn round_trip(value: u32, small: Format, large: Format) {
  claim if small.colors is :rgb(a) and large.colors is :rgb(b) and is_widened(a, b) {
    has_same_channels(a, convert(convert(value, small, large), large, small), value)
  }

  if small.colors is :rgb(a) and large.colors is :rgb(b) and is_widened(a, b) {
    wide = convert(value, small, large)
    channels_stay_apart(b, levels_of(small, value))
    channels_stay_apart(a, levels_of(large, wide))
    channel_returns(value, wide, a.red, b.red)
    channel_returns(value, wide, a.green, b.green)
    channel_returns(value, wide, a.blue, b.blue)
    channel_returns(value, wide, a.alpha, b.alpha)
  }
}

// So does a gray, in a format with at least as many grays.
pub proof fn gray_round_trip(value: u32, small: Format, large: Format) {
  claim if small.colors is :gray(a)
      and large.colors is :gray(b)
      and a.level.width <= b.level.width
      and a.alpha.width <= b.alpha.width {
    has_same_gray(a, convert(convert(value, small, large), large, small), value)
  }

  if small.colors is :gray(a)
      and large.colors is :gray(b)
      and a.level.width <= b.level.width
      and a.alpha.width <= b.alpha.width {
    wide = convert(value, small, large)
    gray_stays_apart(b, a.level.level(value), alpha_at(a.alpha, value))
    gray_stays_apart(a, b.level.level(wide), alpha_at(b.alpha, wide))
    channel_returns(value, wide, a.level, b.level)
    channel_returns(value, wide, a.alpha, b.alpha)
  }
}

// And in a format of colors whose channels are each as wide as the gray, even if they differ.
pub proof fn gray_round_trip_in_colors(value: u32, small: Format, large: Format) {
  claim if small.colors is :gray(a) and large.colors is :rgb(b) and is_spread(a, b) {
    has_same_gray(a, convert(convert(value, small, large), large, small), value)
  }

  if small.colors is :gray(a) and large.colors is :rgb(b) and is_spread(a, b) {
    wide = convert(value, small, large)
    levels = b.levels(wide)
    channels_stay_apart(b, a.levels(value))
    gray_stays_apart(a, levels.luma(), levels.alpha)
    channel_returns(value, wide, a.level, b.red)
    channel_returns(value, wide, a.level, b.green)
    channel_returns(value, wide, a.level, b.blue)
    channel_returns(value, wide, a.alpha, b.alpha)
    one_is_narrow(b.red, b.green)
    luma_keeps_shared_bits(a.level, levels)
  }
}

// An index comes back from a format that can hold its color, as one with the same color. So it's
// the same index, unless the palette lists that color twice.
pub proof fn palette_round_trip(value: u32, small: Format, large: Format) {
  claim if small.colors is :indexed(palette)
      and palette.get(value) is some(color)
      and large.can_hold(color) {
    palette.get(convert(convert(value, small, large), large, small)) == color
  }

  if small.colors is :indexed(palette)
      and palette.get(value) is some(color)
      and large.colors is :rgb(rgb)
      and large.can_hold(color) {
    wide = convert(value, small, large)
    channels_stay_apart(rgb, color.levels())
    byte_returns(color.red, wide, rgb.red)
    byte_returns(color.green, wide, rgb.green)
    byte_returns(color.blue, wide, rgb.blue)
    byte_returns(color.alpha, wide, rgb.alpha)
    prove rgb.levels(wide).color() == color
  }

  if small.colors is :indexed(palette) and palette.get(value) is some(color) {
    color_returns(color)
  }
}

spec fn is_spread(gray: Gray, rgb: Rgb) -> Bool {
  gray.level.width <= min(rgb.red.width, min(rgb.green.width, rgb.blue.width))
    and gray.alpha.width <= rgb.alpha.width
}

spec fn Format.can_hold(self, color: Color) -> Bool {
  match @colors {
    :rgb(rgb) => min(rgb.red.width, min(rgb.green.width, rgb.blue.width)) >= 8
      and (rgb.alpha.width >= 8 or (rgb.alpha.width == 0 and color.alpha == 255))
    :gray(_) => false
    :indexed(palette) => palette.has(color)
  }
}

spec fn has_same_gray(gray: Gray, a: u32, b: u32) -> Bool {
  a & gray.level.mask() == b & gray.level.mask() and a & gray.alpha.mask() == b & gray.alpha.mask()
}

spec fn has_same_channels(rgb: Rgb, a: u32, b: u32) -> Bool {
  a & rgb.red.mask() == b & rgb.red.mask()
    and a & rgb.green.mask() == b & rgb.green.mask()
    and a & rgb.blue.mask() == b & rgb.blue.mask()
    and a & rgb.alpha.mask() == b & rgb.alpha.mask()
}

proof fn channels_stay_apart(rgb: Rgb, levels: Levels) {
  spec red = rgb.red.place(levels.red)
  spec green = rgb.green.place(levels.green)
  spec blue = rgb.blue.place(levels.blue)
  spec alpha = rgb.alpha.place(levels.alpha)

  claim rgb.pack(levels) & rgb.red.mask() == red
  claim rgb.pack(levels) & rgb.green.mask() == green
  claim rgb.pack(levels) & rgb.blue.mask() == blue
  claim rgb.pack(levels) & rgb.alpha.mask() == alpha

  stays_under_mask(rgb.red, levels.red)
  stays_under_mask(rgb.green, levels.green)
  stays_under_mask(rgb.alpha, levels.alpha)  // Alpha is like the other three.
  masks_separate(
    red,
    green,
    blue,
    alpha,
    rgb.red.mask(),
    rgb.green.mask(),
    rgb.blue.mask(),
    rgb.alpha.mask(),
  )
}

proof fn stays_under_mask(channel: Channel, level: Level) {
  claim channel.place(level) & channel.mask() == channel.place(level) by bits
}

proof fn masks_separate(a: u32, b: u32, c: u32, d: u32, ma: u32, mb: u32, mc: u32, md: u32) {
  require a & ma == a, b & mb == b, c & mc == c, d & md == d
  require ma & mb == 0, ma & mc == 0, ma & md == 0, mb & mc == 0, mb & md == 0, mc & md == 0
  claim (a | b | c | d) & ma == a and (a | b | c | d) & mb == b by bits
  claim (a | b | c | d) & mc == c and (a | b | c | d) & md == d by bits
}

proof fn channel_returns(value: u32, wide: u32, small: Channel, large: Channel) {
  require small.width <= large.width
  claim if wide & large.mask() == large.place(small.level(value)) {
    small.place(large.level(wide)) == value & small.mask()
  }

  claim if small.width == 0 {
    small.mask() == 0 and small.place(alpha_at(large, wide)) == 0
  }

  widening_is_undone(value, small, large)
  prove large.level(wide) == large.level(wide & large.mask()) by bits
}

pub proof fn gray_stays_apart(gray: Gray, level: Level, alpha: Level) {
  spec value = gray.level.place(level) | gray.alpha.place(alpha)

  claim value & gray.level.mask() == gray.level.place(level)
  claim value & gray.alpha.mask() == gray.alpha.place(alpha)

  masks_separate(
    gray.level.place(level),
    gray.alpha.place(alpha),
    0,
    0,
    gray.level.mask(),
    gray.alpha.mask(),
    0,
    0,
  )
}

proof fn one_is_narrow(a: Channel, b: Channel) {
  require a.is_apart(b)
  claim a.width <= 16 or b.width <= 16 by bits
}

// A weighted mean is between the least and the greatest, so it has the high bits that they share.
proof fn luma_keeps_shared_bits(channel: Channel, levels: Levels) {
  spec shared = channel.place(levels.red)

  require channel.width <= 16,
    channel.place(levels.green) == shared,
    channel.place(levels.blue) == shared

  claim channel.place(levels.luma()) == shared

  (red, green, blue) = (levels.red >> 16, levels.green >> 16, levels.blue >> 16)
  least = if red <= green and red <= blue {
    levels.red
  } else if green <= blue {
    levels.green
  } else {
    levels.blue
  }

  most = if red >= green and red >= blue {
    levels.red
  } else if green >= blue {
    levels.green
  } else {
    levels.blue
  }

  prove least >> 16 <= levels.luma() >> 16 <= most >> 16
  between_shares_bits(channel, least, levels.luma(), most)
}

proof fn between_shares_bits(channel: Channel, low: Level, middle: Level, high: Level) {
  require channel.width <= 16,
    low >> 16 <= middle >> 16 <= high >> 16,
    channel.place(low) == channel.place(high)
  claim channel.place(middle) == channel.place(low) by bits
}

proof fn byte_returns(byte: u8, wide: u32, channel: Channel) {
  spec level = Channel { shift: 0, width: 8 }.level(byte)

  claim channel.width < 8
    or wide & channel.mask() != channel.place(level)
    or channel.level(wide) >> 24 == byte by bits
}

proof fn color_returns(color: Color) { claim color.levels().color() == color by bits }
