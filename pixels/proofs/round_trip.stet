// Why each channel comes back from a wider format, and dithering doesn't disturb it.

part of format

proof fn channel_returns(value: u32, wide: u32, small: Channel, large: Channel) {
  require small.width <= large.width
  claim if wide & large.mask() == large.place(small.level(value)) {
    small.place(large.level(wide)) == value & small.mask()
  }

  claim if small.width == 0 {
    small.mask() == 0 and small.place(alpha_at(large, wide)) == 0
  }

  widening_is_undone(value, small, large)
  prove large.level(wide) == large.level(wide & large.mask()) by bits
}

// A weighted mean is between the least and the greatest, so it has the high bits that they share.
proof fn luma_keeps_shared_bits(channel: Channel, levels: Levels) {
  spec shared = channel.place(levels.red)

  require channel.width <= 16,
    channel.place(levels.green) == shared,
    channel.place(levels.blue) == shared

  claim channel.place(levels.luma()) == shared

  (red, green, blue) = (levels.red >> 16, levels.green >> 16, levels.blue >> 16)
  least = if red <= green and red <= blue {
    levels.red
  } else if green <= blue {
    levels.green
  } else {
    levels.blue
  }

  most = if red >= green and red >= blue {
    levels.red
  } else if green >= blue {
    levels.green
  } else {
    levels.blue
  }

  prove least >> 16 <= levels.luma() >> 16 <= most >> 16
  between_shares_bits(channel, least, levels.luma(), most)
}

proof fn between_shares_bits(channel: Channel, low: Level, middle: Level, high: Level) {
  require channel.width <= 16,
    low >> 16 <= middle >> 16 <= high >> 16,
    channel.place(low) == channel.place(high)
  claim channel.place(middle) == channel.place(low) by bits
}

// A channel of 8 bits or more keeps a level's top byte, and one of exactly 8 keeps nothing else.
pub proof fn byte_returns(channel: Channel, level: Level, value: u32) {
  spec is_stored = value & channel.mask() == channel.place(level)

  claim channel.width < 8 or not is_stored or channel.level(value) >> 24 == level >> 24 by bits
  claim channel.width != 8
    or not is_stored
    or channel.level(value) == Channel { shift: 0, width: 8 }.level(level >> 24) by bits
}

proof fn color_is_stored(rgb: Rgb, color: Color) {
  spec levels = color.levels()
  spec value = rgb.pack(levels)

  claim if rgb.can_hold(color) { rgb.levels(value).color() == color }
  claim if rgb.bits() == Bits { red: 8, green: 8, blue: 8 } and rgb.alpha.width == 8 {
    rgb.levels(value) == levels
  }

  color_returns(color)
  channels_stay_apart(rgb, levels)
  byte_returns(rgb.red, levels.red, value)
  byte_returns(rgb.green, levels.green, value)
  byte_returns(rgb.blue, levels.blue, value)
  byte_returns(rgb.alpha, levels.alpha, value)
}

proof fn color_returns(color: Color) { claim color.levels().color() == color by bits }

spec fn is_undisturbed(value: u32, small: Format, large: Format, threshold: Threshold) -> Bool {
  wide = convert(value, small, large)
  dither(wide, large, small, threshold) == convert(wide, large, small)
}

proof fn colors_come_back(value: u32, small: Format, large: Format, threshold: Threshold) {
  claim if small.colors is :rgb(a) and large.colors is :rgb(b) and is_widened(a, b) {
    is_undisturbed(value, small, large, threshold)
  }

  if small.colors is :rgb(a) and large.colors is :rgb(b) and is_widened(a, b) {
    wide = convert(value, small, large)
    channels_stay_apart(b, levels_of(small, value))
    channel_is_exact(value, wide, a.red, b.red, threshold)
    channel_is_exact(value, wide, a.green, b.green, threshold)
    channel_is_exact(value, wide, a.blue, b.blue, threshold)
  }
}

proof fn gray_comes_back(value: u32, small: Format, large: Format, threshold: Threshold) {
  claim if small.colors is :gray(a)
      and large.colors is :gray(b)
      and a.level.width <= b.level.width {
    is_undisturbed(value, small, large, threshold)
  }

  if small.colors is :gray(a) and large.colors is :gray(b) and a.level.width <= b.level.width {
    gray_stays_apart(b, b.level.place(a.level.level(value)), alpha_at(a.alpha, value))
    channel_is_exact(value, convert(value, small, large), a.level, b.level, threshold)
  }
}

proof fn gray_comes_back_from_colors(
  value: u32,
  small: Format,
  large: Format,
  threshold: Threshold,
) {
  claim if small.colors is :gray(a) and large.colors is :rgb(b) and is_spread(a, b) {
    is_undisturbed(value, small, large, threshold)
  }

  if small.colors is :gray(a) and large.colors is :rgb(b) and is_spread(a, b) {
    wide = convert(value, small, large)
    channels_stay_apart(b, a.levels(value))
    channel_is_exact(value, wide, a.level, b.red, threshold)
    channel_is_exact(value, wide, a.level, b.green, threshold)
    channel_is_exact(value, wide, a.level, b.blue, threshold)
    one_is_narrow(b.red, b.green)
    luma_keeps_shared_bits(a.level, b.levels(wide))
  }
}

proof fn index_comes_back(
  value: u32,
  small: Format,
  large: Format,
  there: Threshold,
  back: Threshold,
) {
  claim if small.colors is :indexed(palette)
      and palette.get(value) is some(color)
      and large.can_hold(color) {
    palette.get(dither(dither(value, small, large, there), large, small, back)) == color
  }

  if small.colors is :indexed(palette)
      and palette.get(value) is some(color)
      and large.can_hold(color) {
    wide = dither(value, small, large, there)
    color_returns(color)
    if large.colors is :indexed(other) { prove color.levels().color_for(other) == color }
    if large.colors is :rgb(rgb) {
      dithers_nothing(value, small, large, there)
      color_is_stored(rgb, color)
    }

    prove large.color_of(wide) == color
    prove levels_of(large, wide).color_for(palette) == color
  }
}

proof fn channel_is_exact(
  value: u32,
  wide: u32,
  small: Channel,
  large: Channel,
  threshold: Threshold,
) {
  spec level = large.level(wide)

  require small.width <= large.width, wide & large.mask() == large.place(small.level(value))

  claim small.place(level) == value & small.mask()
  claim is_widened_gray(small, value & small.mask(), level, large.width)
  claim small.dither(level, large.width, threshold) == small.place(level)

  channel_returns(value, wide, small, large)
  prove small.level(value & small.mask()) == small.level(value) by bits
  level_has_its_bits(large, wide, small.level(value))
  dithering_undoes_widening(small, level, large.width, threshold)
}
