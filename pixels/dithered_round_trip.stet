// The proof that dithering spoils no round trip, wherever the pixel is each time.

part of format

// A pixel comes back from a wider format just as it does without dithering. So the round trips in
// round_trip.stet all hold with it.
pub proof fn dithered_round_trip(
  value: u32,
  small: Format,
  large: Format,
  there: Threshold,
  back: Threshold,
) {
  spec returned = dither(dither(value, small, large, there), large, small, back)

  claim if small.colors is :rgb(a) and large.colors is :rgb(b) and is_widened(a, b) {
    has_same_channels(a, returned, value)
  }

  claim if small.colors is :gray(a)
      and large.colors is :gray(b)
      and a.level.width <= b.level.width
      and a.alpha.width <= b.alpha.width {
    has_same_gray(a, returned, value)
  }

  claim if small.colors is :gray(a) and large.colors is :rgb(b) and is_spread(a, b) {
    has_same_gray(a, returned, value)
  }

  claim if small.colors is :indexed(palette)
      and palette.get(value) is some(color)
      and large.can_hold(color) {
    palette.get(returned) == color
  }

  dithers_nothing(value, small, large, there)
  round_trip(value, small, large)
  gray_round_trip(value, small, large)
  gray_round_trip_in_colors(value, small, large)
  colors_come_back(value, small, large, back)
  gray_comes_back(value, small, large, back)
  gray_comes_back_from_colors(value, small, large, back)
  index_comes_back(value, small, large, there, back)
}

spec fn is_undisturbed(value: u32, small: Format, large: Format, threshold: Threshold) -> Bool {
  wide = convert(value, small, large)
  dither(wide, large, small, threshold) == convert(wide, large, small)
}

proof fn colors_come_back(value: u32, small: Format, large: Format, threshold: Threshold) {
  claim if small.colors is :rgb(a) and large.colors is :rgb(b) and is_widened(a, b) {
    is_undisturbed(value, small, large, threshold)
  }

  if small.colors is :rgb(a) and large.colors is :rgb(b) and is_widened(a, b) {
    wide = convert(value, small, large)
    channels_stay_apart(b, levels_of(small, value))
    channel_is_exact(value, wide, a.red, b.red, threshold)
    channel_is_exact(value, wide, a.green, b.green, threshold)
    channel_is_exact(value, wide, a.blue, b.blue, threshold)
  }
}

proof fn gray_comes_back(value: u32, small: Format, large: Format, threshold: Threshold) {
  claim if small.colors is :gray(a)
      and large.colors is :gray(b)
      and a.level.width <= b.level.width {
    is_undisturbed(value, small, large, threshold)
  }

  if small.colors is :gray(a) and large.colors is :gray(b) and a.level.width <= b.level.width {
    gray_stays_apart(b, a.level.level(value), alpha_at(a.alpha, value))
    channel_is_exact(value, convert(value, small, large), a.level, b.level, threshold)
  }
}

proof fn gray_comes_back_from_colors(
  value: u32,
  small: Format,
  large: Format,
  threshold: Threshold,
) {
  claim if small.colors is :gray(a) and large.colors is :rgb(b) and is_spread(a, b) {
    is_undisturbed(value, small, large, threshold)
  }

  if small.colors is :gray(a) and large.colors is :rgb(b) and is_spread(a, b) {
    wide = convert(value, small, large)
    channels_stay_apart(b, a.levels(value))
    channel_is_exact(value, wide, a.level, b.red, threshold)
    channel_is_exact(value, wide, a.level, b.green, threshold)
    channel_is_exact(value, wide, a.level, b.blue, threshold)
    one_is_narrow(b.red, b.green)
    luma_keeps_shared_bits(a.level, b.levels(wide))
  }
}

proof fn index_comes_back(
  value: u32,
  small: Format,
  large: Format,
  there: Threshold,
  back: Threshold,
) {
  claim if small.colors is :indexed(palette)
      and palette.get(value) is some(color)
      and large.can_hold(color) {
    palette.get(dither(dither(value, small, large, there), large, small, back)) == color
  }

  if small.colors is :indexed(palette)
      and palette.get(value) is some(color)
      and large.can_hold(color) {
    wide = dither(value, small, large, there)
    color_returns(color)
    if large.colors is :indexed(other) { prove color.levels().color_for(other) == color }
    if large.colors is :rgb(rgb) {
      dithers_nothing(value, small, large, there)
      channels_stay_apart(rgb, color.levels())
      byte_returns(color.red, wide, rgb.red)
      byte_returns(color.green, wide, rgb.green)
      byte_returns(color.blue, wide, rgb.blue)
      byte_returns(color.alpha, wide, rgb.alpha)
    }

    prove large.color_of(wide) == color
    prove levels_of(large, wide).color_for(palette) == color
  }
}

proof fn channel_is_exact(
  value: u32,
  wide: u32,
  small: Channel,
  large: Channel,
  threshold: Threshold,
) {
  spec level = large.level(wide)

  require small.width <= large.width, wide & large.mask() == large.place(small.level(value))

  claim small.place(level) == value & small.mask()
  claim is_widened_gray(small, value & small.mask(), level, large.width)
  claim small.dither(level, large.width, threshold) == small.place(level)

  channel_returns(value, wide, small, large)
  prove small.level(value & small.mask()) == small.level(value) by bits
  level_has_its_bits(large, wide, small.level(value))
  dithering_undoes_widening(small, level, large.width, threshold)
}

proof fn level_has_its_bits(channel: Channel, wide: u32, level: Level) {
  spec own = Channel { shift: 0, width: channel.width }

  claim if wide & channel.mask() == channel.place(level) {
    own.place(channel.level(wide)) == own.place(level)
  }

  prove own.place(channel.level(wide)) == u32(u64(wide & channel.mask()) >> channel.shift) by bits
  prove own.place(level) == u32(u64(channel.place(level)) >> channel.shift) by bits
}
