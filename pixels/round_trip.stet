// The proof that converting a pixel to a wider format, and back again, loses nothing.

part of format

// Whether each of one format's channels has at least as many bits in another.
spec fn is_widened(small: Rgb, large: Rgb) -> Bool {
  small.red.width <= large.red.width
    and small.green.width <= large.green.width
    and small.blue.width <= large.blue.width
    and small.alpha.width <= large.alpha.width
}

// A pixel that is converted to a wider format and back has all of its channels as they were.
pub proof fn round_trip(value: u32, small: Format, large: Format) {
  claim if small.colors is :rgb(a) and large.colors is :rgb(b) and is_widened(a, b) {
    has_same_channels(a, convert(convert(value, small, large), large, small), value)
  }

  if small.colors is :rgb(a) and large.colors is :rgb(b) and is_widened(a, b) {
    wide = convert(value, small, large)
    channels_stay_apart(b, levels_of(small, value))
    channels_stay_apart(a, levels_of(large, wide))
    channel_returns(value, wide, a.red, b.red)
    channel_returns(value, wide, a.green, b.green)
    channel_returns(value, wide, a.blue, b.blue)
    channel_returns(value, wide, a.alpha, b.alpha)
  }
}

spec fn has_same_channels(rgb: Rgb, a: u32, b: u32) -> Bool {
  a & rgb.red.mask() == b & rgb.red.mask()
    and a & rgb.green.mask() == b & rgb.green.mask()
    and a & rgb.blue.mask() == b & rgb.blue.mask()
    and a & rgb.alpha.mask() == b & rgb.alpha.mask()
}

proof fn channels_stay_apart(rgb: Rgb, levels: Levels) {
  spec red = rgb.red.place(levels.red)
  spec green = rgb.green.place(levels.green)
  spec blue = rgb.blue.place(levels.blue)
  spec alpha = rgb.alpha.place(levels.alpha)

  claim rgb.pack(levels) & rgb.red.mask() == red
  claim rgb.pack(levels) & rgb.green.mask() == green
  claim rgb.pack(levels) & rgb.blue.mask() == blue
  claim rgb.pack(levels) & rgb.alpha.mask() == alpha

  stays_under_mask(rgb.red, levels.red)
  stays_under_mask(rgb.green, levels.green)
  stays_under_mask(rgb.blue, levels.blue)
  stays_under_mask(rgb.alpha, levels.alpha)  // Alpha is like the other three.
  masks_separate(
    red,
    green,
    blue,
    alpha,
    rgb.red.mask(),
    rgb.green.mask(),
    rgb.blue.mask(),
    rgb.alpha.mask(),
  )
}

proof fn stays_under_mask(channel: Channel, level: Level) {
  claim channel.place(level) & channel.mask() == channel.place(level) by bits
}

proof fn masks_separate(a: u32, b: u32, c: u32, d: u32, ma: u32, mb: u32, mc: u32, md: u32) {
  require a & ma == a, b & mb == b, c & mc == c, d & md == d
  require ma & mb == 0, ma & mc == 0, ma & md == 0, mb & mc == 0, mb & md == 0, mc & md == 0
  claim (a | b | c | d) & ma == a and (a | b | c | d) & mb == b by bits
  claim (a | b | c | d) & mc == c and (a | b | c | d) & md == d by bits
}

proof fn channel_returns(value: u32, wide: u32, small: Channel, large: Channel) {
  require small.width <= large.width
  claim if wide & large.mask() == large.place(small.level(value)) {
    small.place(large.level(wide)) == value & small.mask()
  }

  claim if small.width == 0 {
    small.mask() == 0 and small.place(alpha_at(large, wide)) == 0
  }

  widening_is_undone(value, small, large)
  prove large.level(wide) == large.level(wide & large.mask()) by bits
}
