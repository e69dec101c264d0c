// What one lane works out, and why that's the color's dithered gray.

part of gray_dither

pub spec fn GrayDither.value(self, pixel: u32, threshold: Threshold) -> u32 {
  gray = @narrowing.apply(@luma.value(pixel), u32(threshold))
  (if @exact is some(exact) { exact.gray_or(pixel, gray) } else { gray }) | @alpha.value(pixel)
}

spec fn is_exact(from: Rgb, to: Channel, pixel: u32) -> Bool {
  gray = to.place(from.red.level(pixel))
  is_widened_gray(to, gray, from.red.level(pixel), from.red.width)
    and is_widened_gray(to, gray, from.green.level(pixel), from.green.width)
    and is_widened_gray(to, gray, from.blue.level(pixel), from.blue.width)
}

proof fn luma_is_deep_gray(from: Rgb, value: u32) {
  claim deep_gray.level.level(gray_of(value, from, deep_gray)) == from.levels(value).luma()

  prove every sum: u32 {
    luma = (sum & 0xffff_0000) | (sum >> 16)
    deep_gray.level.level(deep_gray.level.place(luma)) == luma
  }
}

proof fn high_bits_are_gray(red: Channel, to: Channel, pixel: u32) {
  spec high = (pixel & red.mask()) >> (red.shift + red.width - to.width)
  spec own = Channel { shift: 0, width: to.width }

  require 0 < to.width <= red.width

  claim high < 1 << to.width and own.level(high) == to.level(to.place(red.level(pixel)))
  claim to.place(own.level(high)) == to.place(red.level(pixel))

  prove high < 1 << to.width and high == own.place(red.level(pixel)) by bits
  shift_makes_no_difference(to, red.level(pixel))
}

proof fn shift_makes_no_difference(channel: Channel, level: u32) {
  spec own = Channel { shift: 0, width: channel.width }

  claim own.level(own.place(level)) == channel.level(channel.place(level)) by bits
  claim channel.place(own.level(own.place(level))) == channel.place(level) by bits
}

spec fn has_level(channel: Channel, pixel: u32, level: u32) -> Bool {
  own = Channel { shift: 0, width: channel.width }
  own.place(channel.level(pixel)) == own.place(level)
}

proof fn colors_are_compared(rgb: Rgb, pixel: u32, level: u32) {
  claim (pixel & (rgb.red.mask() | rgb.green.mask() | rgb.blue.mask())
      == rgb.red.place(level) | rgb.green.place(level) | rgb.blue.place(level))
    == (has_level(rgb.red, pixel, level)
      and has_level(rgb.green, pixel, level)
      and has_level(rgb.blue, pixel, level))

  channel_is_compared(rgb.red, pixel, level)
  channel_is_compared(rgb.green, pixel, level)
  channel_is_compared(rgb.blue, pixel, level)
  parts_are_compared(
    pixel,
    rgb.red.place(level),
    rgb.green.place(level),
    rgb.blue.place(level),
    rgb.red.mask(),
    rgb.green.mask(),
    rgb.blue.mask(),
  )
}

proof fn channel_is_compared(channel: Channel, pixel: u32, level: u32) {
  claim channel.place(level) & channel.mask() == channel.place(level) by bits
  claim has_level(channel, pixel, level) == (pixel & channel.mask() == channel.place(level))

  own = Channel { shift: 0, width: channel.width }
  prove own.place(channel.level(pixel)) == u32(u64(pixel & channel.mask()) >> channel.shift) by bits
  prove own.place(level) == u32(u64(channel.place(level)) >> channel.shift) by bits
  shifting_loses_nothing(channel, pixel, channel.place(level))
}

proof fn shifting_loses_nothing(channel: Channel, a: u32, b: u32) {
  claim (u64(a & channel.mask()) >> channel.shift == u64(b & channel.mask()) >> channel.shift)
    == (a & channel.mask() == b & channel.mask()) by bits
}

proof fn parts_are_compared(pixel: u32, a: u32, b: u32, c: u32, ma: u32, mb: u32, mc: u32) {
  require a & ma == a, b & mb == b, c & mc == c, ma & mb == 0, ma & mc == 0, mb & mc == 0
  claim (pixel & (ma | mb | mc) == a | b | c)
    == (pixel & ma == a and pixel & mb == b and pixel & mc == c) by bits
}
