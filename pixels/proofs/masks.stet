// Why each channel can be read back from a pixel that has several, and the pixel fits its depth.

part of format

proof fn stays_under_mask(channel: Channel, level: Level) {
  claim channel.place(level) & channel.mask() == channel.place(level) by bits
}

proof fn masks_separate(a: u32, b: u32, c: u32, d: u32, ma: u32, mb: u32, mc: u32, md: u32) {
  require a & ma == a, b & mb == b, c & mc == c, d & md == d
  require ma & mb == 0, ma & mc == 0, ma & md == 0, mb & mc == 0, mb & md == 0, mc & md == 0
  claim (a | b | c | d) & ma == a and (a | b | c | d) & mb == b by bits
  claim (a | b | c | d) & mc == c and (a | b | c | d) & md == d by bits
}

proof fn channels_stay_apart(rgb: Rgb, levels: Levels) {
  spec red = rgb.red.place(levels.red)
  spec green = rgb.green.place(levels.green)
  spec blue = rgb.blue.place(levels.blue)
  spec alpha = rgb.alpha.place(levels.alpha)

  claim rgb.pack(levels) & rgb.red.mask() == red
  claim rgb.pack(levels) & rgb.green.mask() == green
  claim rgb.pack(levels) & rgb.blue.mask() == blue
  claim rgb.pack(levels) & rgb.alpha.mask() == alpha

  stays_under_mask(rgb.red, levels.red)
  stays_under_mask(rgb.green, levels.green)
  stays_under_mask(rgb.alpha, levels.alpha)  // Alpha is like the other three.
  masks_separate(
    red,
    green,
    blue,
    alpha,
    rgb.red.mask(),
    rgb.green.mask(),
    rgb.blue.mask(),
    rgb.alpha.mask(),
  )
}

pub proof fn gray_stays_apart(gray: Gray, part: u32, alpha: Level) {
  spec value = part | gray.alpha.place(alpha)

  require part & gray.level.mask() == part

  claim value & gray.level.mask() == part
  claim value & gray.alpha.mask() == gray.alpha.place(alpha)

  masks_separate(part, gray.alpha.place(alpha), 0, 0, gray.level.mask(), gray.alpha.mask(), 0, 0)
}

proof fn same_bits_are_same_level(channel: Channel, a: u32, b: u32) {
  require a & channel.mask() == b & channel.mask()
  claim channel.level(a) == channel.level(b) by bits
}

proof fn level_has_its_bits(channel: Channel, wide: u32, level: Level) {
  spec own = Channel { shift: 0, width: channel.width }

  claim if wide & channel.mask() == channel.place(level) {
    own.place(channel.level(wide)) == own.place(level)
  }

  prove own.place(channel.level(wide)) == u32(u64(wide & channel.mask()) >> channel.shift) by bits
  prove own.place(level) == u32(u64(channel.place(level)) >> channel.shift) by bits
}

proof fn one_is_narrow(a: Channel, b: Channel) {
  require a.is_apart(b)
  claim a.width <= 16 or b.width <= 16 by bits
}

proof fn one_is_narrower(a: Channel, b: Channel, c: Channel) {
  require a.is_apart(b), a.is_apart(c), b.is_apart(c)
  claim a.width < 16 or b.width < 16 or c.width < 16 by bits
}

pub proof fn part_fits(value: u32, channel: Channel, part: u32, depth: Depth) {
  require value <= largest_value(depth), channel.fits(depth), part & channel.mask() == part
  claim value | part <= largest_value(depth)

  prove channel.mask() <= largest_value(depth) by bits
}

proof fn colors_fit(rgb: Rgb, red: u32, green: u32, blue: u32, alpha: Level, depth: Depth) {
  require rgb.fits(depth)
  require red & rgb.red.mask() == red,
    green & rgb.green.mask() == green,
    blue & rgb.blue.mask() == blue
  claim red | green | blue | rgb.alpha.place(alpha) <= largest_value(depth)

  part_fits(red, rgb.green, green, depth)
  part_fits(red | green, rgb.blue, blue, depth)
  part_fits(red | green | blue, rgb.alpha, rgb.alpha.place(alpha), depth)
}

proof fn gray_fits(gray: Gray, part: u32, alpha: Level, depth: Depth) {
  require gray.fits(depth), part & gray.level.mask() == part
  claim part | gray.alpha.place(alpha) <= largest_value(depth)

  part_fits(part, gray.alpha, gray.alpha.place(alpha), depth)
}
