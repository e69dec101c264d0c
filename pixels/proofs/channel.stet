// Why widening a channel keeps its values in order, and narrowing or dithering undoes it.

part of channel

// A narrow value is the high bits of its widened form.
pub proof fn widened_keeps_order(narrow: u32, wide: u32, from: BitCount, to: BitCount) {
  require 0 < from < to, narrow < 1 << from
  claim narrow >= wide >> (to - from) or widened(narrow, from, to) < wide
  claim narrow <= wide >> (to - from) or widened(narrow, from, to) > wide

  level_has_ends(narrow, from)
  low_bits_are_dropped(Channel { shift: 0, width: from }.level(narrow), from, to)

  // Both claims follow from this, since a shift keeps numbers in order.
  prove widened(narrow, from, to) >> (to - from) == narrow
}

// No value is below the lowest of the widened ones, or above the highest.
pub proof fn has_neighbors(value: u32, from: BitCount, to: BitCount) {
  spec dropped = value >> (from - to)

  require 0 < to < from, value < 1 << from

  claim dropped < 1 << to by bits
  claim dropped > 0 or widened(dropped, to, from) <= value
  claim dropped < (1 << to) - 1 or widened(dropped, to, from) >= value

  level_has_ends(dropped, to)
}

proof fn level_has_ends(value: u32, width: BitCount) {
  spec channel = Channel { shift: 0, width }

  require width > 0, value < 1 << width

  claim channel.level(value) >> (32 - width) == value
  claim value != 0 or channel.level(value) == 0
  claim value != (1 << width) - 1 or channel.level(value) == full

  prove channel.level(0) == 0 and channel.level(channel.mask()) == full
}

proof fn low_bits_are_dropped(level: Level, from: BitCount, to: BitCount) {
  require 0 < from < to
  claim Channel { shift: 0, width: to }.place(level) >> (to - from) == level >> (32 - from) by bits
}

// A channel that is moved to one with at least as many bits, and then moved back, is unchanged.
pub proof fn widening_is_undone(pixel: u32, small: Channel, large: Channel) {
  require small.width <= large.width
  claim small.place(large.level(large.place(small.level(pixel)))) == pixel & small.mask() by bits
}

// Dithering leaves alone a level that is one of the channel's values, widened.
pub proof fn dithering_undoes_widening(
  small: Channel,
  level: Level,
  bits: BitCount,
  threshold: Threshold,
) {
  spec large = Channel { shift: 0, width: bits }

  require large.place(level) == large.place(small.level(small.place(level)))

  claim small.dither(level, bits, threshold) == small.place(level)

  if small.narrows(bits) {
    own = Channel { shift: 0, width: small.width }
    prove large.place(level) == level >> (32 - bits) and large.place(level) < 1 << bits by bits
    prove own.place(level) < 1 << small.width
      and own.place(level) <<% small.shift == small.place(level) by bits
    prove own.level(own.place(level)) == small.level(small.place(level)) by bits
  }
}
