// Why a lane's arithmetic chooses the neighbor that the one-pixel rule does.

part of narrowing

spec fn narrowed_by(narrowings: [Narrowing], pixel: u32, threshold: u32) -> u32 {
  last = narrowings.last() else return 0
  narrowed_by(narrowings[..narrowings.size - 1], pixel, threshold) | last.apply(pixel, threshold)
}

pub spec fn ChannelDither.value(self, pixel: u32, threshold: Threshold) -> u32 {
  @others.value(pixel) | narrowed_by(@narrowings, pixel, u32(threshold))
}

proof fn widening_repeats(widening: Widening, width: Int, value: u32) {
  require 0 < width < 32, value < 1 << width, widening.rest == width - 32 % width
  require widening.repeat == ((1 << 32) - (1 << (32 % width))) / ((1 << width) - 1)
  claim widening.level(value) == Channel { shift: 0, width }.level(value)

  prove value *% widening.repeat == copies(value, width)

  prove value & Channel { shift: 0, width }.mask() == value by bits

  copies_make_level(value, width)
}

proof fn copies_make_level(value: u32, width: ShiftCount) {
  spec channel = Channel { shift: 0, width }
  spec narrow = value & channel.mask()

  require width > 0

  claim copies(narrow, width) | (narrow >> (width - 32 % width)) == channel.level(value) by {
    cases width
  }
}

// A proof by bits can only multiply by a constant, so this has each width's.
spec fn copies(value: u32, width: ShiftCount) -> u32 {
  require 0 < width < 32

  match width {
    1 => value *% 0xffff_ffff
    2 => value *% 0x5555_5555
    3 => value *% 0x2492_4924
    4 => value *% 0x1111_1111
    5 => value *% 0x0842_1084
    6 => value *% 0x0410_4104
    7 => value *% 0x0204_0810
    8 => value *% 0x0101_0101
    9 => value *% 0x0080_4020
    10 => value *% 0x0040_1004
    11 => value *% 0x0020_0400
    12 => value *% 0x0010_0100
    13 => value *% 0x0008_0040
    14 => value *% 0x0004_0010
    15 => value *% 0x0002_0004
    16 => value *% 0x0001_0001
    else => value <<% (32 - width)
  }
}

proof fn narrowing_dithers(
  narrowing: Narrowing,
  from: Channel,
  to: Channel,
  pixel: u32,
  threshold: Threshold,
) {
  require to.narrows(from.width),
    narrowing.from_shift == from.shift,
    narrowing.from_mask == from.mask()
  require narrowing.lost == from.width - to.width,
    narrowing.excess == 32 - from.width,
    narrowing.to_shift == to.shift
  require every value: u32 {
    if value < 1 << to.width {
      narrowing.widening.level(value) == Channel { shift: 0, width: to.width }.level(value)
    }
  }

  claim narrowing.apply(pixel, u32(threshold))
    == to.dither(from.level(pixel), from.width, threshold)

  value = (pixel & from.mask()) >> from.shift
  prove value == from.level(pixel) >> (32 - from.width) and value < 1 << from.width by bits

  choice_is_right(narrowing, value, from.width, to.width, threshold)
}

proof fn choice_is_right(
  narrowing: Narrowing,
  value: u32,
  from: BitCount,
  to: BitCount,
  threshold: Threshold,
) {
  require 0 < to < from, value < 1 << from, narrowing.lost == from - to
  require every narrow: u32 {
    narrow >= 1 << to or narrowing.widened(narrow) == widened(narrow, to, from)
  }

  claim narrowing.choose(value, u32(threshold)) == narrowed(value, from, to, threshold)

  has_neighbors(value, from, to)
  dropped = value >> (from - to)
  below = if widened(dropped, to, from) > value { dropped - 1 } else { dropped }
  widened_keeps_order(below, value, to, from)
  a = narrowing.widened(below)
  b = narrowing.widened(below + 1)
  if a < value {
    widened_keeps_order(below + 1, value, to, from)
    prove (value - a > rounding_point(b - a, u32(threshold)))
      == (128 * (value - a) > (2 * threshold + 1) * (b - a))
  }
}
