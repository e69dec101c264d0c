// Dithers channels that lose bits, many pixels at once.

part proofs/narrowing

import cpu/simd512
import ../pixels/channel {
  BitCount, Channel, Threshold, full, has_neighbors, narrowed, widened, widened_keeps_order,
}
import ./pass { Group, Pass, map_dithered }
import ./shifts { ShiftCount, Routes, Shifts, dithered, in_any_order, routed, word }

// Widens a value to a level. A multiplication makes its whole copies, and a shift the last part.
pub data Widening { repeat: u32, rest: ShiftCount }

pub fn Widening.new(width: Int) -> Widening {
  require 0 < width < 32
  claim every value: u32 {
    if value < 1 << width {
      result.level(value) == Channel { shift: 0, width }.level(value)
    }
  }

  widening = Widening {
    repeat: u32(((1 << 32) - (1 << (32 % width))) / ((1 << width) - 1)),
    rest: width - 32 % width,
  }

  prove every value: u32 {
    if value < 1 << width {
      widening.level(value) == Channel { shift: 0, width }.level(value)
    }
  } by {
    widening_repeats(widening, width, value)
  }

  widening
}

pub inline fn Widening.level(self, value: u32) -> u32 { (value *% @repeat) | (value >> @rest) }

// Takes one channel from a pixel, and dithers it to a channel with fewer bits.
pub type Narrowing {
  from_shift: ShiftCount,
  from_mask: u32,
  lost: ShiftCount,
  widening: Widening,
  excess: ShiftCount,
  to_shift: ShiftCount,
}

pub fn Narrowing.new(from: Channel, to: Channel) -> Narrowing {
  require to.narrows(from.width)
  claim every pixel: u32, threshold: Threshold {
    result.apply(pixel, u32(threshold)) == to.dither(from.level(pixel), from.width, threshold)
  }

  narrowing = Narrowing {
    from_shift: from.shift,
    from_mask: from.mask(),
    lost: from.width - to.width,
    widening: Widening(to.width),
    excess: 32 - from.width,
    to_shift: to.shift,
  }

  prove every pixel: u32, threshold: Threshold {
    narrowing.apply(pixel, u32(threshold)) == to.dither(from.level(pixel), from.width, threshold)
  } by {
    narrowing_dithers(narrowing, from, to, pixel, threshold)
  }

  narrowing
}

pub inline fn Narrowing.apply(self, pixel: u32, threshold: u32) -> u32 {
  @choose((pixel & @from_mask) >> @from_shift, threshold) <<% @to_shift
}

// Only a full value has no neighbor above it. What wraps then makes no difference, since the value
// is no distance from `a`.
inline fn Narrowing.choose(self, value: u32, threshold: u32) -> u32 {
  dropped = value >> @lost
  below = dropped -% u32(@widened(dropped) > value)
  (a, b) = (@widened(below), @widened(below +% 1))
  below +% u32(value -% a > rounding_point(b -% a, threshold))
}

inline fn Narrowing.widened(self, value: u32) -> u32 { @widening.level(value) >> @excess }

// A value is rounded up if it's more than this far into the gap between its neighbors. That's
// (2 threshold + 1) gap / 128, in two parts, since the whole product may need 39 bits.
inline fn rounding_point(gap: u32, threshold: u32) -> u32 {
  claim if threshold < 64 { result == (2 * threshold + 1) * gap / 128 }

  odd = 2 *% threshold +% 1
  odd *% (gap >> 7) +% ((odd *% (gap & 127)) >> 7)
}

// Converts words to words. The channels that aren't dithered are shifted as usual.
pub type ChannelDither { narrowings: List<Narrowing>, others: Shifts }

pub fn ChannelDither.new(routes: Routes) -> ChannelDither {
  claim every value: u32, threshold: Threshold {
    result.value(value, threshold) == routes.dithered_value(value, threshold)
  }

  var narrowings = List<Narrowing>(), others = Routes { colors: [], alpha: routes.alpha }
  for i, (source, target) in routes.colors {
    invariant others.alpha == routes.alpha and every value: u32, threshold: Threshold {
      routed(others.colors, value) | narrowed_by(narrowings, value, u32(threshold))
        == dithered(routes.colors[..i], value, threshold)
    }

    spec (shifted, chosen) = (others.colors, narrowings)
    if target.narrows(source.width) {
      narrowings.push(Narrowing(source, target))
    } else {
      others.colors.push((source, target))
    }

    prove every value: u32, threshold: Threshold {
      routed(others.colors, value) | narrowed_by(narrowings, value, u32(threshold))
        == routed(shifted, value)
          | narrowed_by(chosen, value, u32(threshold))
          | target.dither(source.level(value), source.width, threshold)
    } by {
      in_any_order(
        routed(shifted, value),
        narrowed_by(chosen, value, u32(threshold)),
        target.dither(source.level(value), source.width, threshold),
      )
    }
  }

  dither = ChannelDither { narrowings, others: Shifts(others, word, word) }
  prove every value: u32, threshold: Threshold {
    dither.value(value, threshold) == routes.dithered_value(value, threshold)
  } by {
    (source, target) = routes.alpha
    prove word.value_in(value) == value
    in_any_order(
      routed(others.colors, value),
      narrowed_by(dither.narrowings, value, u32(threshold)),
      target.place(if source.width == 0 { full } else { source.level(value) }),
    )
  }

  dither
}

pub simd fn ChannelDither.run(self, from: [u8], edit to: [u8], pass: Pass) {
  proved require pass.source(4).fits(from.size), pass.target(4).fits(to.size)
  claim never panics
  claim pass.target(4).has_changes(old to, to)

  simd512.enable()
  map_dithered<4, 4>(from, edit to, pass, (group, thresholds) => @apply(group, thresholds))
}

inline fn ChannelDither.apply(self, group: Group, thresholds: Group) -> Group {
  claim never panics
  claim every k in 0..16 {
    thresholds[k] >= 64 or result[k] == @value(group[k], thresholds[k])
  }

  var values = @others.apply(group)
  for i, narrowing in @narrowings {
    invariant every k in 0..16 {
      values[k] == @others.value(group[k]) | narrowed_by(@narrowings[..i], group[k], thresholds[k])
    }

    for k in 0..16 { values[k] |= narrowing.apply(group[k], thresholds[k]) }
  }

  values
}
