// Dithers channels that lose bits, many pixels at once.

import cpu/simd512
import ../pixels/channel { Channel }
import ./pass { Group, Pass, map_dithered }
import ./shifts { Distance, Routes, Shifts, word }

// Widens a value to a level. A multiplication makes its whole copies, and a shift the last part.
pub data Widening { repeat: u32, rest: Distance }

pub fn Widening.new(width: Int) -> Widening {
  require 0 < width < 32

  Widening {
    repeat: u32(((1 << 32) - (1 << (32 % width))) / ((1 << width) - 1)),
    rest: width - 32 % width,
  }
}

pub inline fn Widening.level(self, value: u32) -> u32 { (value *% @repeat) | (value >> @rest) }

// Takes one channel from a pixel, and dithers it to a channel with fewer bits.
pub type Narrowing {
  from_shift: Distance,
  from_mask: u32,
  lost: Distance,
  widening: Widening,
  excess: Distance,
  to_shift: Distance,
}

pub fn Narrowing.new(from: Channel, to: Channel) -> Narrowing {
  require to.narrows(from.width)

  Narrowing {
    from_shift: from.shift,
    from_mask: from.mask(),
    lost: from.width - to.width,
    widening: Widening(to.width),
    excess: 32 - from.width,
    to_shift: to.shift,
  }
}

// Only a full value has no neighbor above it. What wraps then makes no difference, since the value
// is no distance from `a`.
pub inline fn Narrowing.apply(self, pixel: u32, threshold: u32) -> u32 {
  value = (pixel & @from_mask) >> @from_shift
  dropped = value >> @lost
  below = dropped -% u32(@widened(dropped) > value)
  (a, b) = (@widened(below), @widened(below +% 1))
  (below +% u32(value -% a > share_of(b -% a, threshold))) <<% @to_shift
}

inline fn Narrowing.widened(self, value: u32) -> u32 { @widening.level(value) >> @excess }

// (2 threshold + 1) gap / 128, in two parts, since the whole product may need 39 bits.
inline fn share_of(gap: u32, threshold: u32) -> u32 {
  odd = 2 *% threshold +% 1
  odd *% (gap >> 7) +% ((odd *% (gap & 127)) >> 7)
}

// Converts words to words. The channels that aren't dithered are shifted as usual.
pub type ChannelDither { narrowings: List<Narrowing>, others: Shifts }

pub fn ChannelDither.new(routes: Routes) -> ChannelDither {
  var narrowings = List<Narrowing>(), others = Routes { colors: [], alpha: routes.alpha }
  for (source, target) in routes.colors {
    if target.narrows(source.width) {
      narrowings.push(Narrowing(source, target))
    } else {
      others.colors.push((source, target))
    }
  }

  ChannelDither { narrowings, others: Shifts(others, word, word) }
}

pub simd fn ChannelDither.run(self, from: [u8], edit to: [u8], pass: Pass) {
  proved require pass.source(4).fits(from.size), pass.target(4).fits(to.size)
  claim never panics
  claim pass.target(4).has_changes(old to, to)

  simd512.enable()
  map_dithered<4, 4>(from, edit to, pass, (group, thresholds) => @apply(group, thresholds))
}

inline fn ChannelDither.apply(self, group: Group, thresholds: Group) -> Group {
  var values = @others.apply(group)
  for narrowing in @narrowings {
    for k in 0..16 { values[k] |= narrowing.apply(group[k], thresholds[k]) }
  }

  values
}
