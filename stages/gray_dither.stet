// Dithers colors to grays, many pixels at once.

part proofs/gray_dither

import cpu/simd512
import ../pixels/channel { Channel, Threshold, full }
import ../pixels/format { Gray, Rgb, is_widened_gray }
import ./luma { Luma, gray_of }
import ./narrowing { Narrowing, Widening }
import ./pass { Group, Pass, map_dithered }
import ./shifts { ShiftCount, Routes, Shifts, word }

// Converts words to words, by way of a 16-bit gray.
pub type GrayDither { luma: Luma, narrowing: Narrowing, exact: ExactGray?, alpha: Shifts }

const deep_gray = Gray {
  level: Channel { shift: 0, width: 16 },
  alpha: Channel { shift: 0, width: 0 },
}

pub fn GrayDither.new(from: Rgb, to: Gray) -> GrayDither {
  require to.level.narrows(16)
  claim every value: u32, threshold: Threshold {
    result.value(value, threshold) == to.dither(from.levels(value), from.bits(), threshold)
  }

  dither = GrayDither {
    luma: Luma(from, deep_gray),
    narrowing: Narrowing(deep_gray.level, to.level),
    exact: ExactGray.of(from, to.level),
    alpha: Shifts(Routes { colors: [], alpha: (from.alpha, to.alpha) }, word, word),
  }

  prove every value: u32, threshold: Threshold {
    dither.value(value, threshold) == to.dither(from.levels(value), from.bits(), threshold)
  } by {
    levels = from.levels(value)
    luma_is_deep_gray(from, value)
    prove word.value_in(value) == value
    prove dither.alpha.value(value) == to.alpha.place(levels.alpha)
    prove dither.narrowing.apply(dither.luma.value(value), u32(threshold))
      == to.level.dither(levels.luma(), 16, threshold)
  }

  dither
}

pub simd fn GrayDither.run(self, from: [u8], edit to: [u8], pass: Pass) {
  proved require pass.source(4).fits(from.size), pass.target(4).fits(to.size)
  claim never panics
  claim pass.target(4).has_changes(old to, to)

  simd512.enable()
  map_dithered<4, 4>(from, edit to, pass, (group, thresholds) => @apply(group, thresholds))
}

inline fn GrayDither.apply(self, group: Group, thresholds: Group) -> Group {
  claim never panics
  claim every k in 0..16 {
    thresholds[k] >= 64 or result[k] == @value(group[k], thresholds[k])
  }

  var grays = @luma.grays(group)
  for k in 0..16 { grays[k] = @narrowing.apply(grays[k], thresholds[k]) }
  if @exact is some(exact) {
    for k in 0..16 { grays[k] = exact.gray_or(group[k], grays[k]) }
  }

  alphas = @alpha.apply(group)
  for k in 0..16 { grays[k] |= alphas[k] }
  grays
}

// Where a channel is in a pixel. The shift is the number of bits above it.
data Place { shift: ShiftCount, mask: u32 }

fn place_of(channel: Channel) -> Place {
  require channel.width > 0
  claim result.mask == channel.mask()
  claim every level: u32 { result.of(level) == channel.place(level) }

  Place { shift: 32 - channel.shift - channel.width, mask: channel.mask() }
}

inline fn Place.of(self, level: u32) -> u32 { (level >> @shift) & @mask }

// Recognizes the colors that the target's grays are widened to. Red's high bits say which gray a
// color could be.
type ExactGray {
  red: Place,
  green: Place,
  blue: Place,
  gray: Place,
  lost: ShiftCount,
  widening: Widening,
}

// Returns none if a channel has too few bits to hold a gray.
fn ExactGray.of(from: Rgb, to: Channel) -> ExactGray? {
  require to.narrows(16)
  claim every pixel: u32, otherwise: u32 {
    (if result is some(exact) { exact.gray_or(pixel, otherwise) } else { otherwise })
      == if is_exact(from, to, pixel) { to.place(from.red.level(pixel)) } else { otherwise }
  }

  if min(from.red.width, min(from.green.width, from.blue.width)) < to.width { return none }
  exact = ExactGray {
    red: place_of(from.red),
    green: place_of(from.green),
    blue: place_of(from.blue),
    gray: place_of(to),
    lost: from.red.shift + from.red.width - to.width,
    widening: Widening(to.width),
  }

  prove every pixel: u32, otherwise: u32 {
    exact.gray_or(pixel, otherwise)
      == if is_exact(from, to, pixel) { to.place(from.red.level(pixel)) } else { otherwise }
  } by {
    gray = to.place(from.red.level(pixel))
    high_bits_are_gray(from.red, to, pixel)
    colors_are_compared(from, pixel, to.level(gray))
  }

  exact
}

inline fn ExactGray.gray_or(self, pixel: u32, otherwise: u32) -> u32 {
  level = @widening.level((pixel & @red.mask) >> @lost)
  color = @red.of(level) | @green.of(level) | @blue.of(level)
  if pixel & (@red.mask | @green.mask | @blue.mask) == color { @gray.of(level) } else { otherwise }
}
