// Colors, and the rules for matching one to a gray or to a palette's entry.

part proofs/color

import ./channel { Channel, Level }

// An alpha of 255 is opaque. The other channels aren't multiplied by it.
pub data Color { red: u8, green: u8, blue: u8, alpha: u8 = 255 }

// A color at full precision, so that channels of more than 8 bits lose nothing on the way.
pub data Levels { red: Level, green: Level, blue: Level, alpha: Level }

const low_byte = Channel { shift: 0, width: 8 }

internal fn Color.levels(self) -> Levels {
  Levels {
    red: low_byte.level(@red),
    green: low_byte.level(@green),
    blue: low_byte.level(@blue),
    alpha: low_byte.level(@alpha),
  }
}

pub fn Levels.color(self) -> Color {
  Color {
    red: u8(@red >> 24),
    green: u8(@green >> 24),
    blue: u8(@blue >> 24),
    alpha: u8(@alpha >> 24),
  }
}

// The weights of BT.601. They add up to 65,536, so a color that is already gray keeps its level.
pub const red_weight: u32 = 19_595
pub const green_weight: u32 = 38_470
pub const blue_weight: u32 = 7_471

// The color's brightness, to 16 bits.
pub fn Levels.luma(self) -> Level {
  sum = (@red >> 16) * red_weight + (@green >> 16) * green_weight + (@blue >> 16) * blue_weight
  (sum & 0xffff_0000) | (sum >> 16)
}

// Alpha outweighs the other three channels together, so that an opaque color never matches a
// transparent entry if there's an opaque one, or the other way around.
pub const alpha_weight = 4

pub fn distance(a: Color, b: Color) -> Int {
  claim 0 <= result < 1 << 19 and (result == 0) == (a == b)

  squared_gap(a.red, b.red)
    + squared_gap(a.green, b.green)
    + squared_gap(a.blue, b.blue)
    + alpha_weight * squared_gap(a.alpha, b.alpha)
}

fn squared_gap(a: u8, b: u8) -> Int { (Int(a) - b) * (Int(a) - b) }

// This is more than any distance.
pub const showing_cost = 1 << 19

// How badly an entry matches a color. For a clear color, any clear entry is nearer than any other.
pub fn cost(entry: Color, color: Color) -> Int {
  claim 0 <= result < 2 * showing_cost and (result == 0) == (entry == color)

  distance(entry, color) + if color.alpha == 0 and entry.alpha != 0 { showing_cost } else { 0 }
}

pub type Palette = List<Color> where 1 <= it.size <= 256

pub fn Color.is_gray(self) -> Bool { @red == @green and @green == @blue }

pub fn is_all_gray(palette: Palette) -> Bool { palette.all(entry => entry.is_gray()) }

// The color that a pixel is matched or mixed by. For a palette of grays, that's its own gray.
pub fn Levels.color_for(self, palette: Palette) -> Color {
  claim never panics
  claim if @color().is_gray() { result == @color() }

  if not is_all_gray(palette) { return @color() }
  gray = @luma()
  Levels { red: gray, green: gray, blue: gray, alpha: @alpha }.color()
}

// Whether no entry is nearer to a color than this one, and no earlier one is as near.
pub spec fn is_nearest(palette: Palette, color: Color, index: Int) -> Bool {
  opaque
  0 <= index < palette.size and every other in 0..palette.size {
    cost(palette[index], color) + Int(other < index) <= cost(palette[other], color)
  }
}

// Returns the index of the entry that is nearest to a color. The first one wins a tie.
pub fn nearest(palette: Palette, color: Color) -> u8 {
  claim never panics
  claim result < palette.size and is_nearest(palette, color, result)

  // Only the clear entries compete for a clear color, unless there are none.
  claim if color.alpha == 0 and (any entry in palette { entry.alpha == 0 }) {
    palette[result].alpha == 0 and every entry in palette {
      entry.alpha != 0 or distance(palette[result], color) <= distance(entry, color)
    }
  } else {
    every entry in palette { distance(palette[result], color) <= distance(entry, color) }
  }

  claim if palette.has(color) { palette[result] == color }

  var best = u8(0), least = cost(palette[0], color)
  for index, entry in palette {
    invariant best < palette.size and least == cost(palette[best], color)

    // No entry so far is nearer than the best one.
    invariant every earlier in palette[..index] { least <= cost(earlier, color) }
    invariant best <= index and every earlier in 0..best { least < cost(palette[earlier], color) }

    gap = cost(entry, color)
    if gap < least { (best, least) = (u8(index), gap) }
  }

  best
}

// The searches compare these. The least is that of the nearest entry, whose index is its low byte.
pub spec fn key_of(palette: Palette, color: Color, index: Int) -> Int {
  require 0 <= index < palette.size

  256 * cost(palette[index], color) + index
}
