// Colors, and the rules for matching one to a gray or to a palette's entry.

import ./channel { Channel, Level }

// An alpha of 255 is opaque. The other channels aren't multiplied by it.
pub data Color { red: u8, green: u8, blue: u8, alpha: u8 = 255 }

// A color at full precision, so that channels of more than 8 bits lose nothing on the way.
pub data Levels { red: Level, green: Level, blue: Level, alpha: Level }

const low_byte = Channel { shift: 0, width: 8 }

internal fn Color.levels(self) -> Levels {
  Levels {
    red: low_byte.level(@red),
    green: low_byte.level(@green),
    blue: low_byte.level(@blue),
    alpha: low_byte.level(@alpha),
  }
}

pub fn Levels.color(self) -> Color {
  Color {
    red: u8(@red >> 24),
    green: u8(@green >> 24),
    blue: u8(@blue >> 24),
    alpha: u8(@alpha >> 24),
  }
}

// The weights of BT.601. They add up to 65,536, so a color that is already gray keeps its level.
pub const red_weight: u32 = 19_595
pub const green_weight: u32 = 38_470
pub const blue_weight: u32 = 7_471

// The color's brightness, to 16 bits.
pub fn Levels.luma(self) -> Level {
  sum = (@red >> 16) * red_weight + (@green >> 16) * green_weight + (@blue >> 16) * blue_weight
  (sum & 0xffff_0000) | (sum >> 16)
}

// Alpha outweighs the other three channels together, so that an opaque color never matches a
// transparent entry if there's an opaque one, or the other way around.
pub const alpha_weight = 4

pub fn distance(a: Color, b: Color) -> Int {
  claim result >= 0 and (result == 0) == (a == b)

  squared_gap(a.red, b.red)
    + squared_gap(a.green, b.green)
    + squared_gap(a.blue, b.blue)
    + alpha_weight * squared_gap(a.alpha, b.alpha)
}

fn squared_gap(a: u8, b: u8) -> Int { (Int(a) - b) * (Int(a) - b) }

pub type Palette = List<Color> where 1 <= it.size <= 256

// Returns the index of the entry that is nearest to a color. The first one wins a tie.
pub fn nearest(palette: Palette, color: Color) -> u8 {
  claim result < palette.size
  claim every entry in palette { distance(palette[result], color) <= distance(entry, color) }
  claim if palette.has(color) { palette[result] == color }

  var best = u8(0), least = distance(palette[0], color)
  for index, entry in palette {
    invariant best < palette.size and least == distance(palette[best], color)

    // No entry so far is nearer than the best one.
    invariant every earlier in palette[..index] { least <= distance(earlier, color) }

    gap = distance(entry, color)
    if gap < least { (best, least) = (u8(index), gap) }
  }

  best
}
