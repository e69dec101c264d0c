// How a color that a palette lacks is mixed from its entries.

import ./color { Color, Palette, alpha_weight }

// A mix has this many picks, and so one for every four thresholds.
pub const picks = 16

// A color plus the error of the picks so far. It may be far outside the cube of colors.
pub data Goal { red: Int, green: Int, blue: Int, alpha: u8 }

fn Goal.distance(self, entry: Color) -> Int {
  square(@red - entry.red)
    + square(@green - entry.green)
    + square(@blue - entry.blue)
    + alpha_weight * square(Int(@alpha) - entry.alpha)
}

fn square(gap: Int) -> Int { gap * gap }

// The first entry wins a tie.
fn Goal.nearest(self, palette: Palette) -> u8 {
  var best = u8(0)
  for index, entry in palette {
    if @distance(entry) < @distance(palette[best]) { best = u8(index) }
  }

  best
}

pub const rank_bits = 24

// Picks are sorted by this, which has an entry's 16-bit gray above its index.
pub fn rank(entry: Color, index: u8) -> u32 { ((entry.levels().luma() >> 16) << 8) | u32(index) }

// Returns the indexes of the entries that make up a color, darkest first. Each pick makes up for
// the error of those before it.
pub fn mix(palette: Palette, color: Color) -> List<u8> {
  var goal = Goal { red: color.red, green: color.green, blue: color.blue, alpha: color.alpha }
  var ranks = List<u32>()
  for _ in 0..picks {
    index = goal.nearest(palette)
    entry = palette[index]
    goal.red += Int(color.red) - entry.red
    goal.green += Int(color.green) - entry.green
    goal.blue += Int(color.blue) - entry.blue
    ranks.push(rank(entry, index))
  }

  ranks.sorted().map(picked => u8.wrap(picked))
}
