// How a color that a palette lacks is mixed from its entries.

import ./color { Color, Palette, nearest }

// A mix has this many picks, and so one for every four thresholds.
pub const picks = 16

// A color plus the error of the picks so far. It may be far outside the cube of colors. Its alpha
// is the one that each pick must have.
pub data Goal { red: Int, green: Int, blue: Int, alpha: u8 }

// Each pick moves a goal by at most 255.
pub spec fn Goal.is_within(self, count: Int) -> Bool {
  -255 * count <= min(@red, min(@green, @blue))
    and max(@red, max(@green, @blue)) <= 255 * (count + 1)
}

// This is more than any error adds up to, so an entry with another alpha is never picked.
pub const wrong_alpha_cost = 1 << 27

// How badly an entry meets a goal: their squared distance, and a penalty if their alphas differ.
pub fn Goal.cost(self, entry: Color) -> Int {
  proved require @is_within(picks)
  claim never panics
  claim 0 <= result < 2 * wrong_alpha_cost and (result == 0) == (self == Goal.of(entry))
  claim (result < wrong_alpha_cost) == (@alpha == entry.alpha)

  square(@red - entry.red)
    + square(@green - entry.green)
    + square(@blue - entry.blue)
    + if @alpha == entry.alpha { 0 } else { wrong_alpha_cost }
}

fn square(gap: Int) -> Int {
  proved require -5000 < gap < 5000
  claim 0 <= result < 1 << 25 and (result == 0) == (gap == 0)

  gap * gap
}

// Whether no entry of the first `count` is nearer than this one, and no earlier one is as near.
pub spec fn Goal.prefers(self, palette: Palette, count: Int, index: Int) -> Bool {
  @is_within(picks) and 0 <= index < count <= palette.size and every other in 0..count {
    @cost(palette[index]) + Int(other < index) <= @cost(palette[other])
  }
}

pub fn Goal.nearest(self, palette: Palette) -> u8 {
  proved require @is_within(picks)
  claim never panics
  claim @prefers(palette, palette.size, result)
  claim every entry in palette { self != Goal.of(entry) or palette[result] == entry }
  claim every entry in palette { @alpha != entry.alpha or palette[result].alpha == @alpha }

  var best = u8(0)
  for index, entry in palette {
    invariant @prefers(palette, max(index, 1), best)

    if @cost(entry) < @cost(palette[best]) { best = u8(index) }
  }

  best
}

pub fn Goal.of(color: Color) -> Goal {
  Goal { red: color.red, green: color.green, blue: color.blue, alpha: color.alpha }
}

// A mix has the alpha that its color would get without dithering.
pub fn Goal.first(palette: Palette, color: Color) -> Goal {
  Goal { ..Goal.of(color), alpha: palette[nearest(palette, color)].alpha }
}

pub fn Goal.after(self, color: Color, entry: Color) -> Goal {
  proved require @is_within(picks)

  Goal {
    red: @red + color.red - entry.red,
    green: @green + color.green - entry.green,
    blue: @blue + color.blue - entry.blue,
    alpha: @alpha,
  }
}

pub const rank_bits = 24

// Picks are sorted by this, which has an entry's 16-bit gray above its index.
pub fn rank(entry: Color, index: u8) -> u32 {
  claim never panics
  claim result < 1 << rank_bits and u8.wrap(result) == index

  ((entry.levels().luma() >> 16) << 8) | u32(index)
}

// Returns the indexes of the entries that make up a color, darkest first. Each pick makes up for
// the error of those before it.
pub fn mix(palette: Palette, color: Color) -> List<u8> {
  claim never panics
  claim result.size == picks
  claim every n in 0..picks {
    result[n] == u8.wrap(ranks_of(palette, color, picks).sorted()[n])
  }

  claim every index in result {
    index < palette.size and palette[index].alpha == palette[nearest(palette, color)].alpha
  }

  // A color that the palette has is never mixed from others.
  claim if palette.has(color) {
    every index in result { palette[index] == color }
  }

  var goal = Goal.first(palette, color), ranks = List<u32>()
  for count in 0..picks {
    invariant goal == goal_after(palette, color, count) and ranks == ranks_of(palette, color, count)
    invariant every picked in ranks {
      u8.wrap(picked) < palette.size and palette[u8.wrap(picked)].alpha == goal.alpha
    }

    invariant if palette.has(color) {
      goal == Goal.of(color) and every picked in ranks { palette[u8.wrap(picked)] == color }
    }

    index = goal.nearest(palette)
    goal = goal.after(color, palette[index])
    ranks.push(rank(palette[index], index))
  }

  ranks.sorted().map(picked => u8.wrap(picked))
}

pub spec fn goal_after(palette: Palette, color: Color, count: Int) -> Goal {
  require 0 <= count <= picks
  claim result.is_within(count) and result.alpha == Goal.first(palette, color).alpha

  if count == 0 { return Goal.first(palette, color) }
  goal = goal_after(palette, color, count - 1)
  goal.after(color, palette[goal.nearest(palette)])
}

// The ranks of the first picks, in the order that they're made.
pub spec fn ranks_of(palette: Palette, color: Color, count: Int) -> [u32] {
  require 0 <= count <= picks
  claim result.size == count and every picked in result { picked < 1 << rank_bits }

  if count == 0 { return [] }
  index = goal_after(palette, color, count - 1).nearest(palette)
  ranks_of(palette, color, count - 1) + [rank(palette[index], index)]
}
