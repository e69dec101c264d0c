// Mixes colors from a palette's entries, for 16 pixels at once.
//
// A color plus its error may be far outside the cube of colors that the searches cover, so each
// pick looks at every entry.

part proofs/mixer

import cpu/simd512
import ../pixels/channel { Threshold }
import ../pixels/color { Color, Palette, key_of, nearest }
import ../pixels/mixing { Goal, goal_after, picks, rank, rank_bits, ranks_of, wrong_alpha_cost }
import ./distances { color_in, keys_between, word_of }
import ./pass { Group, Pass, byte_of, map_dithered }

// The color has blue in its low byte, then green, red and alpha.
data Entry { color: u32, rank: u32 }

pub type Mixer { entries: List<Entry>, pub readonly palette: ProofOnly<Palette> }
  claim @entries.size == @palette.size and every i in 0..@palette.size {
    color_in(@entries[i].color) == @palette[i] and @entries[i].rank == rank(@palette[i], u8(i))
  }

pub fn Mixer.new(palette: Palette) -> Mixer {
  claim result.palette == palette

  entries = List.filled_by(palette.size, index => entry_of(palette[index], u8(index)))
  Mixer { entries, palette: proof_only(palette) }
}

fn entry_of(color: Color, index: u8) -> Entry {
  claim color_in(result.color) == color and result.rank == rank(color, index)

  Entry { color: word_of(color), rank: rank(color, index) }
}

// Reads words like an entry's color, and writes indexes.
pub simd fn Mixer.run(self, from: [u8], edit to: [u8], pass: Pass) {
  proved require pass.source(4).fits(from.size), pass.target(1).fits(to.size)
  claim never panics
  claim pass.target(1).has_changes(old to, to)

  simd512.enable()
  map_dithered<4, 1>(from, edit to, pass, (colors, thresholds) => @apply(colors, thresholds))
}

// A goal for each lane.
data Goals { red: [i32; 16], green: [i32; 16], blue: [i32; 16], alpha: [i32; 16] }

// The colors and ranks of an entry for each lane.
data Entries { colors: Group, ranks: Group }

// Each lane's answer is in its low byte.
inline fn Mixer.apply(self, colors: Group, thresholds: Group) -> Group {
  claim never panics
  claim every k in 0..16 {
    thresholds[k] >= 64 or result[k] & 0xff == @value(colors[k], thresholds[k])
  }

  ranks = @ranks(colors)
  chosen = choose(ranks, thresholds)
  prove every k in 0..16 {
    thresholds[k] >= 64 or chosen[k] & 0xff == @value(colors[k], thresholds[k])
  } by {
    picked = ranks_of(@palette, color_in(colors[k]), picks)
    if thresholds[k] < 64 {
      lane_is_counted(ranks, k, picked, chosen[k], picks)
      has_sorted_place(picked, chosen[k], thresholds[k] / 4)
    }
  }

  chosen
}

// Nothing here wraps, since a goal moves by at most 255 with each pick.
inline fn Mixer.ranks(self, colors: Group) -> [Group; picks] {
  claim never panics
  claim every k in 0..16, pick in 0..picks {
    result[pick][k] == ranks_of(@palette, color_in(colors[k]), picks)[pick]
  }

  var ranks = [[u32(0); 16]; picks], goals = @first_goals(colors)
  for pick in 0..picks {
    invariant every k in 0..16 {
      goals.has(k, goal_after(@palette, color_in(colors[k]), pick))
    }

    invariant every k in 0..16, done in 0..pick {
      ranks[done][k] == ranks_of(@palette, color_in(colors[k]), pick)[done]
    }

    found = @nearest(goals)
    goals = goals.after(colors, found.colors)
    ranks[pick] = found.ranks
  }

  ranks
}

inline fn Mixer.first_goals(self, colors: Group) -> Goals {
  claim never panics
  claim every k in 0..16 { result.has(k, Goal.first(@palette, color_in(colors[k]))) }

  undithered = @undithered(colors)
  var goals = Goals { red: [0; 16], green: [0; 16], blue: [0; 16], alpha: [0; 16] }
  for k in 0..16 { goals.red[k] = byte(colors[k], 2) }
  for k in 0..16 { goals.green[k] = byte(colors[k], 1) }
  for k in 0..16 { goals.blue[k] = byte(colors[k], 0) }
  for k in 0..16 { goals.alpha[k] = byte(undithered[k], 3) }
  goals
}

// The color of the entry that each lane would get without dithering.
inline fn Mixer.undithered(self, colors: Group) -> Group {
  claim never panics
  claim every k in 0..16 {
    result[k] == @entries[nearest(@palette, color_in(colors[k]))].color
  }

  var least = [u32.max_value(); 16], found: Group = [0; 16]
  for done, entry in @entries {
    invariant every k in 0..16 { @has_nearest(color_in(colors[k]), done, least[k], found[k]) }

    keys = keys_between<16>([entry.color; 16], [u32(done); 16], colors)
    for k in 0..16 {
      found[k] = if keys[k] < least[k] { entry.color } else { found[k] }
    }

    for k in 0..16 { least[k] = min(least[k], keys[k]) }
  }

  found
}

inline fn Goals.after(self, colors: Group, entries: Group) -> Goals {
  claim never panics
  claim every k in 0..16 {
    if @goal(k).is_within(picks) and 0 <= @alpha[k] < 256 {
      result.has(k, @goal(k).after(color_in(colors[k]), color_in(entries[k])))
    }
  }

  var goals = self
  for k in 0..16 {
    goals.red[k] = @red[k] +% (byte(colors[k], 2) - byte(entries[k], 2))
  }

  for k in 0..16 {
    goals.green[k] = @green[k] +% (byte(colors[k], 1) - byte(entries[k], 1))
  }

  for k in 0..16 {
    goals.blue[k] = @blue[k] +% (byte(colors[k], 0) - byte(entries[k], 0))
  }

  goals
}

inline fn Mixer.nearest(self, goals: Goals) -> Entries {
  proved require every k in 0..16 { goals.goal(k).is_within(picks) and 0 <= goals.alpha[k] < 256 }
  claim never panics
  claim every k in 0..16 {
    entry = @entries[goals.goal(k).nearest(@palette)]
    result.colors[k] == entry.color and result.ranks[k] == entry.rank
  }

  var least = [i32.max_value(); 16], colors: Group = [0; 16], ranks: Group = [0; 16]
  for done, entry in @entries {
    invariant every k in 0..16 { @is_best(goals.goal(k), done, least[k], colors[k], ranks[k]) }

    costs = goals.costs(entry.color)
    for k in 0..16 {
      colors[k] = if costs[k] < least[k] { entry.color } else { colors[k] }
    }

    for k in 0..16 {
      ranks[k] = if costs[k] < least[k] { entry.rank } else { ranks[k] }
    }

    for k in 0..16 { least[k] = min(least[k], costs[k]) }
  }

  prove every k in 0..16 {
    entry = @entries[goals.goal(k).nearest(@palette)]
    colors[k] == entry.color and ranks[k] == entry.rank
  } by {
    @best_is_nearest(goals.goal(k), least[k], colors[k], ranks[k])
  }

  Entries { colors, ranks }
}

inline fn Goals.costs(self, entry: u32) -> [i32; 16] {
  proved require every k in 0..16 { @goal(k).is_within(picks) and 0 <= @alpha[k] < 256 }
  claim never panics
  claim every k in 0..16 { result[k] == @goal(k).cost(color_in(entry)) }

  var sums = [i32(0); 16]
  for k in 0..16 {
    invariant every j in 0..k { sums[j] == @goal(j).cost(color_in(entry)) }

    sums[k] = square(@red[k] -% byte(entry, 2))
      +% square(@green[k] -% byte(entry, 1))
      +% square(@blue[k] -% byte(entry, 0))
      +% if @alpha[k] == byte(entry, 3) { i32(0) } else { wrong_alpha_cost }
  }

  sums
}

inline fn byte(color: u32, place: Int) -> i32 {
  require 0 <= place < 4
  claim result == byte_of(color, place)

  i32((color >> (8 * place)) & 0xff)
}

inline fn square(gap: i32) -> i32 {
  claim if -5000 < gap < 5000 { result == gap * gap and 0 <= result < 1 << 25 }

  gap *% gap
}

// Finds the rank that would be number threshold / 4 if they were sorted, a bit at a time. It's the
// highest that has no more than that many below it.
inline fn choose(ranks: [Group; picks], thresholds: Group) -> Group {
  proved require every k in 0..16, pick in 0..picks { ranks[pick][k] < 1 << rank_bits }
  claim never panics
  claim every k in 0..16 {
    thresholds[k] >= 64 or is_around(ranks, k, result[k], 1, thresholds[k] / 4)
  }

  var chosen: Group = [0; 16]
  for done in 0..rank_bits {
    invariant every k in 0..16 {
      thresholds[k] >= 64
        or is_around(ranks, k, chosen[k], 1 << (rank_bits - done), thresholds[k] / 4)
    }

    var tried: Group = [0; 16]
    for k in 0..16 { tried[k] = chosen[k] +% (u32(1) << (rank_bits - 1 - done)) }
    below = count_below(ranks, tried)
    for k in 0..16 {
      chosen[k] = if below[k] <= thresholds[k] / 4 { tried[k] } else { chosen[k] }
    }
  }

  chosen
}

inline fn count_below(ranks: [Group; picks], limits: Group) -> Group {
  claim never panics
  claim every k in 0..16 { result[k] == lane_count(ranks, k, limits[k], picks) }

  var counts: Group = [0; 16]
  for pick in 0..picks {
    // No count is over 16, so nothing wraps.
    invariant every k in 0..16 { counts[k] == lane_count(ranks, k, limits[k], pick) }

    for k in 0..16 { counts[k] +%= u32(ranks[pick][k] < limits[k]) }
  }

  counts
}
