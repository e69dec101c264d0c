// Why each lane ends with the pick that the one-pixel rule gives.

part of mixer

pub spec fn Mixer.value(self, bytes: u32, threshold: Threshold) -> u32 {
  u8.wrap(ranks_of(@palette, color_in(bytes), picks).sorted()[threshold / 4])
}

spec fn Goals.goal(self, k: Int) -> Goal {
  require 0 <= k < 16

  Goal { red: @red[k], green: @green[k], blue: @blue[k], alpha: u8.wrap(@alpha[k]) }
}

spec fn Goals.has(self, k: Int, goal: Goal) -> Bool {
  0 <= k < 16 and @goal(k) == goal and 0 <= @alpha[k] < 256
}

// Whether a lane has its color's nearest entry and that entry's key, if it's among the first
// `count`, and otherwise a greater key.
spec fn Mixer.has_nearest(self, color: Color, count: Int, least: Int, found: u32) -> Bool {
  best = nearest(@palette, color)
  if best < count {
    least == key_of(@palette, color, best) and found == @entries[best].color
  } else {
    least > key_of(@palette, color, best)
  }
}

// Whether a lane has the nearest of the first `count` entries, and its cost.
spec fn Mixer.is_best(self, goal: Goal, count: Int, least: Int, color: u32, picked: u32) -> Bool {
  opaque
  index = u8.wrap(picked)
  if count == 0 {
    least == i32.max_value()
  } else {
    goal.prefers(@palette, count, index)
      and least == goal.cost(@palette[index])
      and @entries[index] == Entry { color, rank: picked }
  }
}

proof fn Mixer.best_is_nearest(self, goal: Goal, least: Int, color: u32, picked: u32) {
  require goal.is_within(picks), @is_best(goal, @entries.size, least, color, picked)
  claim @entries[goal.nearest(@palette)] == Entry { color, rank: picked }
}

// How many of a lane's first ranks are below a limit.
spec fn lane_count(ranks: [Group; picks], k: Int, limit: Int, count: Int) -> Int {
  require 0 <= k < 16, 0 <= count <= picks
  claim 0 <= result <= count

  if count == 0 {
    0
  } else {
    lane_count(ranks, k, limit, count - 1) + Int(ranks[count - 1][k] < limit)
  }
}

// Whether the rank with this number is one of the `span` from `low` on.
spec fn is_around(ranks: [Group; picks], k: Int, low: Int, span: Int, number: Int) -> Bool {
  0 <= k < 16
    and low + span <= 1 << rank_bits
    and lane_count(ranks, k, low, picks) <= number < lane_count(ranks, k, low + span, picks)
}

proof fn lane_is_counted(ranks: [Group; picks], k: Int, picked: [u32], limit: Int, count: Int) {
  require 0 <= k < 16,
    0 <= count <= picks,
    picked.size == picks,
    every pick in 0..picks { ranks[pick][k] == picked[pick] }
  claim lane_count(ranks, k, limit, count) == picked[..count].count(other => other < limit)

  if count > 0 { lane_is_counted(ranks, k, picked, limit, count - 1) }
}

proof fn has_sorted_place(picked: [u32], chosen: Int, number: Int) {
  require picked.count(other => other < chosen)
    <= number
    < picked.count(other => other < chosen + 1)
  claim number < picked.size and picked.sorted()[number] == chosen

  sorted = picked.sorted()
  sorted_is_split(sorted, chosen, number)
  sorted_is_split(sorted, chosen + 1, number)
}

proof fn sorted_is_split(sorted: [u32], limit: Int, at: Int) {
  require 0 <= at < sorted.size, every j in 0..sorted.size, i in 0..j { sorted[i] <= sorted[j] }
  claim (sorted[at] < limit) == (at < sorted.count(other => other < limit))

  cut = if sorted[at] < limit { at + 1 } else { at }
  if sorted[at] < limit { prove sorted[..cut].count(other => other < limit) == cut }
}
