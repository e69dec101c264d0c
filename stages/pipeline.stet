// The stages that a copy's pixels go through, which are chosen once for two formats and a turn.

import ../geometry { Turn }
import ../pixels/channel { Threshold }
import ../pixels/format { Depth, Format, Order }
import ./conversion {
  Conversion, Method, convert_between, convert_rightly, repacking, still_rightly,
}
import ./shifts { Packing, word }
import ./stage { Action, Stage, give_the_same, is_chain, moving_keeps_value, value_after }

pub type Pipeline {
  pub readonly stages: List<Stage>,
  pub readonly method: Method,
  pub readonly turn: Turn,
  pub readonly from: Depth,
  pub readonly to: Depth,

  // Whether the first stage mirrors the rows, which saves a stage for that.
  pub readonly first_mirrors: Bool,

  // Whether a stage needs to know where its pixels lie in the dithering pattern.
  pub readonly uses_pattern: Bool,

  // The most bytes that a pixel has between two stages.
  pub readonly pixel_size: PixelSize,
}
  claim is_in_order(@stages, @from, @to) and transposes(@stages) == Int(@turn.is_sideways)
  claim every i in 1..@stages.size { @stages[i].from <= 8 * @pixel_size }

// Pixels stay packed between two stages only on their way to be copied as bits. Only the last stage
// shares bytes with its neighbors, and `pack` needs a buffer to read from.
pub spec fn is_in_order(stages: [Stage], from: Int, to: Int) -> Bool {
  stages.size > 0
    and is_chain(stages, from, to)
    and stages[0].action is not :pack(_)
    and not stages[stages.size - 1].takes_neighbors()
    and (every i in 0..stages.size - 1 { stages[i].action is not :bits(_) | :pack(_) })
    and every i in 1..stages.size {
      if stages[i].from < 8 { stages[i].action is :bits(_) }
    }
}

pub spec fn transposes(stages: [Stage]) -> Int { stages.count(stage => stage.action is :transpose) }

pub spec fn Pipeline.writes(self, order: Order) -> Bool {
  @stages[@stages.size - 1].can_finish(order)
}

pub type PixelSize = Int where 1 <= it <= 4

pub fn Pipeline.new(from: Format, to: Format, turn: Turn, dither: Bool) -> Pipeline {
  claim result.from == from.depth and result.to == to.depth and result.turn == turn
  claim result.writes(to.order) and convert_rightly(result.stages, from, to, dither)

  conversion = Conversion(from, to, may_dither: dither)
  uses_pattern = conversion.stages.any(stage => stage.dithers())
  first_mirrors =
    turn.reverses_x and not turn.is_sideways and can_first_mirror(conversion.stages, from)
  spec converting = conversion.stages
  stages = if from == to and from.depth < 8 and not turn.is_sideways {
    bit_stages(from, turn)
  } else {
    byte_stages(take conversion.stages, from, to, if first_mirrors { :upright } else { turn })
  }

  proof still_rightly(converting, stages, from, to, dither)
  pixel_size = stages[1..].map(stage => max(stage.from / 8, 1)).max() else 1
  Pipeline {
    stages,
    method: conversion.method,
    turn,
    from: from.depth,
    to: to.depth,
    first_mirrors,
    uses_pattern,
    pixel_size,
  }
}

// Whether a copy's first stage can mirror the rows as it converts them. It can't if the pixels have
// to be unpacked first, or if a later stage dithers, and so needs them in the source's order.
fn can_first_mirror(converting: [Stage], from: Format) -> Bool {
  from.depth >= 8
    and converting.first() is some(first)
    and first.can_mirror()
    and not converting[1..].any(stage => stage.dithers())
}

// A tile's pattern fits its pixels as they are in the source, so they stay that way until they've
// been dithered.
fn first_place_to_turn(stages: [Stage]) -> Size {
  (stages.find_last_where(stage => stage.dithers()) else -1) + 1
}

// Pixels that share a byte stay packed, if they keep their values and their rows.
fn bit_stages(format: Format, turn: Turn) -> List<Stage> {
  claim every bytes: u32, threshold: Threshold { value_after(result, bytes, threshold) == bytes }

  bits = Stage { action: :bits(format.order), from: format.depth, to: format.depth }
  if turn.reverses_x { [Stage { ..bits, action: :mirror }, bits] } else { [bits] }
}

// Otherwise they get a byte each, while they're turned or converted.
fn byte_stages(take stages: List<Stage>, from: Format, to: Format, turn: Turn) -> List<Stage> {
  proved require if stages.is_empty() {
    from.depth == to.depth and (from.depth >= 8 or turn.is_sideways)
  } else {
    convert_between(stages, max(from.depth, 8), max(to.depth, 8))
  }

  claim is_in_order(result, from.depth, to.depth) and transposes(result) == Int(turn.is_sideways)
  claim result[result.size - 1].can_finish(to.order)
  claim give_the_same(old stages, result, max(to.depth, 8))

  prove transposes(stages) == 0
  if turn.is_sideways or turn.reverses_x {
    add_turn(edit stages, max(from.depth, 8), if turn.is_sideways { :transpose } else { :mirror })
  }

  if stages.is_empty() {
    return [Stage { action: :slices, from: from.depth, to: to.depth }]
  }

  if from.depth < 8 {
    spec before = stages
    stages.insert(0, Stage { action: :unpack(from.order), from: from.depth, to: 8 })
    proof moving_keeps_value(before, stages, 0)
  }

  if to.depth < 8 {
    stages.push(Stage { action: :pack(to.order), from: 8, to: to.depth })
  }

  stages
}

// Pixels are turned where they're smallest, but not while they have three bytes.
fn add_turn(edit stages: List<Stage>, depth: Depth, take action: Action) {
  spec last = if (old stages).is_empty() { depth } else { (old stages)[(old stages).size - 1].to }

  proved require depth >= 8, action is :mirror | :transpose
  proved require stages.is_empty() or convert_between(stages, depth, last)
  claim stages.size > 0
    and is_chain(stages, depth, last)
    and transposes(stages) == Int(action is :transpose)
  claim every stage in stages { stage.from >= 8 and stage.to >= 8 }
  claim give_the_same(old stages, stages, last)

  if stages.is_empty() and depth == 24 {
    bytes = Packing { depth, order: :low_first }
    stages = [repacking(bytes, word), repacking(word, bytes)]
    prove every pixel: u32, threshold: Threshold {
      value_after(stages, pixel, threshold) == pixel & 0xff_ffff
    } by {
      unfold value_after(stages, pixel, threshold) 3
    }
  }

  depths = [depth] + stages.map(stage => stage.to)
  first = first_place_to_turn(stages)
  at = first
    + (depths[first..].find_min_by(bits => (bits == 24, bits)) else panic("there's a last depth"))
  prove transposes(stages) == 0
  prove any bits in depths { bits != 24 }
  prove depths[at] != 24
  spec before = stages
  stages.insert(at, Stage { action, from: depths[at], to: depths[at] })
  proof moving_keeps_value(before, stages, at)
}
