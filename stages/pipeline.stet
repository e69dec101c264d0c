// The stages that a copy's pixels go through, which are chosen once for two formats and a turn.

import ../geometry { Turn }
import ../pixels/format { Depth, Format }
import ./conversion { Conversion, Method, repacking }
import ./shifts { Packing, word }
import ./stage { Action, Stage }

pub type Pipeline {
  pub readonly stages: List<Stage>,
  pub readonly method: Method,
  pub readonly turn: Turn,
  pub readonly from: Depth,
  pub readonly to: Depth,

  // Whether the first stage mirrors the rows, which saves a stage for that.
  pub readonly first_mirrors: Bool,

  // The most bytes that a pixel has between two stages.
  pub readonly pixel_size: PixelSize,
}

pub type PixelSize = Int where 1 <= it <= 4

pub fn Pipeline.new(from: Format, to: Format, turn: Turn) -> Pipeline {
  conversion = Conversion(from, to)
  first_mirrors = turn.reverses_x
    and not turn.is_sideways
    and from.depth >= 8
    and conversion.stages.first() is some(first)
    and first.action is not :search(_)
  stages = if from == to and from.depth < 8 and not turn.is_sideways {
    bit_stages(from, turn)
  } else {
    byte_stages(take conversion.stages, from, to, if first_mirrors { :upright } else { turn })
  }

  pixel_size = stages[1..].map(stage => max(stage.from / 8, 1)).max() else 1
  Pipeline {
    stages,
    method: conversion.method,
    turn,
    from: from.depth,
    to: to.depth,
    first_mirrors,
    pixel_size,
  }
}

// Pixels that share a byte stay packed, if they keep their values and their rows.
fn bit_stages(format: Format, turn: Turn) -> List<Stage> {
  bits = Stage { action: :bits(format.order), from: format.depth, to: format.depth }
  if turn.reverses_x { [Stage { ..bits, action: :mirror }, bits] } else { [bits] }
}

// Otherwise they get a byte each, while they're turned or converted.
fn byte_stages(take stages: List<Stage>, from: Format, to: Format, turn: Turn) -> List<Stage> {
  if turn.is_sideways or turn.reverses_x {
    add_turn(edit stages, max(from.depth, 8), if turn.is_sideways { :transpose } else { :mirror })
  }

  if stages.is_empty() {
    return [Stage { action: :slices, from: from.depth, to: to.depth }]
  }

  if from.depth < 8 {
    stages.insert(0, Stage { action: :unpack(from.order), from: from.depth, to: 8 })
  }

  if to.depth < 8 {
    stages.push(Stage { action: :pack(to.order), from: 8, to: to.depth })
  }

  stages
}

// Pixels are turned where they're smallest, but not while they have three bytes.
fn add_turn(edit stages: List<Stage>, depth: Depth, take action: Action) {
  if stages.is_empty() and depth == 24 {
    bytes = Packing { depth, order: :low_first }
    stages = [repacking(bytes, word), repacking(word, bytes)]
  }

  depths = [depth] + stages.map(stage => stage.to)
  at = depths.find_min_by(bits => (bits == 24, bits)) else panic("there's a first depth")
  stages.insert(at, Stage { action, from: depths[at], to: depths[at] })
}
