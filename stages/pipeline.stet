// The stages that a copy's pixels go through, which are chosen once for two formats and a turn.

import ../geometry { Turn }
import ../pixels/channel { Channel }
import ../pixels/color { Palette }
import ../pixels/format { Depth, Format, Gray, Rgb, colors_of, convert }
import ./luma { ByteLuma, Luma }
import ./octree { Octree }
import ./shifts { Packing, Routes, Shifts, packing_of, same_value, word }
import ./stage { Action, Stage }
import ./tables { ByteTable, SmallTable }

pub type Pipeline {
  pub readonly stages: List<Stage>,
  pub readonly turn: Turn,

  // The most bytes that a pixel has between two stages.
  pub readonly pixel_size: PixelSize,
}

pub type PixelSize = Int where 1 <= it <= 4

// Returns none if there are no stages yet for these formats.
pub fn Pipeline.of(from: Format, to: Format, turn: Turn) -> Pipeline? {
  var stages = try conversion(from, to)
  if turn.is_sideways or turn.reverses_x {
    add_turn(edit stages, max(from.depth, 8), if turn.is_sideways { :transpose } else { :mirror })
  }

  // Pixels that share a byte get one each while they're turned or converted.
  if not stages.is_empty() {
    if from.depth < 8 {
      stages.insert(0, Stage { action: :unpack(from.order), from: from.depth, to: 8 })
    }

    if to.depth < 8 {
      stages.push(Stage { action: :pack(to.order), from: 8, to: to.depth })
    }
  }

  if to.depth < 8 {
    stages.push(Stage { action: :bits(to.order), from: to.depth, to: to.depth })
  } else if stages.is_empty() {
    stages.push(Stage { action: :slices, from: to.depth, to: to.depth })
  }

  pixel_size = stages[1..].map(stage => max(stage.from / 8, 1)).max() else 1
  Pipeline { stages, turn, pixel_size }
}

// Pixels are turned where they're smallest, but not while they have three bytes.
fn add_turn(edit stages: List<Stage>, depth: Depth, take action: Action) {
  if stages.is_empty() and depth == 24 {
    bytes = Packing { depth, order: :low_first }
    stages = [repacking(bytes, word), repacking(word, bytes)]
  }

  depths = [depth] + stages.map(stage => stage.to)
  at = depths.find_min_by(bits => (bits == 24, bits)) else panic("there's a first depth")
  stages.insert(at, Stage { action, from: depths[at], to: depths[at] })
}

// The stages that change one format's pixels to another's. There are none if the two are equal.
fn conversion(from: Format, to: Format) -> List<Stage>? {
  if from == to { return [] }
  if from.depth <= 8 and from.depth <= to.depth { return [lookup(from, to)] }
  (input, output) = (packing_of(from), packing_of(to))
  match (colors_of(from), colors_of(to)) {
    (:rgb(source), :rgb(target)) => shifting(rgb_to_rgb(source, target), input, output)
    (:gray(source), :rgb(target)) => shifting(gray_to_rgb(source, target), input, output)
    (:gray(source), :gray(target)) => shifting(gray_to_gray(source, target), input, output)
    (:rgb(source), :gray(target)) => match ByteLuma.of(source, input, target, output) {
      some(luma) => [Stage { action: :byte_luma(luma), from: input.depth, to: 8 }]
      none => by_words(:luma(Luma(source, target)), input, output)
    }
    (:rgb(source), :indexed(palette)) if from.depth > 8 =>
      matching(rgb_to_rgb(source, search_channels), input, palette)
    (:gray(source), :indexed(palette)) if from.depth > 8 =>
      matching(gray_to_rgb(source, search_channels), input, palette)
    (:indexed(_), _) | (_, :indexed(_)) => [lookup(from, to)]
  }
}

// The channels that a search reads its colors from.
const search_channels = Rgb {
  red: Channel { shift: 16, width: 8 },
  green: Channel { shift: 8, width: 8 },
  blue: Channel { shift: 0, width: 8 },
  alpha: Channel { shift: 24, width: 8 },
}

fn matching(routes: Routes, from: Packing, palette: Palette) -> List<Stage>? {
  // If every entry has the same alpha, a pixel's alpha is equally far from them all.
  ignores_alpha = routes.alpha.0.width == 0 or palette.all(entry => entry.alpha == palette[0].alpha)
  if from.depth == 16 or not ignores_alpha { return none }
  search = Stage { action: :octree(Octree(palette)), from: 32, to: 8 }
  is_ready = from == word and routes.colors.all(((source, target)) => source == target)
  if is_ready { [search] } else { shifting(routes, from, word) + [search] }
}

fn lookup(from: Format, to: Format) -> Stage {
  output = packing_of(to)
  entries = List.filled_by(1 << from.depth, value => output.stored(convert(u32(value), from, to)))
  action: Action = if from.depth < 8 {
    :small_table(SmallTable(entries))
  } else {
    :byte_table(ByteTable(entries))
  }

  Stage { action, from: 8, to: output.depth }
}

fn shifting(routes: Routes, from: Packing, to: Packing) -> List<Stage> {
  direct = Shifts(routes, from, to)
  if direct.has_few() and (from.depth, to.depth) != (24, 24) {
    return [Stage { action: :few_shifts(direct), from: from.depth, to: to.depth }]
  }

  by_words(:shifts(Shifts(routes, word, word)), from, to)
}

// Surrounds an action on little-endian words with the stages that it needs for other pixels.
fn by_words(take action: Action, from: Packing, to: Packing) -> List<Stage> {
  var stages: List<Stage> = [Stage { action, from: 32, to: 32 }]
  if from != word { stages.insert(0, repacking(from, word)) }
  if to != word { stages.push(repacking(word, to)) }
  stages
}

fn repacking(from: Packing, to: Packing) -> Stage {
  shifts = Shifts(same_value(min(from.depth, to.depth)), from, to)
  Stage { action: :few_shifts(shifts), from: from.depth, to: to.depth }
}

fn rgb_to_rgb(from: Rgb, to: Rgb) -> Routes {
  Routes {
    colors: [(from.red, to.red), (from.green, to.green), (from.blue, to.blue)],
    alpha: (from.alpha, to.alpha),
  }
}

fn gray_to_rgb(from: Gray, to: Rgb) -> Routes {
  Routes {
    colors: [(from.level, to.red), (from.level, to.green), (from.level, to.blue)],
    alpha: (from.alpha, to.alpha),
  }
}

fn gray_to_gray(from: Gray, to: Gray) -> Routes {
  Routes { colors: [(from.level, to.level)], alpha: (from.alpha, to.alpha) }
}
