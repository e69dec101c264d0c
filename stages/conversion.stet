// Chooses the inner loop that changes one format's pixels to another's.

import ../pixels/channel { Channel }
import ../pixels/color { Palette }
import ../pixels/format { Format, Gray, Rgb, colors_of, convert }
import ./luma { ByteLuma, Luma }
import ./octree { Octree }
import ./pass { Pass, Rows }
import ./search { Search }
import ./shifts { Packing, Routes, Shifts, packing_of, same_value, word }
import ./stage { Action, Stage, is_chain }
import ./tables { ByteTable, LargeTable, SmallTable, large_size }

// The kinds of inner loop, for callers who want to know which one a plan chose.
pub type Method = slices | byte_table | pixel_table | shifts | luma | palette_search

// The stages read and write pixels of at least a byte. There are none between equal formats.
pub data Conversion { method: Method, stages: List<Stage> }

pub spec fn convert_between(stages: [Stage], from: Int, to: Int) -> Bool {
  stages.size > 0 and is_chain(stages, from, to) and every stage in stages { stage.converts() }
}

pub fn Conversion.new(from: Format, to: Format) -> Conversion {
  claim if from == to {
    result.stages.is_empty()
  } else {
    convert_between(result.stages, max(from.depth, 8), max(to.depth, 8))
  }

  if from == to { return Conversion { method: :slices, stages: [] } }
  if from.depth <= 8 and from.depth <= to.depth {
    return Conversion { method: :byte_table, stages: [lookup(from, to)] }
  }

  (input, output) = (packing_of(from), packing_of(to))
  match (colors_of(from), colors_of(to)) {
    (:rgb(source), :rgb(target)) => by_shifts(rgb_to_rgb(source, target), input, output)
    (:gray(source), :rgb(target)) => by_shifts(gray_to_rgb(source, target), input, output)
    (:gray(source), :gray(target)) => by_shifts(gray_to_gray(source, target), input, output)
    (:rgb(source), :gray(target)) => by_luma(source, input, target, output)
    (:rgb(source), :indexed(palette)) if from.depth > 8 =>
      by_search(rgb_to_rgb(source, search_channels), input, palette)
    (:gray(source), :indexed(palette)) if from.depth > 8 =>
      by_search(gray_to_rgb(source, search_channels), input, palette)
    (:indexed(_), _) | (_, :indexed(_)) => Conversion {
      method: :pixel_table,
      stages: [lookup(from, to)],
    }
  }
}

fn by_shifts(routes: Routes, from: Packing, to: Packing) -> Conversion {
  proved require (from.depth, to.depth) is not (8, 16) | (8, 24)

  Conversion { method: :shifts, stages: shifting(routes, from, to) }
}

fn by_luma(from: Rgb, input: Packing, to: Gray, output: Packing) -> Conversion {
  proved require from.fits(input.depth)
  claim convert_between(result.stages, input.depth, output.depth)

  stages: List<Stage> = match ByteLuma.of(from, input, to, output) {
    some(luma) => [Stage { action: :byte_luma(luma), from: input.depth, to: 8 }]
    none => by_words(:luma(Luma(from, to)), input, output)
  }

  Conversion { method: :luma, stages }
}

// The channels that a search reads its colors from.
const search_channels = Rgb {
  red: Channel { shift: 16, width: 8 },
  green: Channel { shift: 8, width: 8 },
  blue: Channel { shift: 0, width: 8 },
  alpha: Channel { shift: 24, width: 8 },
}

fn by_search(routes: Routes, from: Packing, palette: Palette) -> Conversion {
  proved require from.depth > 8
  claim convert_between(result.stages, from.depth, 8)

  // If every entry has the same alpha, a pixel's alpha is equally far from them all.
  ignores_alpha = routes.alpha.0.width == 0 or palette.all(entry => entry.alpha == palette[0].alpha)
  is_ready = from == word
    and routes.colors.all(((source, target)) => source == target)
    and (ignores_alpha or routes.alpha.0 == routes.alpha.1)
  var stages = if is_ready { List<Stage>() } else { shifting(routes, from, word) }
  action: Action = if ignores_alpha { :octree(Octree(palette)) } else { :search(Search(palette)) }
  stages.push(Stage { action, from: 32, to: 8 })
  if from.depth > 16 { return Conversion { method: :palette_search, stages } }

  // A source of 16 bits has few enough values to search for them all now.
  Conversion { method: :pixel_table, stages: [tabulated(stages)] }
}

// Returns one lookup that does the work of some stages from 16 bits to 8.
fn tabulated(stages: [Stage]) -> Stage {
  proved require convert_between(stages, 16, 8)

  var pixels = List<u8>()
  for value in 0..large_size {
    invariant pixels.size == 2 * value

    pixels.put_le16(u16(value))
  }

  row = Rows { start: 0, step: 0 }
  for i, stage in stages {
    invariant if i < stages.size { pixels.size == large_size * stages[i].from / 8 }

    var converted = List.filled(large_size * stage.to / 8, u8(0))
    stage.run(pixels, edit converted, Pass { from: row, to: row, width: large_size, height: 1 })
    pixels = converted
  }

  Stage { action: :large_table(LargeTable(pixels)), from: 16, to: 8 }
}

fn lookup(from: Format, to: Format) -> Stage {
  output = packing_of(to)
  entries = List.filled_by(1 << from.depth, value => output.stored(convert(u32(value), from, to)))
  action: Action = if from.depth < 8 {
    :small_table(SmallTable(entries))
  } else {
    :byte_table(ByteTable(entries))
  }

  Stage { action, from: 8, to: output.depth }
}

fn shifting(routes: Routes, from: Packing, to: Packing) -> List<Stage> {
  proved require (from.depth, to.depth) is not (8, 16) | (8, 24)
  claim convert_between(result, from.depth, to.depth)

  // Pixels of three bytes can't be turned, so there has to be a point where they have four.
  middle = if from.depth == 24 and to.depth == 24 { word } else { to }
  shifts = Shifts(routes, from, middle)
  if not shifts.has_few(from.depth, middle.depth) {
    return by_words(:shifts(Shifts(routes, word, word)), from, to)
  }

  first = Stage { action: :few_shifts(shifts), from: from.depth, to: middle.depth }
  if middle == to { [first] } else { [first, repacking(middle, to)] }
}

// Surrounds an action on little-endian words with the stages that it needs for other pixels.
fn by_words(take action: Action, from: Packing, to: Packing) -> List<Stage> {
  proved require action is :shifts(_) | :luma(_)
  claim convert_between(result, from.depth, to.depth)

  var stages: List<Stage> = [Stage { action, from: 32, to: 32 }]
  if from != word { stages.insert(0, repacking(from, word)) }
  if to != word { stages.push(repacking(word, to)) }
  stages
}

// The stage that stores the same values in another way.
pub fn repacking(from: Packing, to: Packing) -> Stage {
  proved require from == word or to == word
  claim result.is_valid()
    and result.converts()
    and result.from == from.depth
    and result.to == to.depth

  shifts = Shifts(same_value(min(from.depth, to.depth)), from, to)
  if not shifts.has_few(from.depth, to.depth) { panic("swapping bytes takes two moves each way") }
  Stage { action: :few_shifts(shifts), from: from.depth, to: to.depth }
}

fn rgb_to_rgb(from: Rgb, to: Rgb) -> Routes {
  Routes {
    colors: [(from.red, to.red), (from.green, to.green), (from.blue, to.blue)],
    alpha: (from.alpha, to.alpha),
  }
}

fn gray_to_rgb(from: Gray, to: Rgb) -> Routes {
  Routes {
    colors: [(from.level, to.red), (from.level, to.green), (from.level, to.blue)],
    alpha: (from.alpha, to.alpha),
  }
}

fn gray_to_gray(from: Gray, to: Gray) -> Routes {
  Routes { colors: [(from.level, to.level)], alpha: (from.alpha, to.alpha) }
}
