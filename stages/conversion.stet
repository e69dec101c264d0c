// Chooses the inner loop that changes one format's pixels to another's.

part dithering, gray_palettes, proofs/conversion, proofs/dithering, proofs/gray_palettes

import ../pixels/channel { Channel, Level, Threshold }
import ../pixels/color { Color, Levels, Palette, is_all_gray, nearest }
import ../pixels/format {
  Depth, Format, Gray, Rgb, can_dither, colors_of, convert, dither, dither_fits, dithers_nothing,
  gray_stays_apart, palette_is_bytes, largest_value, mix_of, value_fits,
}
import ../pixels/mixing
import ./distances { color_in }
import ./gray_dither { GrayDither }
import ./luma { ByteLuma, Luma, gray_of }
import ./mixer { Mixer }
import ./narrowing { ChannelDither }
import ./octree { Octree, opaque_color }
import ./pass { Pass, Rows }
import ./search { Search }
import ./shifts { Packing, Routes, Shifts, packing_of, same_value, word }
import ./stage { Action, Stage, give_the_same, is_chain, value_after }
import ./tables { ByteTable, DitherTable, LargeTable, SmallTable, large_size }

// The kinds of inner loop, for callers who want to know which one a plan chose.
pub type Method = slices | byte_table | pixel_table | shifts | luma | palette_search

// The stages read and write pixels of at least a byte. There are none between equal formats.
pub data Conversion { method: Method, stages: List<Stage> }

// Between two of these stages a pixel is a whole word, or a byte that is looked up in a table. So
// no byte without a meaning is passed on.
pub spec fn convert_between(stages: [Stage], from: Int, to: Int) -> Bool {
  stages.size > 0
    and is_chain(stages, from, to)
    and (every stage in stages { stage.converts() })
    and every i in 1..stages.size { stages[i].from == 32 or looks_up_byte(stages[i]) }
}

spec fn looks_up_byte(stage: Stage) -> Bool { stage.action is :byte_table(_) | :dither_table(_) }

// Whether some stages give each pixel the value that it should have after a copy. This leaves out
// 16-bit pixels that are matched to a palette without dithering, whose table is filled by running
// other stages.
pub spec fn convert_rightly(stages: [Stage], from: Format, to: Format, dithers: Bool) -> Bool {
  opaque
  (from.depth == 16 and colors_of(to) is :indexed(_) and not dithers)
    or every bytes: u32, threshold: Threshold {
      value = packing_of(from).value_in(bytes)
      if value <= largest_value(from.depth) {
        packing_of(to).value_in(value_after(stages, bytes, threshold))
          == if from == to {
            value
          } else if dithers {
            dither(value, from, to, threshold)
          } else {
            convert(value, from, to)
          }
      }
    }
}

pub fn Conversion.new(from: Format, to: Format) -> Conversion {
  claim if from == to {
    result.stages.is_empty()
  } else {
    convert_between(result.stages, max(from.depth, 8), max(to.depth, 8))
  }

  claim convert_rightly(result.stages, from, to, dithers: false)

  if from == to { return Conversion { method: :slices, stages: [] } }
  if from.depth <= 8 and from.depth <= to.depth {
    return Conversion { method: :byte_table, stages: lookup(from, to) }
  }

  prove every levels: Levels { color_in(search_channels.pack(levels)) == levels.color() }

  match (colors_of(from), colors_of(to)) {
    (:rgb(source), :rgb(target)) => by_shifts(rgb_to_rgb(source, target), from, to)
    (:gray(source), :rgb(target)) => by_shifts(gray_to_rgb(source, target), from, to)
    (:gray(source), :gray(target)) => by_shifts(gray_to_gray(source, target), from, to)
    (:rgb(source), :gray(target)) => by_luma(source, target, from, to)
    (:rgb(source), :indexed(palette)) if from.depth > 8 and is_all_gray(palette) =>
      by_way_of_gray(source, palette, from, to, dithers: false)
    (:rgb(source), :indexed(palette)) if from.depth > 8 =>
      by_search(rgb_to_rgb(source, search_channels), palette, from, to)
    (:gray(source), :indexed(palette)) if from.depth > 8 =>
      by_search(gray_to_rgb(source, search_channels), palette, from, to)
    (:indexed(_), _) | (_, :indexed(_)) => Conversion {
      method: :pixel_table,
      stages: lookup(from, to),
    }
  }
}

fn by_shifts(routes: Routes, from: Format, to: Format) -> Conversion {
  spec input = packing_of(from)
  spec output = packing_of(to)

  proved require from != to, from.depth > 8 or to.depth <= 8, routes.fit(input.depth, output.depth)
  proved require every value: u32 { routes.value(value) == convert(value, from, to) }
  claim convert_between(result.stages, input.depth, output.depth)
    and convert_rightly(result.stages, from, to, dithers: false)

  stages = shifting(routes, packing_of(from), packing_of(to))
  proof stored_rightly(stages, from, to)
  Conversion { method: :shifts, stages }
}

fn by_luma(source: Rgb, target: Gray, from: Format, to: Format) -> Conversion {
  proved require colors_of(from) == :rgb(source), colors_of(to) == :gray(target)
  claim convert_between(result.stages, max(from.depth, 8), max(to.depth, 8))
    and convert_rightly(result.stages, from, to, dithers: false)

  (input, output) = (packing_of(from), packing_of(to))
  prove every value: u32 {
    gray_of(value, source, target) == convert(value, from, to)
      and convert(value, from, to) <= largest_value(output.depth)
  } by {
    value_fits(value, from, to)
  }

  stages: List<Stage> = match ByteLuma.of(source, input, target, output) {
    some(luma) => [Stage { action: :byte_luma(luma), from: input.depth, to: 8 }]
    none => by_words(:luma(Luma(source, target)), input, output)
  }

  proof stored_rightly(stages, from, to)
  Conversion { method: :luma, stages }
}

// The channels that a search reads its colors from.
const search_channels = Rgb {
  red: Channel { shift: 16, width: 8 },
  green: Channel { shift: 8, width: 8 },
  blue: Channel { shift: 0, width: 8 },
  alpha: Channel { shift: 24, width: 8 },
}

fn by_search(routes: Routes, palette: Palette, from: Format, to: Format) -> Conversion {
  proved require from.depth > 8,
    colors_of(to) == :indexed(palette),
    are_for_search(routes),
    routes.fit(from.depth, 32)
  proved require every value: u32 {
    nearest(palette, color_in(routes.value(value))) == convert(value, from, to)
  }

  claim convert_between(result.stages, from.depth, 8)
    and convert_rightly(result.stages, from, to, dithers: false)

  stages = searching(routes, packing_of(from), palette)
  proof stored_rightly(stages, from, to)
  matching(stages, from, to)
}

// A source of 16 bits has few enough values to search for them all now.
fn matching(take stages: List<Stage>, from: Format, to: Format) -> Conversion {
  proved require from.depth > 8, colors_of(to) is :indexed(_)
  proved require convert_between(stages, from.depth, 8),
    convert_rightly(stages, from, to, dithers: false)
  claim convert_between(result.stages, from.depth, 8)
    and convert_rightly(result.stages, from, to, dithers: false)

  if from.depth > 16 { return Conversion { method: :palette_search, stages } }
  Conversion { method: :pixel_table, stages: [tabulated(stages)] }
}

// If every entry has the same alpha, a pixel's alpha is equally far from them all.
fn alpha_counts(alpha: Channel, palette: Palette) -> Bool {
  alpha.width > 0 and palette.any(entry => entry.alpha != palette[0].alpha)
}

fn searching(routes: Routes, from: Packing, palette: Palette) -> List<Stage> {
  proved require from.depth > 8, are_for_search(routes), routes.fit(from.depth, 32)
  claim convert_between(result, from.depth, 8)
  claim every bytes: u32, threshold: Threshold {
    value_after(result, bytes, threshold)
      == nearest(palette, color_in(routes.value(from.value_in(bytes))))
  }

  ignores_alpha = not alpha_counts(routes.alpha.0, palette)
  is_ready = from == word
    and routes.colors.all(((source, target)) => source == target)
    and (ignores_alpha or routes.alpha.0 == routes.alpha.1)
  var stages = if is_ready { List<Stage>() } else { shifting(routes, from, word) }
  action: Action = if ignores_alpha { :octree(Octree(palette)) } else { :search(Search(palette)) }
  prove every bytes: u32, threshold: Threshold {
    action.value(value_after(stages, bytes, threshold), threshold)
      == nearest(palette, color_in(routes.value(from.value_in(bytes))))
  } by {
    routed = routes.value(from.value_in(bytes))
    words_are_values(bytes)
    color_is_routed(routes, from.value_in(bytes))
    if ignores_alpha { alpha_is_ignored(palette, color_in(routed)) }
  }

  stages.push(Stage { action, from: 32, to: 8 })
  stages
}

// Returns one lookup that does the work of some stages from 16 bits to 8.
fn tabulated(stages: [Stage]) -> Stage {
  proved require convert_between(stages, 16, 8)

  var pixels = List<u8>()
  for value in 0..large_size {
    invariant pixels.size == 2 * value

    pixels.put_le16(u16(value))
  }

  row = Rows { start: 0, step: 0 }
  for i, stage in stages {
    invariant if i < stages.size { pixels.size == large_size * stages[i].from / 8 }

    var converted = List.filled(large_size * stage.to / 8, u8(0))
    stage.run(pixels, edit converted, Pass { from: row, to: row, width: large_size, height: 1 })
    pixels = converted
  }

  Stage { action: :large_table(LargeTable(pixels)), from: 16, to: 8 }
}

fn lookup(from: Format, to: Format) -> List<Stage> {
  proved require from.depth <= 8, from != to
  claim convert_between(result, 8, max(to.depth, 8))
    and convert_rightly(result, from, to, dithers: false)
  claim from.depth < 8 or looks_up_byte(result[0])

  output = packing_of(to)
  entries = List.filled_by(1 << from.depth, value => output.stored(convert(u32(value), from, to)))
  spec listed = entries
  action: Action = if from.depth < 8 {
    :small_table(SmallTable(entries))
  } else {
    :byte_table(ByteTable(entries))
  }

  stages: List<Stage> = [Stage { action, from: 8, to: output.depth }]
  prove every bytes: u32, threshold: Threshold {
    if bytes & 0xff < listed.size {
      value_after(stages, bytes, threshold) == listed[bytes & 0xff]
    }
  }

  proof stored_rightly(stages, from, to)
  stages
}

fn shifting(routes: Routes, from: Packing, to: Packing) -> List<Stage> {
  proved require (from.depth, to.depth) is not (8, 16) | (8, 24), routes.fit(from.depth, to.depth)
  claim convert_between(result, from.depth, to.depth)
  claim every bytes: u32, threshold: Threshold {
    value_after(result, bytes, threshold) == to.stored(routes.value(from.value_in(bytes)))
  }

  prove every value: u32 { word.value_in(value) == value }
  prove every value: u32 { routes.value(value) <= largest_value(to.depth) } by {
    routes.value_fits(from.depth, to.depth, value)
  }

  // Pixels of three bytes can't be turned, so there has to be a point where they have four.
  middle = if from.depth == 24 and to.depth == 24 { word } else { to }
  shifts = Shifts(routes, from, middle)
  if not shifts.has_few(from.depth, middle.depth) {
    return by_words(:shifts(Shifts(routes, word, word)), from, to)
  }

  first = Stage { action: :few_shifts(shifts), from: from.depth, to: middle.depth }
  if middle == to { [first] } else { [first, repacking(middle, to)] }
}

// Surrounds an action on little-endian words with the stages that it needs for other pixels.
fn by_words(take action: Action, from: Packing, to: Packing) -> List<Stage> {
  proved require action is :shifts(_) | :luma(_) | :channel_dither(_) | :gray_dither(_)
  claim convert_between(result, from.depth, to.depth)
  claim every bytes: u32, threshold: Threshold {
    value = action.value(from.value_in(bytes), threshold)
    if value <= largest_value(to.depth) {
      value_after(result, bytes, threshold) == to.stored(value)
    }
  }

  prove every value: u32 {
    word.value_in(value) == value and from.value_in(value) <= largest_value(from.depth)
  }

  var stages: List<Stage> = [Stage { action, from: 32, to: 32 }]
  if from != word { stages.insert(0, repacking(from, word)) }
  prove every bytes: u32, threshold: Threshold {
    value_after(stages, bytes, threshold) == (old action).value(from.value_in(bytes), threshold)
  }

  if to != word { stages.push(repacking(word, to)) }
  stages
}

// The stage that stores the same values in another way.
pub fn repacking(from: Packing, to: Packing) -> Stage {
  spec depth = min(from.depth, to.depth)

  proved require from == word or to == word
  claim result.is_valid()
    and result.converts()
    and result.from == from.depth
    and result.to == to.depth
  claim every bytes: u32, threshold: Threshold {
    if from.value_in(bytes) <= largest_value(depth) {
      result.action.value(bytes, threshold) == to.stored(from.value_in(bytes))
    }
  }

  prove every value: u32 {
    if value <= largest_value(depth) { same_value(depth).value(value) == value }
  } by {
    value_is_same(depth, value)
  }

  shifts = Shifts(same_value(min(from.depth, to.depth)), from, to)
  if not shifts.has_few(from.depth, to.depth) { panic("swapping bytes takes two moves each way") }
  Stage { action: :few_shifts(shifts), from: from.depth, to: to.depth }
}

fn rgb_to_rgb(from: Rgb, to: Rgb) -> Routes {
  claim every value: u32 { result.value(value) == to.pack(from.levels(value)) }
  claim every value: u32, threshold: Threshold {
    result.dithered_value(value, threshold) == to.dither(from.levels(value), from.bits(), threshold)
  }

  Routes {
    colors: [(from.red, to.red), (from.green, to.green), (from.blue, to.blue)],
    alpha: (from.alpha, to.alpha),
  }
}

fn gray_to_rgb(from: Gray, to: Rgb) -> Routes {
  claim every value: u32 { result.value(value) == to.pack(from.levels(value)) }
  claim every value: u32, threshold: Threshold {
    result.dithered_value(value, threshold) == to.dither(from.levels(value), from.bits(), threshold)
  }

  Routes {
    colors: [(from.level, to.red), (from.level, to.green), (from.level, to.blue)],
    alpha: (from.alpha, to.alpha),
  }
}

fn gray_to_gray(from: Gray, to: Gray) -> Routes {
  Routes { colors: [(from.level, to.level)], alpha: (from.alpha, to.alpha) }
}
