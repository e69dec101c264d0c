// Chooses the inner loop that changes one format's pixels to another's. The choice is in
// to_palette.stet if the target has a palette, and otherwise in to_channels.stet. This file has the
// pieces that both of those use.

part to_channels, to_palette, proofs/conversion, proofs/to_channels, proofs/to_palette

import ../pixels/channel { Channel, Threshold }
import ../pixels/color { Color, Levels, Palette, is_all_gray, nearest }
import ../pixels/format {
  Depth, Format, Gray, Rgb, byte_returns, can_dither, colors_of, convert, dither, dither_fits,
  dithers_nothing, gray_stays_apart, palette_is_bytes, largest_value, mix_of, value_fits,
}
import ../pixels/mixing
import ./distances { color_in }
import ./gray_dither { GrayDither }
import ./luma { ByteLuma, Luma, gray_of }
import ./mixer { Mixer }
import ./narrowing { ChannelDither }
import ./octree { Octree, opaque_color }
import ./pass { Pass, Rows }
import ./search { Search }
import ./shifts { Packing, Routes, Shifts, packing_of, same_value, word }
import ./stage { Action, Stage, give_the_same, is_chain, value_after }
import ./tables { ByteTable, DitherTable, LargeTable, SmallTable, large_size }

// The kinds of inner loop, for callers who want to know which one a plan chose.
pub type Method = slices | byte_table | pixel_table | shifts | luma | palette_search

// The stages read and write pixels of at least a byte. There are none between equal formats.
pub data Conversion { method: Method, stages: List<Stage> }

// Between two of these stages a pixel is a whole word, or a byte that is looked up in a table. So
// no byte without a meaning is passed on.
pub spec fn convert_between(stages: [Stage], from: Int, to: Int) -> Bool {
  stages.size > 0
    and is_chain(stages, from, to)
    and (every stage in stages { stage.converts() })
    and every i in 1..stages.size { stages[i].from == 32 or looks_up_byte(stages[i]) }
}

spec fn looks_up_byte(stage: Stage) -> Bool { stage.action is :byte_table(_) | :dither_table(_) }

// Whether some stages give each pixel the value that it should have after a copy. This leaves out
// 16-bit pixels that are matched to a palette without dithering, whose table is filled by running
// other stages.
pub spec fn convert_rightly(stages: [Stage], from: Format, to: Format, dithers: Bool) -> Bool {
  opaque
  (from.depth == 16 and colors_of(to) is :indexed(_) and not dithers)
    or every bytes: u32, threshold: Threshold {
      value = packing_of(from).value_in(bytes)
      if value <= largest_value(from.depth) {
        packing_of(to).value_in(value_after(stages, bytes, threshold))
          == if from == to { value } else { value_by_rule(value, from, to, dithers, threshold) }
      }
    }
}

pub spec fn value_by_rule(
  value: u32,
  from: Format,
  to: Format,
  dithers: Bool,
  threshold: Threshold,
) -> u32 {
  if dithers { dither(value, from, to, threshold) } else { convert(value, from, to) }
}

// What every way of converting between two different formats has to do.
spec fn Conversion.is_right(self, from: Format, to: Format, dithers: Bool) -> Bool {
  convert_between(@stages, max(from.depth, 8), max(to.depth, 8))
    and convert_rightly(@stages, from, to, dithers)
}

pub fn Conversion.new(from: Format, to: Format, may_dither: Bool) -> Conversion {
  claim if from == to {
    result.stages.is_empty()
  } else {
    convert_between(result.stages, max(from.depth, 8), max(to.depth, 8))
  }

  claim convert_rightly(result.stages, from, to, may_dither)

  if from == to { return Conversion { method: :slices, stages: [] } }

  // If no pixel could depend on its place, the quicker stages give the same values.
  dithers = may_dither and can_dither(from, to)
  conversion = match colors_of(to) {
    :indexed(palette) => to_palette(palette, from, to, dithers)
    :rgb(_) | :gray(_) => to_channels(from, to, dithers)
  }

  proof undithered_stages_do(conversion.stages, from, to)
  conversion
}

// A palette's colors have this format between two stages. It's the one that `color_in` reads.
const color_words = Format.rgb(32, 0xff_0000, 0xff00, 0xff, alpha: 0xff00_0000)

// Lists what each of the source's values becomes.
fn by_table(from: Format, to: Format) -> Conversion {
  proved require from.depth <= 8, from != to
  claim result.is_right(from, to, dithers: false)
  claim from.depth < 8 or looks_up_byte(result.stages[0])

  output = packing_of(to)
  entries = List.filled_by(1 << from.depth, value => output.stored(convert(u32(value), from, to)))
  spec listed = entries
  action: Action = if from.depth < 8 {
    :small_table(SmallTable(entries))
  } else {
    :byte_table(ByteTable(entries))
  }

  stages: List<Stage> = [Stage { action, from: 8, to: output.depth }]
  prove every bytes: u32, threshold: Threshold {
    if bytes & 0xff < listed.size {
      value_after(stages, bytes, threshold) == listed[bytes & 0xff]
    }
  }

  proof stored_rightly(stages, from, to, dithers: false)
  Conversion { method: if from.depth <= to.depth { :byte_table } else { :pixel_table }, stages }
}

fn by_dither_table(take lookup: DitherTable, from: Format, to: Format) -> Conversion {
  proved require from != to, from.depth <= 8, to.depth <= 8
  proved require every bytes: u32, threshold: Threshold {
    if bytes & 0xff < 1 << from.depth {
      lookup.value(bytes, threshold) == dither(bytes & 0xff, from, to, threshold)
    }
  }

  claim result.is_right(from, to, dithers: true) and looks_up_byte(result.stages[0])

  stages: List<Stage> = [Stage { action: :dither_table(lookup), from: 8, to: 8 }]
  proof stored_rightly(stages, from, to, dithers: true)
  Conversion { method: :pixel_table, stages }
}

// Which of the source's channels each of the target's comes from.
fn routes_between(from: Format, to: Format) -> Routes {
  proved require has_routes(from, to)
  claim result.fit(from.depth, to.depth)
  claim every value: u32 { result.value(value) == convert(value, from, to) }
  claim every value: u32, threshold: Threshold {
    result.dithered_value(value, threshold) == dither(value, from, to, threshold)
  }

  claim if to == color_words { are_for_search(result) }

  match (colors_of(from), colors_of(to)) {
    (:rgb(source), :rgb(target)) => Routes {
      colors: [(source.red, target.red), (source.green, target.green), (source.blue, target.blue)],
      alpha: (source.alpha, target.alpha),
    }
    (:gray(source), :rgb(target)) => Routes {
      colors: [
        (source.level, target.red),
        (source.level, target.green),
        (source.level, target.blue),
      ],
      alpha: (source.alpha, target.alpha),
    }
    (:gray(source), :gray(target)) => Routes {
      colors: [(source.level, target.level)],
      alpha: (source.alpha, target.alpha),
    }
    else => panic("these formats have no routes")
  }
}

fn shifting(routes: Routes, from: Packing, to: Packing) -> List<Stage> {
  proved require (from.depth, to.depth) is not (8, 16) | (8, 24), routes.fit(from.depth, to.depth)
  claim convert_between(result, from.depth, to.depth)
  claim every bytes: u32, threshold: Threshold {
    value_after(result, bytes, threshold) == to.stored(routes.value(from.value_in(bytes)))
  }

  prove every value: u32 { word.value_in(value) == value }
  prove every value: u32 { routes.value(value) <= largest_value(to.depth) } by {
    routes.value_fits(from.depth, to.depth, value)
  }

  // Pixels of three bytes can't be turned, so there has to be a point where they have four.
  middle = if from.depth == 24 and to.depth == 24 { word } else { to }
  shifts = Shifts(routes, from, middle)
  if not shifts.has_few(from.depth, middle.depth) {
    return by_words(:shifts(Shifts(routes, word, word)), from, to)
  }

  first = Stage { action: :few_shifts(shifts), from: from.depth, to: middle.depth }
  if middle == to { [first] } else { [first, repacking(middle, to)] }
}

// Surrounds an action on little-endian words with the stages that it needs for other pixels.
fn by_words(take action: Action, from: Packing, to: Packing) -> List<Stage> {
  proved require action is :shifts(_) | :luma(_) | :channel_dither(_) | :gray_dither(_)
  claim convert_between(result, from.depth, to.depth)
  claim every bytes: u32, threshold: Threshold {
    value = action.value(from.value_in(bytes), threshold)
    if value <= largest_value(to.depth) {
      value_after(result, bytes, threshold) == to.stored(value)
    }
  }

  prove every value: u32 {
    word.value_in(value) == value and from.value_in(value) <= largest_value(from.depth)
  }

  var stages: List<Stage> = [Stage { action, from: 32, to: 32 }]
  if from != word { stages.insert(0, repacking(from, word)) }
  prove every bytes: u32, threshold: Threshold {
    value_after(stages, bytes, threshold) == (old action).value(from.value_in(bytes), threshold)
  }

  if to != word { stages.push(repacking(word, to)) }
  stages
}

// The stage that stores the same values in another way.
pub fn repacking(from: Packing, to: Packing) -> Stage {
  spec depth = min(from.depth, to.depth)

  proved require from == word or to == word
  claim result.is_valid()
    and result.converts()
    and result.from == from.depth
    and result.to == to.depth
  claim every bytes: u32, threshold: Threshold {
    if from.value_in(bytes) <= largest_value(depth) {
      result.action.value(bytes, threshold) == to.stored(from.value_in(bytes))
    }
  }

  prove every value: u32 {
    if value <= largest_value(depth) { same_value(depth).value(value) == value }
  } by {
    value_is_same(depth, value)
  }

  shifts = Shifts(same_value(min(from.depth, to.depth)), from, to)
  if not shifts.has_few(from.depth, to.depth) { panic("swapping bytes takes two moves each way") }
  Stage { action: :few_shifts(shifts), from: from.depth, to: to.depth }
}
