// Chooses the inner loop for a plan that dithers.

part of conversion

// If no pixel could depend on its place, these are the usual stages.
pub fn Conversion.dithered(from: Format, to: Format) -> Conversion {
  if from == to or not can_dither(from, to) { return Conversion(from, to) }
  if from.depth <= 8 and colors_of(to) is :indexed(palette) {
    return by_table(mixes(from, palette))
  }

  if from.depth < 8 and to.depth <= 8 { return by_table(dithered_values(from, to)) }
  if colors_of(from) is not :indexed(_) { return by_arithmetic(from, to) }

  // A table of all that an index is dithered to could be larger than the first-level cache.
  rest = by_arithmetic(palette_colors, to)
  Conversion { method: rest.method, stages: lookup(from, palette_colors) + rest.stages }
}

const palette_colors = Format.rgb(32, 0xff_0000, 0xff00, 0xff, alpha: 0xff00_0000)

fn by_table(take lookup: DitherTable) -> Conversion {
  Conversion {
    method: :pixel_table,
    stages: [Stage { action: :dither_table(lookup), from: 8, to: 8 }],
  }
}

fn mixes(from: Format, palette: Palette) -> DitherTable {
  var entries = List<u8>()
  for value in 0..1 << from.depth { entries.append(mix_of(u32(value), from, palette)) }
  DitherTable(entries, row_bits: 4)
}

fn dithered_values(from: Format, to: Format) -> DitherTable {
  entries = List.filled_by(64 << from.depth, at => u8(dither(u32(at / 64), from, to, at % 64)))
  DitherTable(entries, row_bits: 6)
}

fn by_arithmetic(from: Format, to: Format) -> Conversion {
  match (colors_of(from), colors_of(to)) {
    (:rgb(source), :rgb(target)) => by_channels(rgb_to_rgb(source, target), from, to)
    (:gray(source), :rgb(target)) => by_channels(gray_to_rgb(source, target), from, to)
    (:gray(source), :gray(target)) => by_channels(gray_to_gray(source, target), from, to)
    (:rgb(source), :gray(target)) => by_dithered_luma(source, target, from, to)
    (:rgb(source), :indexed(palette)) =>
      by_mixing(rgb_to_rgb(source, search_channels), palette, from)
    (:gray(source), :indexed(palette)) =>
      by_mixing(gray_to_rgb(source, search_channels), palette, from)
    (:indexed(_), _) => panic("an index is looked up first")
  }
}

fn by_channels(routes: Routes, from: Format, to: Format) -> Conversion {
  stages = by_words(:channel_dither(ChannelDither(routes)), packing_of(from), packing_of(to))
  Conversion { method: :shifts, stages }
}

fn by_dithered_luma(source: Rgb, target: Gray, from: Format, to: Format) -> Conversion {
  stages = by_words(:gray_dither(GrayDither(source, target)), packing_of(from), packing_of(to))
  Conversion { method: :luma, stages }
}

fn by_mixing(routes: Routes, palette: Palette, from: Format) -> Conversion {
  var stages = shifting(routes, packing_of(from), word)
  stages.push(Stage { action: :mixer(Mixer(palette)), from: 32, to: 8 })
  Conversion { method: :palette_search, stages }
}
