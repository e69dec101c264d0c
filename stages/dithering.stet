// Chooses the inner loop for a plan that dithers.

part of conversion

// If no pixel could depend on its place, these are the usual stages.
pub fn Conversion.dithered(from: Format, to: Format) -> Conversion {
  claim if from == to {
    result.stages.is_empty()
  } else {
    convert_between(result.stages, max(from.depth, 8), max(to.depth, 8))
  }

  claim convert_rightly(result.stages, from, to, dithers: true)

  if from == to or not can_dither(from, to) {
    usual = Conversion(from, to)
    proof usual_stages_do(usual.stages, from, to)
    return usual
  }

  if from.depth <= 8 and colors_of(to) is :indexed(palette) {
    return by_table(mixes(from, palette), from, to)
  }

  if from.depth < 8 and to.depth <= 8 { return by_table(dithered_values(from, to), from, to) }
  if colors_of(from) is not :indexed(_) { return by_arithmetic(from, to) }

  // A table of all that an index is dithered to could be larger than the first-level cache.
  (first, rest) = (lookup(from, palette_colors), by_arithmetic(palette_colors, to))
  proof looked_up_rightly(first, rest.stages, from, to)
  Conversion { method: rest.method, stages: first + rest.stages }
}

const palette_colors = Format.rgb(32, 0xff_0000, 0xff00, 0xff, alpha: 0xff00_0000)

fn by_table(take lookup: DitherTable, from: Format, to: Format) -> Conversion {
  proved require from != to, from.depth <= 8, to.depth <= 8
  proved require every bytes: u32, threshold: Threshold {
    if bytes & 0xff < 1 << from.depth {
      lookup.value(bytes, threshold) == dither(bytes & 0xff, from, to, threshold)
    }
  }

  claim result.dithers(from, to) and looks_up_byte(result.stages[0])

  stages: List<Stage> = [Stage { action: :dither_table(lookup), from: 8, to: 8 }]
  proof dithered_rightly(stages, from, to)
  Conversion { method: :pixel_table, stages }
}

fn mixes(from: Format, palette: Palette) -> DitherTable {
  proved require from.depth <= 8
  claim every bytes: u32, threshold: Threshold {
    if bytes & 0xff < 1 << from.depth {
      result.value(bytes, threshold) == mix_of(bytes & 0xff, from, palette)[threshold / 4]
    }
  }

  rows = List.filled_by(1 << from.depth, value => mix_of(u32(value), from, palette))
  DitherTable(List.filled_by(16 * rows.size, at => rows[at / 16][at % 16]), row_bits: 4)
}

fn dithered_values(from: Format, to: Format) -> DitherTable {
  proved require from.depth < 8, to.depth <= 8
  claim every bytes: u32, threshold: Threshold {
    if bytes & 0xff < 1 << from.depth {
      result.value(bytes, threshold) == dither(bytes & 0xff, from, to, threshold)
    }
  }

  entries = List.filled_by(64 << from.depth, at => u8(dither(u32(at / 64), from, to, at % 64)))
  DitherTable(entries, row_bits: 6)
}

fn by_arithmetic(from: Format, to: Format) -> Conversion {
  proved require from != to, can_dither(from, to), colors_of(from) is not :indexed(_)
  proved require from.depth > 8 or colors_of(to) is not :indexed(_)
  claim result.dithers(from, to)

  prove every levels: Levels { color_in(search_channels.pack(levels)) == levels.color() }

  match (colors_of(from), colors_of(to)) {
    (:rgb(source), :rgb(target)) => by_channels(rgb_to_rgb(source, target), from, to)
    (:gray(source), :rgb(target)) => by_channels(gray_to_rgb(source, target), from, to)
    (:gray(source), :gray(target)) => by_channels(gray_to_gray(source, target), from, to)
    (:rgb(source), :gray(target)) => by_dithered_luma(source, target, from, to)
    (:rgb(source), :indexed(palette)) if is_all_gray(palette) =>
      by_way_of_gray(source, palette, from, to, dithers: true)
    (:rgb(source), :indexed(palette)) =>
      by_mixing(rgb_to_rgb(source, search_channels), palette, from, to)
    (:gray(source), :indexed(palette)) =>
      by_mixing(gray_to_rgb(source, search_channels), palette, from, to)
    (:indexed(_), _) => panic("an index is looked up first")
  }
}

fn by_channels(routes: Routes, from: Format, to: Format) -> Conversion {
  proved require from != to
  proved require every value: u32, threshold: Threshold {
    routes.dithered_value(value, threshold) == dither(value, from, to, threshold)
  }

  claim result.dithers(from, to)

  Conversion {
    method: :shifts,
    stages: dithering_words(:channel_dither(ChannelDither(routes)), from, to),
  }
}

fn by_dithered_luma(source: Rgb, target: Gray, from: Format, to: Format) -> Conversion {
  proved require colors_of(from) == :rgb(source),
    colors_of(to) == :gray(target),
    can_dither(from, to)
  claim result.dithers(from, to)

  Conversion {
    method: :luma,
    stages: dithering_words(:gray_dither(GrayDither(source, target)), from, to),
  }
}

fn dithering_words(take action: Action, from: Format, to: Format) -> List<Stage> {
  proved require from != to, action is :channel_dither(_) | :gray_dither(_)
  proved require every value: u32, threshold: Threshold {
    action.value(value, threshold) == dither(value, from, to, threshold)
  }

  claim convert_between(result, max(from.depth, 8), max(to.depth, 8))
    and convert_rightly(result, from, to, dithers: true)

  prove every value: u32, threshold: Threshold {
    dither(value, from, to, threshold) <= largest_value(packing_of(to).depth)
  } by {
    dither_fits(value, from, to, threshold)
  }

  stages = by_words(action, packing_of(from), packing_of(to))
  proof dithered_rightly(stages, from, to)
  stages
}

fn by_mixing(routes: Routes, palette: Palette, from: Format, to: Format) -> Conversion {
  proved require from.depth > 8, colors_of(to) == :indexed(palette), routes.fit(from.depth, 32)
  proved require every value: u32 {
    mixing.mix(palette, color_in(routes.value(value))) == mix_of(value, from, palette)
  }

  claim result.dithers(from, to)

  var stages = shifting(routes, packing_of(from), word)
  stages.push(Stage { action: :mixer(Mixer(palette)), from: 32, to: 8 })
  proof dithered_rightly(stages, from, to)
  Conversion { method: :palette_search, stages }
}
