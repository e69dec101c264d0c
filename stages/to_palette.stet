// Chooses the inner loops for a target that has a palette.

part of conversion

fn to_palette(palette: Palette, from: Format, to: Format, dithers: Bool) -> Conversion {
  proved require from != to, colors_of(to) == :indexed(palette)
  claim result.is_right(from, to, dithers)

  // A palette of grays goes by a color's gray. A table has that built in, but a search doesn't.
  conversion = if from.depth > 8 and colors_of(from) is :rgb(source) and is_all_gray(palette) {
    by_way_of_gray(source, palette, from, to, dithers)
  } else {
    straight_to_palette(palette, from, to, dithers)
  }

  // Without thresholds, 16 bits have few enough values to convert them all now.
  if from.depth == 16 and not dithers {
    return Conversion { method: :pixel_table, stages: [tabulated(conversion.stages)] }
  }

  conversion
}

// Converts colors to a gray format, whose pixels then go to the palette like any others.
fn by_way_of_gray(
  source: Rgb,
  palette: Palette,
  from: Format,
  to: Format,
  dithers: Bool,
) -> Conversion {
  proved require from.depth > 8, colors_of(from) == :rgb(source)
  proved require colors_of(to) == :indexed(palette), is_all_gray(palette)
  claim result.is_right(from, to, dithers)

  middle = if alpha_counts(source.alpha, palette) { gray_words } else { gray_bytes }
  :gray(gray) = colors_of(middle) else panic("both formats are gray")
  first = by_luma(source, gray, from, middle, dithers: false).stages
  rest = straight_to_palette(palette, middle, to, dithers).stages
  proof grayed_rightly(first, rest, from, middle, to, dithers)
  Conversion { method: :palette_search, stages: first + rest }
}

const gray_bytes = Format.gray(8)
const gray_words = Format.gray(32, 0xff, alpha: 0xff00_0000)

// If every entry has the same alpha, a pixel's alpha is equally far from them all.
fn alpha_counts(alpha: Channel, palette: Palette) -> Bool {
  alpha.width > 0 and palette.any(entry => entry.alpha != palette[0].alpha)
}

// Pixels of up to 8 bits are looked up, and deeper ones are compared with the palette's entries.
fn straight_to_palette(palette: Palette, from: Format, to: Format, dithers: Bool) -> Conversion {
  proved require from != to, colors_of(to) == :indexed(palette)
  proved require from.depth <= 8 or goes_by_own_color(from, palette)
  claim result.is_right(from, to, dithers)
  claim from.depth != 8 or looks_up_byte(result.stages[0])

  if from.depth <= 8 {
    if dithers { by_dither_table(mixes(from, palette), from, to) } else { by_table(from, to) }
  } else {
    if dithers { by_mixing_entries(palette, from, to) } else { by_nearest_entry(palette, from, to) }
  }
}

fn by_nearest_entry(palette: Palette, from: Format, to: Format) -> Conversion {
  proved require from.depth > 8, colors_of(to) == :indexed(palette)
  proved require goes_by_own_color(from, palette)
  claim result.is_right(from, to, dithers: false)

  (input, routes) = (packing_of(from), routes_between(from, color_words))
  ignores_alpha = not alpha_counts(routes.alpha.0, palette)

  // Pixels such as xrgb8888's already have their channels where a search reads them.
  is_ready = input == word
    and routes.colors.all(((source, target)) => source == target)
    and (ignores_alpha or routes.alpha.0 == routes.alpha.1)
  var stages = if is_ready { List<Stage>() } else { shifting(routes, input, word) }
  action: Action = if ignores_alpha { :octree(Octree(palette)) } else { :search(Search(palette)) }
  prove every bytes: u32, threshold: Threshold {
    action.value(value_after(stages, bytes, threshold), threshold)
      == nearest(palette, color_in(routes.value(input.value_in(bytes))))
  } by {
    routed = routes.value(input.value_in(bytes))
    words_are_values(bytes)
    color_is_routed(routes, input.value_in(bytes))
    if ignores_alpha { alpha_is_ignored(palette, color_in(routed)) }
  }

  stages.push(Stage { action, from: 32, to: 8 })
  proof color_words_are_enough(palette, from, to)
  proof stored_rightly(stages, from, to, dithers: false)
  Conversion { method: :palette_search, stages }
}

fn by_mixing_entries(palette: Palette, from: Format, to: Format) -> Conversion {
  proved require from.depth > 8, colors_of(to) == :indexed(palette)
  proved require goes_by_own_color(from, palette)
  claim result.is_right(from, to, dithers: true)

  var stages = shifting(routes_between(from, color_words), packing_of(from), word)
  stages.push(Stage { action: :mixer(Mixer(palette)), from: 32, to: 8 })

  // Without this step the proof is a long search, which a user's release may give up on.
  prove every bytes: u32, threshold: Threshold {
    color = color_in(convert(packing_of(from).value_in(bytes), from, color_words))
    value_after(stages, bytes, threshold) == mixing.mix(palette, color)[threshold / 4]
  }

  proof color_words_are_enough(palette, from, to)
  proof stored_rightly(stages, from, to, dithers: true)
  Conversion { method: :palette_search, stages }
}

fn mixes(from: Format, palette: Palette) -> DitherTable {
  proved require from.depth <= 8
  claim every bytes: u32, threshold: Threshold {
    if bytes & 0xff < 1 << from.depth {
      result.value(bytes, threshold) == mix_of(bytes & 0xff, from, palette)[threshold / 4]
    }
  }

  rows = List.filled_by(1 << from.depth, value => mix_of(u32(value), from, palette))
  DitherTable(List.filled_by(16 * rows.size, at => rows[at / 16][at % 16]), row_bits: 4)
}

// Returns one lookup that does the work of some stages from 16 bits to 8.
fn tabulated(stages: [Stage]) -> Stage {
  proved require convert_between(stages, 16, 8)

  var pixels = List<u8>()
  for value in 0..large_size {
    invariant pixels.size == 2 * value

    pixels.put_le16(u16(value))
  }

  row = Rows { start: 0, step: 0 }
  for i, stage in stages {
    invariant if i < stages.size { pixels.size == large_size * stages[i].from / 8 }

    var converted = List.filled(large_size * stage.to / 8, u8(0))
    stage.run(pixels, edit converted, Pass { from: row, to: row, width: large_size, height: 1 })
    pixels = converted
  }

  Stage { action: :large_table(LargeTable(pixels)), from: 16, to: 8 }
}
