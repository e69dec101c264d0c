// Chooses the inner loop for a target of colors or grays.

part of conversion

fn to_channels(from: Format, to: Format, dithers: Bool) -> Conversion {
  proved require from != to, colors_of(to) is not :indexed(_), not dithers or can_dither(from, to)
  claim result.is_right(from, to, dithers)

  if dithers and from.depth < 8 and to.depth <= 8 {
    return by_dither_table(dithered_values(from, to), from, to)
  }

  if not dithers and from.depth <= 8 and from.depth <= to.depth { return by_table(from, to) }
  match (colors_of(from), colors_of(to)) {
    (:indexed(_), _) if dithers => by_way_of_colors(from, to)
    (:indexed(_), _) => by_table(from, to)
    else => by_arithmetic(from, to, dithers)
  }
}

// Looks up an index's color, and dithers that. A table of all that an index is dithered to could be
// larger than the first-level cache.
fn by_way_of_colors(from: Format, to: Format) -> Conversion {
  proved require colors_of(from) is :indexed(_), colors_of(to) is not :indexed(_)
  proved require can_dither(from, to)
  claim result.is_right(from, to, dithers: true)

  (first, rest) = (by_table(from, color_words), by_arithmetic(color_words, to, dithers: true))
  proof looked_up_rightly(first.stages, rest.stages, from, to)
  Conversion { method: rest.method, stages: first.stages + rest.stages }
}

fn by_arithmetic(from: Format, to: Format, dithers: Bool) -> Conversion {
  proved require from != to, colors_of(from) is not :indexed(_), colors_of(to) is not :indexed(_)
  proved require if dithers { can_dither(from, to) } else { from.depth > 8 or to.depth <= 8 }
  claim result.is_right(from, to, dithers)

  if colors_of(from) is :rgb(source) and colors_of(to) is :gray(target) {
    by_luma(source, target, from, to, dithers)
  } else {
    by_shifts(from, to, dithers)
  }
}

fn by_shifts(from: Format, to: Format, dithers: Bool) -> Conversion {
  proved require from != to, has_routes(from, to), dithers or from.depth > 8 or to.depth <= 8
  claim result.is_right(from, to, dithers)

  routes = routes_between(from, to)
  if dithers {
    return by_dithering_words(:shifts, :channel_dither(ChannelDither(routes)), from, to)
  }

  stages = shifting(routes, packing_of(from), packing_of(to))
  proof stored_rightly(stages, from, to, dithers: false)
  Conversion { method: :shifts, stages }
}

fn by_luma(source: Rgb, target: Gray, from: Format, to: Format, dithers: Bool) -> Conversion {
  proved require colors_of(from) == :rgb(source), colors_of(to) == :gray(target)
  proved require not dithers or can_dither(from, to)
  claim result.is_right(from, to, dithers)

  if dithers {
    return by_dithering_words(:luma, :gray_dither(GrayDither(source, target)), from, to)
  }

  (input, output) = (packing_of(from), packing_of(to))
  prove every value: u32 {
    gray_of(value, source, target) == convert(value, from, to)
      and convert(value, from, to) <= largest_value(output.depth)
  } by {
    value_fits(value, from, to)
  }

  stages: List<Stage> = match ByteLuma.of(source, input, target, output) {
    some(luma) => [Stage { action: :byte_luma(luma), from: input.depth, to: 8 }]
    none => by_words(:luma(Luma(source, target)), input, output)
  }

  proof stored_rightly(stages, from, to, dithers: false)
  Conversion { method: :luma, stages }
}

fn by_dithering_words(method: Method, take action: Action, from: Format, to: Format) -> Conversion {
  proved require from != to, action is :channel_dither(_) | :gray_dither(_)
  proved require every value: u32, threshold: Threshold {
    action.value(value, threshold) == dither(value, from, to, threshold)
  }

  claim result.is_right(from, to, dithers: true)

  prove every value: u32, threshold: Threshold {
    dither(value, from, to, threshold) <= largest_value(packing_of(to).depth)
  } by {
    dither_fits(value, from, to, threshold)
  }

  stages = by_words(action, packing_of(from), packing_of(to))
  proof stored_rightly(stages, from, to, dithers: true)
  Conversion { method, stages }
}

fn dithered_values(from: Format, to: Format) -> DitherTable {
  proved require from.depth < 8, to.depth <= 8
  claim every bytes: u32, threshold: Threshold {
    if bytes & 0xff < 1 << from.depth {
      result.value(bytes, threshold) == dither(bytes & 0xff, from, to, threshold)
    }
  }

  entries = List.filled_by(64 << from.depth, at => u8(dither(u32(at / 64), from, to, at % 64)))
  DitherTable(entries, row_bits: 6)
}
