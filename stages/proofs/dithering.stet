// The small facts that tie each kind of stage that dithers to `dither`.

part of conversion

// Whether a conversion is what a plan that dithers needs.
spec fn Conversion.dithers(self, from: Format, to: Format) -> Bool {
  convert_between(@stages, max(from.depth, 8), max(to.depth, 8))
    and convert_rightly(@stages, from, to, dithers: true)
}

proof fn dithered_rightly(stages: [Stage], from: Format, to: Format) {
  spec (input, output) = (packing_of(from), packing_of(to))

  require from != to
  require every bytes: u32, threshold: Threshold {
    if input.value_in(bytes) <= largest_value(from.depth) {
      value_after(stages, bytes, threshold)
        == output.stored(dither(input.value_in(bytes), from, to, threshold))
    }
  }

  claim convert_rightly(stages, from, to, dithers: true)

  prove every value: u32, threshold: Threshold {
    output.value_in(output.stored(dither(value, from, to, threshold)))
      == dither(value, from, to, threshold)
  } by {
    dither_fits(value, from, to, threshold)
    stored_is_read(output, dither(value, from, to, threshold))
  }
}

proof fn usual_stages_do(stages: [Stage], from: Format, to: Format) {
  require if from == to {
    stages.is_empty()
  } else {
    not can_dither(from, to) and convert_rightly(stages, from, to, dithers: false)
  }

  claim convert_rightly(stages, from, to, dithers: true)

  prove every value: u32, threshold: Threshold {
    can_dither(from, to) or dither(value, from, to, threshold) == convert(value, from, to)
  } by {
    dithers_nothing(value, from, to, threshold)
  }
}

proof fn stages_join(first: [Stage], rest: [Stage], bytes: u32, threshold: Threshold) {
  decreases rest.size
  claim value_after(first + rest, bytes, threshold)
    == value_after(rest, value_after(first, bytes, threshold), threshold)

  if rest.size > 0 { stages_join(first, rest[..rest.size - 1], bytes, threshold) }
}

proof fn looked_up_rightly(first: [Stage], rest: [Stage], from: Format, to: Format) {
  require from != to,
    colors_of(from) is :indexed(_),
    colors_of(to) is not :indexed(_),
    to != palette_colors
  require convert_rightly(first, from, palette_colors, dithers: false),
    convert_rightly(rest, palette_colors, to, dithers: true)
  claim convert_rightly(first + rest, from, to, dithers: true)

  prove every bytes: u32, threshold: Threshold {
    value = packing_of(from).value_in(bytes)
    if value <= largest_value(from.depth) {
      packing_of(to).value_in(value_after(first + rest, bytes, threshold))
        == dither(value, from, to, threshold)
    }
  } by {
    stages_join(first, rest, bytes, threshold)
    palette_is_bytes(packing_of(from).value_in(bytes), from, palette_colors, to, threshold)
  }
}
