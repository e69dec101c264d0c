// Why an index is dithered to the same value by way of its color.

part of conversion

proof fn looked_up_rightly(first: [Stage], rest: [Stage], from: Format, to: Format) {
  require from != to,
    colors_of(from) is :indexed(_),
    colors_of(to) is not :indexed(_),
    to != color_words
  require convert_rightly(first, from, color_words, dithers: false),
    convert_rightly(rest, color_words, to, dithers: true)
  claim convert_rightly(first + rest, from, to, dithers: true)

  prove every bytes: u32, threshold: Threshold {
    value = packing_of(from).value_in(bytes)
    if value <= largest_value(from.depth) {
      packing_of(to).value_in(value_after(first + rest, bytes, threshold))
        == dither(value, from, to, threshold)
    }
  } by {
    stages_join(first, rest, bytes, threshold)
    palette_is_bytes(packing_of(from).value_in(bytes), from, color_words, to, threshold)
  }
}
