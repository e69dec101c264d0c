// The small facts that tie each kind of stage to `convert`.

part of conversion

spec fn are_for_search(routes: Routes) -> Bool {
  routes.colors.size == 3
    and routes.colors[0].1 == search_channels.red
    and routes.colors[1].1 == search_channels.green
    and routes.colors[2].1 == search_channels.blue
    and routes.alpha.1 == search_channels.alpha
}

pub proof fn words_are_values(bytes: u32) {
  claim word.value_in(bytes) == bytes and word.stored(bytes) == bytes
}

pub proof fn stored_is_read(packing: Packing, value: u32) {
  claim packing.value_in(value) <= largest_value(packing.depth) by bits
  claim value > largest_value(packing.depth)
    or packing.value_in(packing.stored(value)) == value by bits
}

proof fn stored_rightly(stages: [Stage], from: Format, to: Format) {
  spec (input, output) = (packing_of(from), packing_of(to))

  require from != to
  require every bytes: u32, threshold: Threshold {
    if input.value_in(bytes) <= largest_value(from.depth) {
      value_after(stages, bytes, threshold)
        == output.stored(convert(input.value_in(bytes), from, to))
    }
  }

  claim convert_rightly(stages, from, to, dithers: false)

  prove every value: u32 {
    output.value_in(output.stored(convert(value, from, to))) == convert(value, from, to)
  } by {
    value_fits(value, from, to)
    stored_is_read(output, convert(value, from, to))
  }
}

proof fn value_is_same(depth: Depth, value: u32) {
  spec all = Channel { shift: 0, width: depth }

  require value <= largest_value(depth)

  claim same_value(depth).value(value) == value

  prove all.place(all.level(value)) == value by bits
}

proof fn color_is_routed(routes: Routes, value: u32) {
  spec color = color_in(routes.value(value))

  require are_for_search(routes)

  claim if routes.alpha.0.width == 0 { color.alpha == 255 }
  claim if routes.alpha.0 == routes.alpha.1 { color.alpha == color_in(value).alpha }
  claim if every (source, target) in routes.colors { source == target } {
    opaque_color(routes.value(value)) == opaque_color(value)
  }

  routes.has_three_colors(value)
  prove search_channels.levels(value).color() == color_in(value) by bits
}

proof fn alpha_is_ignored(palette: Palette, color: Color) {
  spec solid = Color { ..color, alpha: 255 }

  require color.alpha == 255 or every entry in palette { entry.alpha == palette[0].alpha }

  claim nearest(palette, solid) == nearest(palette, color)
}

pub proof fn still_rightly(
  before: [Stage],
  after: [Stage],
  from: Format,
  to: Format,
  dithers: Bool,
) {
  spec output = packing_of(to)

  require convert_rightly(before, from, to, dithers), give_the_same(before, after, output.depth)

  claim convert_rightly(after, from, to, dithers)

  prove every bytes: u32, threshold: Threshold {
    output.value_in(value_after(after, bytes, threshold))
      == output.value_in(value_after(before, bytes, threshold))
  } by {
    high_bytes_are_ignored(
      output,
      value_after(after, bytes, threshold),
      value_after(before, bytes, threshold),
    )
  }
}

proof fn high_bytes_are_ignored(packing: Packing, a: u32, b: u32) {
  require a & largest_value(packing.depth) == b & largest_value(packing.depth)
  claim packing.value_in(a) == packing.value_in(b) by bits
}
