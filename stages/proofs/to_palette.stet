// Why a color gets the same entry by way of `color_words`, or of a gray format.

part of conversion

// Whether a pixel is matched by its own color, and not by its gray. A gray is its own gray.
spec fn goes_by_own_color(from: Format, palette: Palette) -> Bool {
  colors_of(from) is :gray(_) or (colors_of(from) is :rgb(_) and not is_all_gray(palette))
}

spec fn are_for_search(routes: Routes) -> Bool {
  colors_of(color_words) is :rgb(rgb)
    and routes.colors.size == 3
    and routes.colors[0].1 == rgb.red
    and routes.colors[1].1 == rgb.green
    and routes.colors[2].1 == rgb.blue
    and routes.alpha.1 == rgb.alpha
}

proof fn color_words_are_enough(palette: Palette, from: Format, to: Format) {
  require colors_of(to) == :indexed(palette), goes_by_own_color(from, palette)
  claim every value: u32 {
    nearest(palette, color_in(convert(value, from, color_words))) == convert(value, from, to)
  }

  claim every value: u32 {
    mixing.mix(palette, color_in(convert(value, from, color_words))) == mix_of(value, from, palette)
  }

  if colors_of(color_words) is :rgb(rgb) {
    prove every levels: Levels { color_in(rgb.pack(levels)) == levels.color() }
  }
}

proof fn color_is_routed(routes: Routes, value: u32) {
  spec color = color_in(routes.value(value))

  require are_for_search(routes)

  claim if routes.alpha.0.width == 0 { color.alpha == 255 }
  claim if routes.alpha.0 == routes.alpha.1 { color.alpha == color_in(value).alpha }
  claim if every (source, target) in routes.colors { source == target } {
    opaque_color(routes.value(value)) == opaque_color(value)
  }

  routes.has_three_colors(value)
}

proof fn alpha_is_ignored(palette: Palette, color: Color) {
  spec solid = Color { ..color, alpha: 255 }

  require color.alpha == 255 or every entry in palette { entry.alpha == palette[0].alpha }

  claim nearest(palette, solid) == nearest(palette, color)
}

proof fn gray_has_color(levels: Levels, palette: Palette, gray: Gray) {
  spec value = gray.level.place(levels.luma()) | gray.alpha.place(levels.alpha)
  spec color = levels.color_for(palette)

  require is_all_gray(palette), gray.level.width == 8, gray.alpha.width is 0 | 8

  claim gray.levels(value).color_for(palette)
    == if gray.alpha.width == 0 { Color { ..color, alpha: 255 } } else { color }

  gray_stays_apart(gray, gray.level.place(levels.luma()), levels.alpha)
  byte_returns(gray.level, levels.luma(), value)
  byte_returns(gray.alpha, levels.alpha, value)
}

proof fn alpha_is_not_mixed(palette: Palette, color: Color, count: Int) {
  spec solid = Color { ..color, alpha: 255 }

  require 0 <= count <= mixing.picks, nearest(palette, solid) == nearest(palette, color)
  decreases count

  claim mixing.goal_after(palette, solid, count) == mixing.goal_after(palette, color, count)
  claim mixing.ranks_of(palette, solid, count) == mixing.ranks_of(palette, color, count)

  if count > 0 { alpha_is_not_mixed(palette, color, count - 1) }
}

// A color and its gray have the same nearest entry and the same picks.
proof fn gray_is_alike(value: u32, source: Rgb, palette: Palette, gray: Gray, grayed: u32) {
  spec levels = source.levels(value)
  spec (color, seen) = (levels.color_for(palette), gray.levels(grayed).color_for(palette))

  require is_all_gray(palette), gray.level.width == 8
  require gray.alpha.width == if alpha_counts(source.alpha, palette) { 8 } else { 0 }
  require grayed == gray.level.place(levels.luma()) | gray.alpha.place(levels.alpha)

  claim nearest(palette, seen) == nearest(palette, color)
  claim mixing.ranks_of(palette, seen, mixing.picks)
    == mixing.ranks_of(palette, color, mixing.picks)

  gray_has_color(levels, palette, gray)
  if gray.alpha.width == 0 {
    alpha_is_ignored(palette, color)
    alpha_is_not_mixed(palette, color, mixing.picks)
  }
}

spec fn is_gray_route(from: Format, middle: Format, to: Format) -> Bool {
  colors_of(from) is :rgb(source)
    and colors_of(to) is :indexed(palette)
    and is_all_gray(palette)
    and middle == if alpha_counts(source.alpha, palette) { gray_words } else { gray_bytes }
}

proof fn palette_goes_by_color(
  value: u32,
  from: Format,
  to: Format,
  color: Color,
  threshold: Threshold,
) {
  require colors_of(to) is :indexed(palette) and match colors_of(from) {
    :rgb(rgb) => color == rgb.levels(value).color_for(palette)
    :gray(gray) => color == gray.levels(value).color_for(palette)
    :indexed(_) => false
  }

  claim colors_of(to) is :indexed(palette)
    and convert(value, from, to) == nearest(palette, color)
    and dither(value, from, to, threshold)
      == u8.wrap(mixing.ranks_of(palette, color, mixing.picks).sorted()[threshold / 4])
}

proof fn gray_is_enough(
  value: u32,
  from: Format,
  middle: Format,
  to: Format,
  threshold: Threshold,
) {
  spec grayed = convert(value, from, middle)

  require is_gray_route(from, middle, to)

  claim convert(grayed, middle, to) == convert(value, from, to)
  claim dither(grayed, middle, to, threshold) == dither(value, from, to, threshold)

  if colors_of(from) is :rgb(source)
      and colors_of(middle) is :gray(gray)
      and colors_of(to) is :indexed(palette) {
    (color, seen) =
      (source.levels(value).color_for(palette), gray.levels(grayed).color_for(palette))
    gray_is_alike(value, source, palette, gray, grayed)
    palette_goes_by_color(value, from, to, color, threshold)
    palette_goes_by_color(grayed, middle, to, seen, threshold)
  }
}

proof fn grayed_rightly(
  first: [Stage],
  rest: [Stage],
  from: Format,
  middle: Format,
  to: Format,
  dithers: Bool,
) {
  require is_gray_route(from, middle, to)
  require convert_rightly(first, from, middle, dithers: false),
    convert_rightly(rest, middle, to, dithers)
  claim convert_rightly(first + rest, from, to, dithers)

  prove every bytes: u32, threshold: Threshold {
    value = packing_of(from).value_in(bytes)
    if value <= largest_value(from.depth) {
      packing_of(to).value_in(value_after(first + rest, bytes, threshold))
        == if dithers { dither(value, from, to, threshold) } else { convert(value, from, to) }
    }
  } by {
    value = packing_of(from).value_in(bytes)
    stages_join(first, rest, bytes, threshold)
    value_fits(value, from, middle)
    gray_is_enough(value, from, middle, to, threshold)
  }
}
