// Chooses the inner loops for colors that go to a palette of grays. They're converted to a gray
// format first, and then matched or dithered like any of that format's pixels.

part of conversion

const gray_bytes = Format.gray(8)
const gray_words = Format.gray(32, 0xff, alpha: 0xff00_0000)

fn by_way_of_gray(
  source: Rgb,
  palette: Palette,
  from: Format,
  to: Format,
  dithers: Bool,
) -> Conversion {
  proved require from.depth > 8, colors_of(from) == :rgb(source)
  proved require colors_of(to) == :indexed(palette), is_all_gray(palette)
  claim convert_between(result.stages, from.depth, 8)
    and convert_rightly(result.stages, from, to, dithers)

  keeps_alpha = alpha_counts(source.alpha, palette)
  middle = if keeps_alpha { gray_words } else { gray_bytes }
  :gray(gray) = colors_of(middle) else panic("both formats are gray")
  routes = gray_to_rgb(gray, search_channels)
  prove every value: u32 {
    color_in(routes.value(value)) == gray.levels(value).color_for(palette)
  } by {
    gray_is_routed(gray, palette, value)
  }

  first = by_luma(source, gray, from, middle).stages
  rest = match (keeps_alpha, dithers) {
    (false, false) => lookup(middle, to)
    (false, true) => by_table(mixes(middle, palette), middle, to).stages
    (true, false) => by_search(routes, palette, middle, to).stages
    (true, true) => by_mixing(routes, palette, middle, to).stages
  }

  proof grayed_rightly(first, rest, from, middle, to, dithers)
  if dithers {
    Conversion { method: :palette_search, stages: first + rest }
  } else {
    matching(first + rest, from, to)
  }
}
