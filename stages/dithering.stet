// Chooses the inner loop for a plan that dithers.

part of conversion

// If no pixel could depend on its place, these are the usual stages.
pub fn Conversion.dithered(from: Format, to: Format) -> Conversion {
  if from == to or not can_dither(from, to) { return Conversion(from, to) }
  match (colors_of(from), colors_of(to)) {
    (:rgb(source), :rgb(target)) => by_channels(rgb_to_rgb(source, target), from, to)
    (:gray(source), :rgb(target)) => by_channels(gray_to_rgb(source, target), from, to)
    (:gray(source), :gray(target)) => by_channels(gray_to_gray(source, target), from, to)
    (:rgb(source), :gray(target)) => by_dithered_luma(source, target, from, to)
    (:rgb(source), :indexed(palette)) =>
      by_mixing(rgb_to_rgb(source, search_channels), palette, from)
    (:gray(source), :indexed(palette)) =>
      by_mixing(gray_to_rgb(source, search_channels), palette, from)
    else => Conversion(from, to)
  }
}

fn by_channels(routes: Routes, from: Format, to: Format) -> Conversion {
  stages = by_words(:channel_dither(ChannelDither(routes)), packing_of(from), packing_of(to))
  Conversion { method: :shifts, stages }
}

fn by_dithered_luma(source: Rgb, target: Gray, from: Format, to: Format) -> Conversion {
  stages = by_words(:gray_dither(GrayDither(source, target)), packing_of(from), packing_of(to))
  Conversion { method: :luma, stages }
}

fn by_mixing(routes: Routes, palette: Palette, from: Format) -> Conversion {
  var stages = shifting(routes, packing_of(from), word)
  stages.push(Stage { action: :mixer(Mixer(palette)), from: 32, to: 8 })
  Conversion { method: :palette_search, stages }
}
