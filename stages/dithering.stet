// Chooses the inner loop for a plan that dithers.

part of conversion

// If no pixel could depend on its place, these are the usual stages.
pub fn Conversion.dithered(from: Format, to: Format) -> Conversion {
  if from == to or not can_dither(from, to) { return Conversion(from, to) }
  match (colors_of(from), colors_of(to)) {
    (:rgb(source), :rgb(target)) => by_channels(rgb_to_rgb(source, target), from, to)
    (:gray(source), :rgb(target)) => by_channels(gray_to_rgb(source, target), from, to)
    (:gray(source), :gray(target)) => by_channels(gray_to_gray(source, target), from, to)
    (:rgb(source), :gray(target)) => by_dithered_luma(source, target, from, to)
    else => Conversion(from, to)
  }
}

fn by_channels(routes: Routes, from: Format, to: Format) -> Conversion {
  stages = by_words(:channel_dither(ChannelDither(routes)), packing_of(from), packing_of(to))
  Conversion { method: :shifts, stages }
}

fn by_dithered_luma(source: Rgb, target: Gray, from: Format, to: Format) -> Conversion {
  stages = by_words(:gray_dither(GrayDither(source, target)), packing_of(from), packing_of(to))
  Conversion { method: :luma, stages }
}
