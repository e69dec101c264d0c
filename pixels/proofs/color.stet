// Why matching grays to a palette of grays keeps them in order.

part of color

// Of two grays with the same alpha, the darker never has the lighter entry.
pub proof fn nearest_keeps_order(palette: Palette, dark: Color, light: Color) {
  spec (a, b) = (palette[nearest(palette, dark)], palette[nearest(palette, light)])

  claim if is_all_gray(palette)
      and dark.is_gray()
      and light.is_gray()
      and dark.alpha == light.alpha
      and dark.green <= light.green {
    a.green <= b.green
  }

  if is_all_gray(palette) and dark.is_gray() and light.is_gray() and dark.alpha == light.alpha {
    // If the two entries were the other way around, swapping them would bring one color nearer.
    prove cost(a, dark) <= cost(b, dark) and cost(b, light) <= cost(a, light)
    crossing_is_further(a.green, b.green, dark.green, light.green)
  }
}

spec fn nearer_by(entry: u8, dark: u8, light: u8) -> Int {
  opaque
  squared_gap(entry, dark) - squared_gap(entry, light)
}

proof fn crossing_is_further(a: u8, b: u8, dark: u8, light: u8) {
  claim a <= b or dark >= light or nearer_by(a, dark, light) > nearer_by(b, dark, light)
}
