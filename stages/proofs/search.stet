// What it means that a cell lists the nearest entry to each of its colors.

part of search

spec fn cell_of(color: Color) -> Int {
  color.red / 16 * 256 + color.green / 16 * 16 + color.blue / 16
}

spec fn Batch.has_entry(self, palette: Palette, lane: Int) -> Bool {
  require 0 <= lane < lanes

  @indexes[lane] < palette.size and color_in(@colors[lane]) == palette[@indexes[lane]]
}

spec fn Batch.is_from(self, palette: Palette) -> Bool {
  every k in 0..lanes { @has_entry(palette, k) }
}

spec fn is_listed(batches: [Batch], first: Int, past: Int, index: u8) -> Bool {
  require 0 <= first, past <= batches.size

  any at in first..past { batches[at].indexes.has(index) }
}

spec fn lists_cell(batches: [Batch], first: Int, past: Int, palette: Palette, cell: Int) -> Bool {
  opaque
  0 <= first <= past <= batches.size and every color: Color, index: u8 {
    if cell_of(color) == cell and is_nearest(palette, color, index) {
      is_listed(batches, first, past, index)
    }
  }
}
