// What it means that a cell lists the nearest entry to each of its colors.

part of search

spec fn cell_of(color: Color) -> Int {
  color.red / 16 * 256 + color.green / 16 * 16 + color.blue / 16
}

spec fn is_listed(indexes: [u8], first: Int, past: Int, index: u8) -> Bool {
  require 0 <= first, past <= indexes.size

  any at in first..past { indexes[at] == index }
}

spec fn lists_cell(indexes: [u8], first: Int, past: Int, palette: Palette, cell: Int) -> Bool {
  opaque
  0 <= first <= past <= indexes.size and every color: Color, index: u8 {
    if cell_of(color) == cell and is_nearest(palette, color, index) {
      is_listed(indexes, first, past, index)
    }
  }
}
