// Few levels, on both sides of the cells' edges, so that ties are common.
const levels: [u8; 8] = [0, 1, 15, 16, 17, 31, 32, 255]
type Pick = Int where 0 <= it < 8

fn color_at(picks: [Pick; 4]) -> Color {
  Color {
    red: levels[picks[0]],
    green: levels[picks[1]],
    blue: levels[picks[2]],
    alpha: levels[picks[3]],
  }
}

test "a search finds what looking at every entry does" (entries: [[Pick; 4]; 6], is_opaque: Bool) {
  palette = entries.map(picks => color_at(picks))
  var colors = List<Color>()
  for i in 0..512 {
    alpha = if is_opaque { 7 } else { i * 5 / 7 % 8 }
    colors.push(color_at([i % 8, i / 8 % 8, i / 64, alpha]))
  }

  var values = colors.map(color => [color.blue, color.green, color.red, color.alpha].load_le32(0))
  Search(palette, is_opaque).apply(edit values)
  expect values == colors.map(color => u32(nearest(palette, color)))
}
