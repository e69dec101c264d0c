import ./pass { Rows }

// Few levels, on both sides of the cells' edges, so that ties are common.
const levels: [u8; 8] = [0, 1, 15, 16, 17, 31, 32, 255]
type Pick = Int where 0 <= it < 8

fn color_at(picks: [Pick; 4]) -> Color {
  Color {
    red: levels[picks[0]],
    green: levels[picks[1]],
    blue: levels[picks[2]],
    alpha: levels[picks[3]],
  }
}

test "a search finds what looking at every entry does" (entries: [[Pick; 4]; 6], is_opaque: Bool) {
  palette = entries.map(picks => color_at(picks))
  var colors = List<Color>()
  for i in 0..512 {
    alpha = if is_opaque { 7 } else { i * 5 / 7 % 8 }
    colors.push(color_at([i % 8, i / 8 % 8, i / 64, alpha]))
  }

  from = colors.flat_map(color => [color.blue, color.green, color.red, color.alpha])
  var to = List.filled(512, u8(0))
  rows = Rows { start: 0, step: 0 }
  Search(palette).run(from, edit to, Pass { from: rows, to: rows, width: 512, height: 1 })
  expect to == colors.map(color => nearest(palette, color))
}
