import ../pixels/color { nearest }
import ./pass { Rows }

fn agrees(palette: Palette, colors: [Color]) -> Bool {
  var from = List<u8>(), to = List.filled(colors.size, u8(0))
  for color in colors {
    from.extend([color.blue, color.green, color.red, color.green])
  }

  rows = Rows { start: 0, step: 0 }
  Octree(palette).run(from, edit to, Pass { from: rows, to: rows, width: colors.size, height: 1 })
  to == colors.map(color => nearest(palette, color))
}

// Few levels, on both sides of the cells' edges, so that ties are common.
const levels: [u8; 8] = [0, 1, 7, 8, 9, 15, 16, 255]
type Pick = Int where 0 <= it < 8

fn color_at(red: Pick, green: Pick, blue: Pick, alpha: u8 = 255) -> Color {
  Color { red: levels[red], green: levels[green], blue: levels[blue], alpha }
}

test "an octree finds what looking at every entry does" (entries: [[Pick; 4]; 9]) {
  palette = entries.map(picks => color_at(picks[0], picks[1], picks[2], u8(255 - picks[3] / 3)))
  expect agrees(palette, List.filled_by(512, i => color_at(i % 8, i / 8 % 8, i / 64)))
}

test "cells are cut down to single colors where a palette is dense" {
  palette =
    List.filled_by(64, i => Color { red: u8(i % 4), green: u8(i / 4 % 4), blue: u8(i / 16) })
  colors =
    List.filled_by(729, i => Color { red: u8(i % 9), green: u8(i / 9 % 9), blue: u8(i / 81) })
  expect agrees(palette.reversed(), colors)
}

test "a ramp's branches are shared" {
  palette = List.filled_by(256, i => Color { red: u8(i), green: u8(i), blue: u8(i) })
  expect Octree(palette).nodes.size < roots + 1000
  expect agrees(palette, List.filled_by(300, i => Color {
    red: u8(i / 2),
    green: u8(i % 7),
    blue: 9,
  }))
}
