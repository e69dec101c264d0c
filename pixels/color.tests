const black = Color { red: 0, green: 0, blue: 0 }
const white = Color { red: 255, green: 255, blue: 255 }

test "a color survives being widened to levels" (color: Color) {
  expect color.levels().color() == color
}

test "a gray keeps its brightness" {
  for level in 0..=255 {
    levels = Color { red: u8(level), green: u8(level), blue: u8(level) }.levels()
    expect levels.luma() == levels.red
  }
}

test "green is the brightest primary, and blue the darkest" {
  expect Color { ..black, red: 255 }.levels().luma() >> 24 == 76
  expect Color { ..black, green: 255 }.levels().luma() >> 24 == 150
  expect Color { ..black, blue: 255 }.levels().luma() >> 24 == 29
}

test "the first of two equally near entries wins" {
  expect nearest([white, black, black], black) == 1
  expect nearest([Color { ..black, red: 2 }, black], Color { ..black, red: 1 }) == 0
}

test "transparency matters more than hue" {
  palette = [Color { ..black, alpha: 0 }, white].list()
  expect nearest(palette, black) == 1
  expect nearest(palette, Color { ..white, alpha: 0 }) == 0
}
