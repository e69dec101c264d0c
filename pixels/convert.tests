const rgb565 = Format.rgb(16, 0xf800, 0x07e0, 0x001f)
const argb8888 = Format.rgb(32, 0xff_0000, 0xff00, 0xff, alpha: 0xff00_0000)
const orange = Color { red: 255, green: 128, blue: 0 }

test "channels are widened and narrowed, and a missing alpha is opaque" {
  expect convert(0xfc00, rgb565, argb8888) == 0xffff_8200
  expect convert(0x00ff_8307, argb8888, rgb565) == 0xfc00
  expect rgb565.value_of(orange) == 0xfc00
  expect rgb565.color_of(0xfc00) == Color { ..orange, green: 130 }
}

test "grays spread to every channel, and colors become their brightness" {
  expect convert(0b10, Format.gray(2), argb8888) == 0xffaa_aaaa
  expect convert(0xff00_ff00, argb8888, Format.gray(8)) == 150
  expect convert(0x12_3456, Format.gray(24), Format.gray(32)) == 0x1234_5612
}

test "an index is kept if the other palette has the same color there" {
  small = Format.indexed(2, [black, orange, orange])
  expect convert(2, small, Format.indexed(8, [black, orange, orange, black])) == 2
  expect convert(2, small, Format.indexed(8, [black, orange, black, orange])) == 1
}

test "an index that the palette lacks is black" {
  expect Format.indexed(4, [orange]).color_of(9) == black
}
