const rgb565 = Format.rgb(16, 0xf800, 0x07e0, 0x001f)
const argb8888 = Format.rgb(32, 0xff_0000, 0xff00, 0xff, alpha: 0xff00_0000)
const xrgb8888 = Format.rgb(32, 0xff_0000, 0xff00, 0xff)
const red = Color { red: 255, green: 0, blue: 0 }
const white = Color { red: 255, green: 255, blue: 255 }

// The values that a pixel gets as the threshold rises, and how many thresholds give each.
fn spread(value: u32, from: Format, to: Format) -> List<(u32, Int)> {
  values = List.filled_by(64, threshold => dither(value, from, to, threshold))
  values.chunks_by(given => given).map(run => (run[0], run.size))
}

test "a channel is rounded up at as many thresholds as its value calls for" {
  expect spread(100, Format.gray(8), Format.gray(1)) == [(1, 25), (0, 39)]
  expect spread(0x8408ff, xrgb8888, rgb565) == [(0x805f, 64)]
  expect spread(0x8000_0000, Format.gray(32), Format.gray(1)) == [(1, 32), (0, 32)]
}

test "a tie is rounded down" {
  expect spread(1, Format.gray(16), Format.gray(16, 0x1ff)) == [(0, 64)]
  expect spread(2, Format.gray(16), Format.gray(16, 0x1ff)) == [(1, 1), (0, 63)]
}

test "alpha is never dithered" {
  argb4444 = Format.rgb(16, 0xf00, 0xf0, 0xf, alpha: 0xf000)
  expect spread(0x1919_1919, argb8888, argb4444) == [(0x1222, 30), (0x1111, 34)]
}

test "a color's gray is dithered, unless the color is exactly one of the grays" {
  expect spread(0xff_0000, xrgb8888, Format.gray(2)) == [(1, 57), (0, 7)]
  expect spread(0x1082, rgb565, Format.gray(4)) == [(1, 64)]
  expect spread(0x1083, rgb565, Format.gray(4)) == [(2, 1), (1, 63)]
}

test "a color whose channels have fewer bits than the gray is never exactly that gray" {
  expect spread(0x0841, rgb565, Format.gray(8)) == [(9, 9), (8, 55)]
}

test "a color is mixed from a palette's entries, darkest first" {
  inks = Format.indexed(2, [white, black, red])
  expect spread(0xff_0000, xrgb8888, inks) == [(2, 64)]
  expect spread(0xc0_4040, xrgb8888, inks) == [(1, 16), (2, 32), (0, 16)]
  expect spread(0x00_ff00, xrgb8888, inks) == [(1, 44), (0, 20)]
}

test "a dithered index is kept if the other palette has the same color there" {
  small = Format.indexed(2, [black, red, red])
  expect spread(2, small, Format.indexed(8, [black, red, red, white])) == [(2, 64)]
  expect spread(2, small, Format.indexed(8, [black, red, white, red])) == [(1, 64)]
}
