// The bytes of each ready-made format, worked out by hand from its name.

import blitter { Color, Format, Plan, Surface }

// Whether a format stores a color as these bytes, both through `set` and through a copy.
fn stores(format: Format, color: Color, bytes: [u8]) -> Bool {
  pixel = Surface(format, 1, 1)
  var written = pixel.new_buffer(), copied = pixel.new_buffer()
  pixel.set(edit written, 0, 0, format.value_of(color))
  rgba = Surface(Format.rgb(32, 0xff, 0xff00, 0xff_0000, alpha: 0xff00_0000), 1, 1)
  _ = Plan(rgba, pixel).update([color.red, color.green, color.blue, color.alpha], edit copied)
  written == bytes and copied == bytes
}

// A pixel's bytes as they are in memory, with one channel full and the others empty.
fn has_channels(format: Format, red: [u8], green: [u8], blue: [u8], alpha: [u8]) -> Bool {
  clear = Color { red: 0, green: 0, blue: 0, alpha: 0 }
  stores(format, Color { ..clear, red: 255 }, red)
    and stores(format, Color { ..clear, green: 255 }, green)
    and stores(format, Color { ..clear, blue: 255 }, blue)
    and stores(format, Color { ..clear, alpha: 255 }, alpha)
}

test "formats of four bytes" {
  expect has_channels(
    blitter.argb8888,
    [0, 0, 255, 0],
    [0, 255, 0, 0],
    [255, 0, 0, 0],
    [0, 0, 0, 255],
  )
  expect has_channels(
    blitter.abgr8888,
    [255, 0, 0, 0],
    [0, 255, 0, 0],
    [0, 0, 255, 0],
    [0, 0, 0, 255],
  )
  expect has_channels(
    blitter.xrgb8888,
    [0, 0, 255, 0],
    [0, 255, 0, 0],
    [255, 0, 0, 0],
    [0, 0, 0, 0],
  )
  expect has_channels(
    blitter.xrgb2101010,
    [0, 0, 0xf0, 0x3f],
    [0, 0xfc, 0x0f, 0],
    [0xff, 0x03, 0, 0],
    [0, 0, 0, 0],
  )
}

test "formats of three bytes" {
  expect has_channels(blitter.rgb888, [0, 0, 255], [0, 255, 0], [255, 0, 0], [0, 0, 0])
  expect has_channels(blitter.bgr888, [255, 0, 0], [0, 255, 0], [0, 0, 255], [0, 0, 0])
}

test "formats of one or two bytes" {
  expect has_channels(blitter.rgb565, [0, 0xf8], [0xe0, 0x07], [0x1f, 0], [0, 0])
  expect has_channels(blitter.argb1555, [0, 0x7c], [0xe0, 0x03], [0x1f, 0], [0, 0x80])
  expect has_channels(blitter.argb4444, [0, 0x0f], [0xf0, 0], [0x0f, 0], [0, 0xf0])
  expect has_channels(blitter.rgb332, [0b111_000_00], [0b000_111_00], [0b000_000_11], [0])
}

test "grays have their leftmost pixel in the high bits, and no alpha" {
  gray = Color { red: 0xb7, green: 0xb7, blue: 0xb7, alpha: each(0, 255) }
  expect stores(blitter.gray8, gray, [0b1011_0111])
  expect stores(blitter.gray4, gray, [0b1011_0000])
  expect stores(blitter.gray2, gray, [0b1000_0000])
  expect stores(blitter.gray1, gray, [0b1000_0000])
  expect [blitter.gray8, blitter.gray4, blitter.gray2, blitter.gray1].map(format => format.depth)
    == [8, 4, 2, 1]
}
