// Copies to palettes that were worked out by hand. Colors are 0xAARRGGBB.

import blitter { Format, Plan, Surface, argb8888 }
import ../layouts { web_colors }
import ../pictures { black, clear, palette_format, red, updated, white }

// The indexes that 8 x 8 of one value become, row by row.
fn indexes(value: u32, palette: [u32], dither: Bool, from: Format = argb8888) -> List<u8> {
  target = Surface(palette_format(8, palette), 8, 8)
  updated(Plan(Surface(from, 8, 8), target, dither: dither), value)
}

// Each entry that a dithered value gets, and how many of the 64 pixels have it.
fn mixed(value: u32, palette: [u32]) -> List<(u8, Int)> {
  indexes(value, palette, dither: true).sorted().chunks_by(i => i).map(run => (run[0], run.size))
}

test "dithering leaves a clear pixel clear" {
  web = web_colors().map(color => argb8888.value_of(color))
  expect mixed(0x00ff_ffff, [clear, black, white]) == [(0, 64)]
  expect mixed(0x00ff_ffff, [clear] + web) == [(0, 64)]
  expect mixed(clear, [0x00ff_00ff, black, white, red]) == [(0, 64)]
}

test "dithering makes no holes in an opaque color" {
  expect mixed(0xff80_8080, [clear, black, white]) == [(1, 32), (2, 32)]
  expect mixed(0xff00_00ff, [0x00ff_00ff, black, white, red]) == [(1, 44), (2, 20)]
  expect mixed(0xffff_00ff, [0x00ff_00ff, black, white, red]) == [(2, 32), (3, 32)]
}

test "a translucent color is mixed from the entries that have its nearest one's alpha" {
  expect mixed(0x80c0_c0c0, [clear, black, white, 0x80ff_ffff]) == [(3, 64)]
}

// The entry that a value gets without dithering, which has to be the same for all 64 pixels.
fn matched(value: u32, palette: [u32]) -> u8? {
  all = indexes(value, palette, dither: false)
  if all.all(index => index == all[0]) { all[0] } else { none }
}

test "a clear pixel stays clear, though a visible entry is nearer" {
  palette = [clear, black, white, 0x80ff_ffff]
  expect matched(0x00ff_ffff, palette) == 0
  expect mixed(0x00ff_ffff, palette) == [(0, 64)]
}

test "a clear pixel gets the nearest clear entry, and is mixed from those" {
  palette = [clear, 0x10c0_c0c0, 0x00ff_ffff]
  expect matched(0x00c0_c0c0, palette) == 2
  expect mixed(0x00c0_c0c0, palette) == [(0, 16), (2, 48)]
}

test "the first of two equally near clear entries wins" {
  expect matched(0x0080_0000, [0x0180_0000, 0x00c0_0000, 0x0040_0000]) == 1
}

test "every entry competes if the pixel isn't clear, or no entry is" {
  expect matched(0x80c0_c0c0, [clear, black, white, 0x80ff_ffff]) == 3
  expect matched(0x01ff_ffff, [clear, black, white, 0x80ff_ffff]) == 3
  expect matched(0x0100_0000, [clear, black, white, 0x80ff_ffff]) == 0
  expect matched(0x00ff_ffff, [black, white, 0x80ff_ffff]) == 2
}

test "a deeper alpha is clear if its top 8 bits are" {
  (from, palette) = (Format.gray(32, 0xffff, alpha: 0xffff_0000), [clear, 0x80ff_ffff])
  dither = each(false, true)
  expect indexes(0x00ff_ffff, palette, dither, from) == [0; 64]
  expect indexes(0x0100_ffff, palette, dither, from) == [1; 64]
}

test "an index that its palette lacks is matched as opaque black" {
  (from, palette) = (palette_format(8, [red]), [clear, white, black, red])
  dither = each(false, true)
  expect indexes(0, palette, dither, from) == [3; 64]
  expect indexes(9, palette, dither, from) == [2; 64]
}

const green: u32 = 0xff00_ff00
const blue: u32 = 0xff00_00ff
const magenta: u32 = 0xffff_00ff

test "a palette of black and white goes by a color's gray" {
  palette = [white, black]
  expect matched(green, palette) == 0
  expect matched(magenta, palette) == 1 and matched(blue, palette) == 1
  expect mixed(green, palette) == [(0, 36), (1, 28)]
  expect mixed(magenta, palette) == [(0, 28), (1, 36)]
  expect mixed(blue, palette) == [(0, 8), (1, 56)]
  expect indexes(green, palette, dither: true)[..16]
    == [1, 0, 1, 0, 1, 0, 1, 0, 0, 1, 0, 1, 0, 1, 0, 1]
}

test "so does a palette of four grays" {
  palette = [white, 0xffaa_aaaa, 0xff55_5555, black]
  expect [green, red, blue].filter_map(color => matched(color, palette)) == [1, 2, 3]
  expect mixed(green, palette) == [(1, 48), (2, 16)]
}

test "and one whose grays have different alphas" {
  palette = [white, black, 0x00ff_ffff, clear]
  expect matched(green, palette) == 0 and matched(0x0000_ff00, palette) == 2
  expect mixed(green, palette) == [(0, 36), (1, 28)]
  expect mixed(0x0000_ff00, palette) == [(2, 36), (3, 28)]
}

test "a palette with any other color doesn't, even if that color is clear" {
  palette = [white, black, each(red, 0x00ff_0000)]
  expect matched(green, palette) == 1
  expect mixed(green, palette) == [(0, 20), (1, 44)]
}
