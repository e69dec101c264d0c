// Makes and reads small pictures, for the tests that don't use the plain version.

import blitter { Color, Format, Plan, Surface, argb8888 }
import codec
import random { Rng }

// Colors are 0xAARRGGBB.
pub const clear: u32 = 0x0000_0000
pub const black: u32 = 0xff00_0000
pub const white: u32 = 0xffff_ffff
pub const red: u32 = 0xffff_0000

pub fn palette_format(depth: Int, palette: [u32]) -> Format {
  Format.indexed(depth, palette.map(entry => argb8888.color_of(entry)))
}

pub fn filled(surface: Surface, value: u32) -> List<u8> {
  var bytes = surface.new_buffer()
  for y in 0..surface.height {
    for x in 0..surface.width { surface.set(edit bytes, x, y, value) }
  }

  bytes
}

// The target's bytes, after a whole update from a source that is all one value.
pub fn updated(plan: Plan, value: u32) -> List<u8> {
  var bytes = plan.target.new_buffer()
  _ = plan.update(filled(plan.source, value), edit bytes)
  bytes
}

// Each row's bytes, in hex.
pub fn rows(surface: Surface, bytes: [u8]) -> Text {
  bytes.chunks(surface.stride).map(row => codec.hex(row)).join(" ")
}

// An 8 x 8 picture of random pixels.
pub fn noise(edit rng: Rng, format: Format) -> List<u8> { rng.bytes(64 * format.depth / 8) }

// The colors that an 8 x 8 picture has after a copy to another format.
pub fn colors_after(picture: [u8], from: Format, to: Format, dither: Bool = false) -> List<Color> {
  plan = Plan(Surface(from, 8, 8), Surface(to, 8, 8), dither: dither)
  var bytes = plan.target.new_buffer()
  _ = plan.update(picture, edit bytes)
  List.filled_by(64, i => to.color_of(plan.target.get(bytes, i % 8, i / 8)))
}
