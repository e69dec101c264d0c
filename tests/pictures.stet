// Makes and reads the small pictures of the cases that were worked out by hand.

import blitter { Format, Plan, Surface, argb8888 }
import codec

// Colors are 0xAARRGGBB.
pub const clear: u32 = 0x0000_0000
pub const black: u32 = 0xff00_0000
pub const white: u32 = 0xffff_ffff
pub const red: u32 = 0xffff_0000

pub fn palette_format(depth: Int, palette: [u32]) -> Format {
  Format.indexed(depth, palette.map(entry => argb8888.color_of(entry)))
}

pub fn filled(surface: Surface, value: u32) -> List<u8> {
  var bytes = surface.new_buffer()
  for y in 0..surface.height {
    for x in 0..surface.width { surface.set(edit bytes, x, y, value) }
  }

  bytes
}

// The target's bytes, after a whole update from a source that is all one value.
pub fn updated(plan: Plan, value: u32) -> List<u8> {
  var bytes = plan.target.new_buffer()
  _ = plan.update(filled(plan.source, value), edit bytes)
  bytes
}

// Each row's bytes, in hex.
pub fn rows(surface: Surface, bytes: [u8]) -> Text {
  bytes.chunks(surface.stride).map(row => codec.hex(row)).join(" ")
}
