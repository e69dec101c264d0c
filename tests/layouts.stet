// The formats and palettes that several tests use. A format is given as the plain version's layout.

import blitter { Color }
import ./plain { Layout }

// Unlike the package's own rgb565, this one is big-endian, as many panels are.
pub const rgb565 = rgb(16, [0xf800, 0x07e0, 0x1f, 0], is_high_first: true)

pub const argb1555 = rgb(16, [0x7c00, 0x3e0, 0x1f, 0x8000])
pub const argb4444 = rgb(16, [0xf00, 0xf0, 0xf, 0xf000])
pub const rgb666 = rgb(24, [0xfc_0000, 0xfc00, 0xfc, 0])
pub const rgb888 = rgb(24, [0xff_0000, 0xff00, 0xff, 0])
pub const xrgb8888 = rgb(32, [0xff_0000, 0xff00, 0xff, 0])
pub const argb8888 = rgb(32, [0xff_0000, 0xff00, 0xff, 0xff00_0000])

// The masks are red, green, blue and alpha.
pub fn rgb(depth: Int, masks: [u32; 4], is_high_first: Bool = false) -> Layout {
  Layout { depth, is_high_first, kind: :rgb(masks) }
}

// By default, the level has all of the pixel's bits, and the order is the usual one for its depth.
pub fn gray(depth: Int, bits: Int? = none, is_high_first: Bool? = none) -> Layout {
  level = u32((1 << (bits else depth)) - 1)
  Layout { depth, is_high_first: is_high_first else (depth < 8), kind: :gray([level, 0]) }
}

pub fn indexed(depth: Int, take palette: List<Color>) -> Layout {
  Layout { depth, is_high_first: depth < 8, kind: :indexed(palette) }
}

pub fn web_colors() -> List<Color> {
  List.filled_by(216, i => Color {
    red: u8(i / 36 * 51),
    green: u8(i / 6 % 6 * 51),
    blue: u8(i % 6 * 51),
  })
}
