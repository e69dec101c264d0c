// How a pixel is stored, and what color each of its values stands for.

part convert, dither, promises, round_trip, proofs/masks, proofs/round_trip, proofs/rules

import ./channel {
  BitCount, Channel, Level, Threshold, full, is_run, dithering_undoes_widening, widening_is_undone,
}
import ./color { Color, Levels, Palette, nearest, nearest_keeps_order }
import ./mixing { mix }

// The number of bits in a pixel.
pub type Depth = Int where it is 1 | 2 | 4 | 8 | 16 | 24 | 32

// For pixels of several bytes, this says which byte comes first. For pixels that share a byte, it
// says which end of the byte has the leftmost one.
pub type Order = low_first | high_first

pub data Rgb { red: Channel, green: Channel, blue: Channel, alpha: Channel }
  where red.is_apart(green)
    and red.is_apart(blue)
    and red.is_apart(alpha)
    and green.is_apart(blue)
    and green.is_apart(alpha)
    and blue.is_apart(alpha)

pub data Gray { level: Channel, alpha: Channel } where level.is_apart(alpha)
pub type Colors = rgb(Rgb) | gray(Gray) | indexed(Palette)

pub type Format { pub readonly depth: Depth, pub readonly order: Order, colors: Colors }
  claim @colors.fit(@depth)

// Whether every color's value has at most this many bits.
spec fn Colors.fit(self, depth: Depth) -> Bool {
  match self {
    :rgb(rgb) => rgb.fits(depth)
    :gray(gray) => gray.fits(depth)
    :indexed(palette) => depth <= 8 and palette.size <= 1 << depth
  }
}

pub spec fn Rgb.fits(self, depth: Int) -> Bool {
  @red.fits(depth) and @green.fits(depth) and @blue.fits(depth) and @alpha.fits(depth)
}

pub spec fn Gray.fits(self, depth: Int) -> Bool { @level.fits(depth) and @alpha.fits(depth) }

pub type FormatError =
  | unsupported_depth(Int)
  | mask_has_gap(u32)
  | mask_outside_pixel(u32)
  | masks_overlap
  | no_channels
  | palette_too_deep(Int)
  | bad_palette_size(Int)

FormatError is Shown {
  fn text(self) -> Text {
    match self {
      :unsupported_depth(depth) => "a pixel has 1, 2, 4, 8, 16, 24 or 32 bits, and not {depth}"
      :mask_has_gap(mask) => "the bits of mask 0x{mask.hex(1)} aren't all next to each other"
      :mask_outside_pixel(mask) => "mask 0x{mask.hex(1)} doesn't fit in the pixel"
      :masks_overlap => "two masks have a bit in common"
      :no_channels => "every mask is empty"
      :palette_too_deep(depth) => "a palette's index has at most 8 bits, and not {depth}"
      :bad_palette_size(size) => "a palette has from 1 to 2^depth colors, and not {size}"
    }
  }
}

// Whether these can be the masks of a pixel that has this many bits.
spec fn are_masks(depth: Int, a: u32, b: u32, c: u32, d: u32) -> Bool {
  depth is 1 | 2 | 4 | 8 | 16 | 24 | 32
    and 0 < max(max(a, b), max(c, d)) < 1 << depth
    and is_run(a)
    and is_run(b)
    and is_run(c)
    and is_run(d)
    and a & b == 0
    and (a | b) & c == 0
    and (a | b | c) & d == 0
}

// A format with a mask for each channel. A mask of 0 leaves its channel out.
pub fn Format.rgb(depth: Int, red: u32, green: u32, blue: u32, alpha: u32 = 0) -> Format
    fails FormatError {
  claim succeeds == are_masks(depth, red, green, blue, alpha)

  bits = checked_depth(depth)
  check_masks(bits, [red, green, blue, alpha])
  with_usual_order(bits, :rgb(Rgb {
    red: channel_of(red),
    green: channel_of(green),
    blue: channel_of(blue),
    alpha: channel_of(alpha),
  }))
}

// A format of grays, in which 0 is black. By default, the level has every bit that alpha doesn't.
pub fn Format.gray(depth: Int, level: u32? = none, alpha: u32 = 0) -> Format fails FormatError {
  claim if level is some(mask) { succeeds == are_masks(depth, mask, alpha, 0, 0) }
  claim if level is none {
    succeeds
      == (depth is 1 | 2 | 4 | 8 | 16 | 24 | 32
        and are_masks(depth, largest_value(depth) & ~alpha, alpha, 0, 0))
  }

  bits = checked_depth(depth)
  level_mask = level else (largest_value(bits) & ~alpha)
  check_masks(bits, [level_mask, alpha, 0, 0])
  with_usual_order(bits, :gray(Gray { level: channel_of(level_mask), alpha: channel_of(alpha) }))
}

// A format whose pixels are indexes into a palette.
pub fn Format.indexed(depth: Int, palette: [Color]) -> Format fails FormatError {
  claim succeeds == (depth is 1 | 2 | 4 | 8 and 1 <= palette.size <= 1 << depth)

  bits = checked_depth(depth)
  if bits > 8 { fail FormatError.palette_too_deep(depth) }
  if not (1 <= palette.size <= 1 << bits) { fail FormatError.bad_palette_size(palette.size) }
  with_usual_order(bits, :indexed(copy palette))
}

// The same format in another order. A pixel of exactly one byte has only one.
pub fn Format.with_order(self, order: Order) -> Format {
  Format { ..self, order: if @depth == 8 { @order } else { order } }
}

// This isn't a method, so that Colors can stay out of the package's interface.
pub fn colors_of(format: Format) -> read Colors { format.colors }

pub fn largest_value(depth: Depth) -> u32 { u32((1 << depth) - 1) }

// Most hardware is little-endian, and yet puts the leftmost pixel in a byte's highest bits.
fn with_usual_order(depth: Depth, take colors: Colors) -> Format {
  proved require colors.fit(depth)

  Format { depth, order: if depth < 8 { :high_first } else { :low_first }, colors }
}

fn checked_depth(depth: Int) -> Depth {
  Depth.of(depth) else fail FormatError.unsupported_depth(depth)
}

fn check_masks(depth: Depth, masks: [u32; 4]) {
  var used = u32(0)
  for mask in masks {
    if mask > largest_value(depth) { fail FormatError.mask_outside_pixel(mask) }
    if mask & used != 0 { fail FormatError.masks_overlap }
    used |= mask
  }

  if used == 0 { fail FormatError.no_channels }
}

fn channel_of(mask: u32) -> Channel {
  claim if succeeds {
    every depth: Depth {
      if mask <= largest_value(depth) { result.fits(depth) }
    }
  }

  Channel.of_mask(mask) else fail FormatError.mask_has_gap(mask)
}
