// One channel of a pixel, such as its red, and how its values are widened and narrowed.

// A channel's value at the full width of 32 bits. Every conversion passes through one of these.
pub type Level = u32

pub const full: Level = 0xffff_ffff

type BitCount = Int where 0 <= it <= 32

// A run of bits in a pixel. One with no bits stands for a channel that the format doesn't have.
pub data Channel { shift: BitCount, width: BitCount } where shift + width <= 32

// Whether a mask has no gap. Adding one to the bits up to its lowest then clears all of it.
pub spec fn is_run(mask: u32) -> Bool { ((mask | (mask -% 1)) +% 1) & mask == 0 }

// Returns none if the mask's bits aren't all next to each other.
pub fn Channel.of_mask(mask: u32) -> Channel? {
  claim (result is not none) == is_run(mask) by bits
  claim if result is some(channel) { channel.mask() == mask }

  shift = if mask == 0 { 0 } else { mask.trailing_zeros() }
  channel = Channel { shift, width: (mask >> shift).bit_width() }
  if channel.mask() == mask { channel } else { none }
}

pub fn Channel.mask(self) -> u32 { u32.wrap(((u64(1) << @width) - 1) << @shift) }

pub spec fn Channel.fits(self, depth: Int) -> Bool { @shift + @width <= depth }

pub fn Channel.is_apart(self, other: Channel) -> Bool { @mask() & other.mask() == 0 }

// Widens this channel of a pixel by repeating its bits, so that zero stays zero and full stays
// full. A missing channel is zero.
pub fn Channel.level(self, pixel: u32) -> Level {
  var level = u32.wrap(u64(pixel & @mask()) << (32 - @shift - @width))
  for doublings in 0..5 {
    filled = @width << doublings
    if filled < 32 { level |= level >> filled }
  }

  level
}

// Narrows a level by dropping its low bits, and returns a pixel that has only this channel set.
pub fn Channel.place(self, level: Level) -> u32 {
  u32(u64(level) >> (32 - @shift - @width)) & @mask()
}

// A channel that is moved to one with at least as many bits, and then moved back, is unchanged.
pub proof fn widening_is_undone(pixel: u32, small: Channel, large: Channel) {
  require small.width <= large.width
  claim small.place(large.level(large.place(small.level(pixel)))) == pixel & small.mask() by bits
}

// Black stays black and white stays white, at any two widths.
pub proof fn extremes_are_kept(from: Channel, to: Channel) {
  require from.width > 0
  claim to.place(from.level(0)) == 0 by bits
  claim to.place(from.level(from.mask())) == to.mask() by bits
}
