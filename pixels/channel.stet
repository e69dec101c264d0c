// One channel of a pixel, such as its red, and how its values are widened and narrowed.

part proofs/channel

// A channel's value at the full width of 32 bits. Every conversion passes through one of these.
pub type Level = u32

pub const full: Level = 0xffff_ffff

pub type BitCount = Int where 0 <= it <= 32

// A run of bits in a pixel. One with no bits stands for a channel that the format doesn't have.
pub data Channel { shift: BitCount, width: BitCount } where shift + width <= 32

// Whether a mask has no gap. Adding one to the bits up to its lowest then clears all of it.
pub spec fn is_run(mask: u32) -> Bool { ((mask | (mask -% 1)) +% 1) & mask == 0 }

// Returns none if the mask's bits aren't all next to each other.
pub fn Channel.of_mask(mask: u32) -> Channel? {
  claim (result is not none) == is_run(mask) by bits
  claim if result is some(channel) { channel.mask() == mask }

  shift = if mask == 0 { 0 } else { mask.trailing_zeros() }
  channel = Channel { shift, width: (mask >> shift).bit_width() }
  if channel.mask() == mask { channel } else { none }
}

pub fn Channel.mask(self) -> u32 { u32.wrap(((u64(1) << @width) - 1) << @shift) }

pub spec fn Channel.fits(self, depth: Int) -> Bool { @shift + @width <= depth }

pub fn Channel.is_apart(self, other: Channel) -> Bool { @mask() & other.mask() == 0 }

// Widens this channel of a pixel by repeating its bits, so that zero stays zero and full stays
// full. A missing channel is zero.
pub fn Channel.level(self, pixel: u32) -> Level {
  var level = u32.wrap(u64(pixel & @mask()) << (32 - @shift - @width))
  for doublings in 0..5 {
    filled = @width << doublings
    if filled < 32 { level |= level >> filled }
  }

  level
}

// Narrows a level by dropping its low bits, and returns a pixel that has only this channel set.
pub fn Channel.place(self, level: Level) -> u32 {
  u32(u64(level) >> (32 - @shift - @width)) & @mask()
}

// A place's number in the dithering pattern. The lower it is, the sooner a value is rounded up.
pub type Threshold = Int where 0 <= it < 64

// Whether a value of this many bits loses some, but not all, in this channel.
pub fn Channel.narrows(self, bits: BitCount) -> Bool { 0 < @width < bits }

// Like `place`, but dithers a level that was widened from more bits than this channel has.
pub fn Channel.dither(self, level: Level, bits: BitCount, threshold: Threshold) -> u32 {
  claim never panics
  claim result & @mask() == result

  if not @narrows(bits) { return @place(level) }
  narrowed(level >> (32 - bits), bits, @width, threshold) <<% @shift
}

// Chooses between the two narrow values whose widened forms are on either side of a value.
pub fn narrowed(value: u32, from: BitCount, to: BitCount, threshold: Threshold) -> u32 {
  require 0 < to < from, value < 1 << from
  claim never panics
  claim result < 1 << to
  claim every narrow: u32 {
    if narrow < 1 << to and widened(narrow, to, from) == value { result == narrow }
  }

  claim every narrow: u32 {
    if narrow < (1 << to) - 1 {
      (a, b) = (widened(narrow, to, from), widened(narrow + 1, to, from))
      if a < value < b {
        result == narrow + Int(128 * (value - a) > (2 * threshold + 1) * (b - a))
      }
    }
  }

  // Dithering never strays by more than a step from what dropping the low bits gives.
  claim -1 <= result - (value >> (from - to)) <= 1

  dropped = value >> (from - to)
  proof has_neighbors(value, from, to)
  prove every narrow: u32 {
    if narrow < 1 << to {
      (narrow >= dropped or widened(narrow, to, from) < value)
        and (narrow <= dropped or widened(narrow, to, from) > value)
    }
  } by {
    widened_keeps_order(narrow, value, to, from)
  }

  if widened(dropped, to, from) == value { return dropped }
  below = if widened(dropped, to, from) < value { dropped } else { dropped - 1 }
  (a, b) = (Int(widened(below, to, from)), Int(widened(below + 1, to, from)))
  if 128 * (value - a) > (2 * threshold + 1) * (b - a) { below + 1 } else { below }
}

pub fn widened(value: u32, from: BitCount, to: BitCount) -> u32 {
  Channel { shift: 0, width: to }.place(Channel { shift: 0, width: from }.level(value))
}
