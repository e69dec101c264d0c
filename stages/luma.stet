// Converts colors to grays, many pixels at once.

part proofs/luma

import cpu/simd
import cpu/simd512
import ../pixels/channel { Channel, full }
import ../pixels/color { Levels, blue_weight, green_weight, red_weight }
import ../pixels/format { Gray, Rgb }
import ./pass { Group, Pass, Vector, add_products, byte_of, map_values }
import ./shifts { ShiftCount, Packing, Routes, Shifts, word }

// What the one-pixel rules make of a color's value.
pub spec fn gray_of(value: u32, from: Rgb, to: Gray) -> u32 {
  opaque
  alpha = if from.alpha.width == 0 { full } else { from.alpha.level(value) }
  levels = Levels {
    red: from.red.level(value),
    green: from.green.level(value),
    blue: from.blue.level(value),
    alpha,
  }

  to.level.place(levels.luma()) | to.alpha.place(alpha)
}

// The usual case, in which each color is a whole byte, and the gray fits in one and has no alpha.
// `places` picks a pixel's red, green, blue and green again. Green is taken twice because half of
// its weight fits in an i16, and then one instruction multiplies two colors and adds them.
pub type ByteLuma { places: [u8; 4], level_mask: u32, level_shift: ShiftCount }
  claim every place in @places { place < 4 }

// Returns none if this isn't that case.
pub fn ByteLuma.of(from: Rgb, input: Packing, to: Gray, output: Packing) -> ByteLuma? {
  proved require from.fits(input.depth), to.fits(output.depth)
  claim if result is some(luma) {
    input.depth >= 24 and output.depth == 8 and every bytes: u32 {
      luma.value(bytes) == gray_of(input.value_in(bytes), from, to)
    }
  }

  if output.depth > 8 or to.alpha.width > 0 { return none }
  green = try place_of_byte(from.green, input)
  luma = ByteLuma {
    places: [try place_of_byte(from.red, input), green, try place_of_byte(from.blue, input), green],
    level_mask: to.level.mask(),
    level_shift: to.level.mask().leading_zeros(),
  }

  prove every bytes: u32 {
    luma.value(bytes) == gray_of(input.value_in(bytes), from, to)
  } by {
    bytes_give_gray(luma, from, input, to, bytes)
  }

  luma
}

fn place_of_byte(channel: Channel, packing: Packing) -> u8? {
  if channel.width != 8 or channel.shift % 8 != 0 { return none }
  u8(packing.place_of(channel.shift) / 8)
}

pub simd fn ByteLuma.run<size>(self, from: [u8], edit to: [u8], pass: Pass) {
  proved require pass.source(size).fits(from.size), pass.target(1).fits(to.size)
  claim never panics
  claim pass.target(1).has_changes(old to, to)

  simd512.enable()
  var places: Vector = [0; 64], shifts: Group = [u32(@level_shift); 16]
  for k in 0..16 {
    invariant every j in 0..4 * k { places[j] == @places[j % 4] + j / 4 % 4 * 4 }

    places.store_le32(4 * k, @places.load_le32(0) +% u32(k % 4) * 0x0404_0404)
  }

  // This is what `apply` needs for its claim.
  prove @is_spread_in(places) and shifts == [u32(@level_shift); 16]
  map_values<size, 1>(from, edit to, pass, group => @apply(places, shifts, group))
}

inline fn ByteLuma.apply(self, places: Vector, shifts: Group, group: Group) -> Group {
  claim never panics
  claim if @is_spread_in(places) and shifts == [u32(@level_shift); 16] {
    every k in 0..16 { result[k] == @value(group[k]) }
  }

  var stored: Vector = [0; 64], even = [i16(0); 32], odd = [i16(0); 32], grays: Group = [0; 16]
  for k in 0..16 {
    invariant every j in 0..4 * k { stored[j] == byte_of(group[j / 4], j % 4) }

    stored.store_le32(4 * k, group[k])
  }

  colors = simd.shuffle_u8x64(stored, places)
  prove if @is_spread_in(places) {
    every j in 0..64 { colors[j] == byte_of(group[j / 4], @places[j % 4]) }
  }

  for k in 0..32 { even[k] = i16(colors.load_le16(2 * k) & 0xff) }
  for k in 0..32 { odd[k] = i16(colors.load_le16(2 * k) >> 8) }
  prove every j in 0..32 { even[j] == colors[2 * j] and odd[j] == colors[2 * j + 1] }

  // Nothing here wraps, since the weights add up to 2^16. 257 widens a byte to 16 bits.
  sums = add_products<16>(even, weights(red_weight, blue_weight))
  greens = add_products<16>(odd, weights(green_weight / 2, green_weight / 2))
  prove every k in 0..16 {
    sums[k] == red_weight * colors[4 * k] + blue_weight * colors[4 * k + 2]
      and greens[k] == green_weight / 2 * (colors[4 * k + 1] + colors[4 * k + 3])
  }

  for k in 0..16 {
    invariant if @is_spread_in(places) and shifts == [u32(@level_shift); 16] {
      every j in 0..k { grays[j] == @value(group[j]) }
    }

    sum = sums[k] +% greens[k]
    prove if @is_spread_in(places) { sum == @sum_of(group[k]) }
    prove (sum <<% 8) +% sum == 257 * sum
    grays[k] = (((sum <<% 8) +% sum) >> Int(shifts[k] & 31)) & @level_mask
  }

  grays
}

inline fn weights(first: u32, second: u32) -> [i16; 32] {
  claim every k in 0..16 { result[2 * k] == first and result[2 * k + 1] == second }

  var pairs = [i16(0); 32]
  for k in 0..32 {
    pairs[k] = i16(if k % 2 == 0 { first } else { second })
  }

  pairs
}

// One channel's share of the brightness. Its highest 16 bits or fewer are taken from the pixel, and
// repeated by a multiplication. The bits past 16 are then dropped.
data Share { shift: ShiftCount, mask: u32, repeat: u32, excess: ShiftCount, weight: u32 }

fn share_of(channel: Channel, weight: u32) -> Share {
  claim result.weight == weight
  claim every value: u32 { result.of(value) == channel.level(value) >> 16 }

  if channel.width == 0 {
    return Share { shift: 0, mask: 0, repeat: 0, excess: 0, weight }
  }

  width = min(channel.width, 16)
  repeated_width = 16.round_up(width)
  mask = u32((1 << width) - 1)
  share = Share {
    shift: channel.shift + channel.width - width,
    mask,
    repeat: u32(((1 << repeated_width) - 1) / mask),
    excess: repeated_width - 16,
    weight,
  }

  prove every value: u32 { share.of(value) == channel.level(value) >> 16 } by {
    share_repeats(share, channel, value)
  }

  share
}

// Any other case, from words to words.
pub type Luma { shares: [Share; 3], level_mask: u32, level_shift: ShiftCount, alpha: Shifts }

pub fn Luma.new(from: Rgb, to: Gray) -> Luma {
  claim every value: u32 { result.value(value) == gray_of(value, from, to) }

  luma = Luma {
    shares: [
      share_of(from.red, red_weight),
      share_of(from.green, green_weight),
      share_of(from.blue, blue_weight),
    ],
    level_mask: to.level.mask(),
    level_shift: if to.level.width == 0 { 0 } else { to.level.mask().leading_zeros() },
    alpha: Shifts(Routes { colors: [], alpha: (from.alpha, to.alpha) }, word, word),
  }

  prove every value: u32 { luma.value(value) == gray_of(value, from, to) } by {
    prove word.value_in(value) == value
    shares_give_gray(luma, from, to, value)
  }

  luma
}

pub simd fn Luma.run(self, from: [u8], edit to: [u8], pass: Pass) {
  proved require pass.source(4).fits(from.size), pass.target(4).fits(to.size)
  claim never panics
  claim pass.target(4).has_changes(old to, to)

  simd512.enable()
  shares = copy @shares
  map_values<4, 4>(from, edit to, pass, group => @apply(shares, group))
}

// For another loop that starts from the colors' grays.
pub inline fn Luma.grays(self, group: Group) -> Group {
  claim never panics
  claim every k in 0..16 { result[k] == @value(group[k]) }

  @apply(@shares, group)
}

// Nothing here wraps, since a share has 16 bits and the weights add up to 2^16. The wrapping
// operators only keep checks out of the vector loop.
inline fn Luma.apply(self, shares: [Share; 3], group: Group) -> Group {
  claim never panics
  claim if shares == @shares {
    every k in 0..16 { result[k] == @value(group[k]) }
  }

  var sums: Group = [0; 16], grays = @alpha.apply(group)
  for i in 0..3 {
    invariant every k in 0..16 { sums[k] == sum_of_shares(shares, i, group[k]) }

    share = shares[i]
    for k in 0..16 {
      widened = ((group[k] >> share.shift) & share.mask) *% share.repeat
      sums[k] +%= (widened >> share.excess) *% share.weight
    }
  }

  for k in 0..16 {
    level = (sums[k] & 0xffff_0000) | (sums[k] >> 16)
    grays[k] |= (level >> @level_shift) & @level_mask
  }

  grays
}
