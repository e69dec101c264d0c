// What one lane of each loop works out, and why that's the color's gray.

part of luma

spec fn ByteLuma.sum_of(self, bytes: u32) -> Int {
  red_weight * byte_of(bytes, @places[0])
    + blue_weight * byte_of(bytes, @places[2])
    + green_weight / 2 * (byte_of(bytes, @places[1]) + byte_of(bytes, @places[3]))
}

pub spec fn ByteLuma.value(self, bytes: u32) -> u32 {
  (u32(257 * @sum_of(bytes)) >> @level_shift) & @level_mask
}

spec fn ByteLuma.is_spread_in(self, places: Vector) -> Bool {
  every j in 0..64 { places[j] == @places[j % 4] + j / 4 % 4 * 4 }
}

spec fn Share.of(self, value: u32) -> u32 { (((value >> @shift) & @mask) *% @repeat) >> @excess }

spec fn sum_of_shares(shares: [Share; 3], count: Int, value: u32) -> u32 {
  require 0 <= count <= 3

  if count == 0 { return 0 }
  sum_of_shares(shares, count - 1, value) +% shares[count - 1].of(value) *% shares[count - 1].weight
}

pub spec fn Luma.value(self, value: u32) -> u32 {
  sum = sum_of_shares(@shares, 3, value)
  @alpha.value(value) | ((((sum & 0xffff_0000) | (sum >> 16)) >> @level_shift) & @level_mask)
}

proof fn byte_is_level(channel: Channel, input: Packing, place: u8, bytes: u32) {
  require channel.fits(input.depth), place_of_byte(channel, input) == place
  claim place < 4
    and channel.level(input.value_in(bytes)) >> 16 == 257 * byte_of(bytes, place) by bits
}

proof fn shift_places_level(channel: Channel, shift: ShiftCount, sum: u32) {
  require channel.width == 0 or shift == channel.mask().leading_zeros()
  claim channel.place(sum) == (sum >> shift) & channel.mask() by bits
  claim channel.width > 16
    or channel.place((sum & 0xffff_0000) | (sum >> 16)) == channel.place(sum) by bits
  claim channel.width > 0 or channel.place(sum) == 0 by bits
}

proof fn bytes_give_gray(luma: ByteLuma, from: Rgb, input: Packing, to: Gray, bytes: u32) {
  require from.fits(input.depth),
    to.level.width <= 8,
    to.alpha.width == 0,
    luma.places[3] == luma.places[1]
  require place_of_byte(from.red, input) == luma.places[0],
    place_of_byte(from.green, input) == luma.places[1],
    place_of_byte(from.blue, input) == luma.places[2]
  require luma.level_mask == to.level.mask(), luma.level_shift == to.level.mask().leading_zeros()
  claim luma.value(bytes) == gray_of(input.value_in(bytes), from, to)

  byte_is_level(from.red, input, luma.places[0], bytes)
  byte_is_level(from.green, input, luma.places[1], bytes)
  byte_is_level(from.blue, input, luma.places[2], bytes)
  shift_places_level(to.level, luma.level_shift, u32(257 * luma.sum_of(bytes)))
  prove every level: u32 { to.alpha.place(level) == 0 } by {
    shift_places_level(to.alpha, 0, level)
  }

  unfold gray_of
}

proof fn share_repeats(share: Share, channel: Channel, value: u32) {
  spec width = min(channel.width, 16)

  require width > 0,
    share.shift == channel.shift + channel.width - width,
    share.mask == (1 << width) - 1
  require share.excess == 16.round_up(width) - 16,
    share.repeat == ((1 << 16.round_up(width)) - 1) / share.mask

  claim share.of(value) == channel.level(value) >> 16

  bits = (value >> share.shift) & u32((1 << width) - 1)
  prove share.of(value) == repeated(bits, width) by { cases width }
  multiplying_repeats(channel, value)
}

proof fn multiplying_repeats(channel: Channel, value: u32) {
  spec width = min(channel.width, 16)

  require width > 0

  claim repeated((value >> (channel.shift + channel.width - width)) & u32((1 << width) - 1), width)
    == channel.level(value) >> 16 by bits
}

// A proof by bits can only multiply by a constant, so this has each width's.
spec fn repeated(bits: u32, width: Int) -> u32 {
  match width {
    1 => (bits *% 0xffff) >> 0
    2 => (bits *% 0x5555) >> 0
    3 => (bits *% 0x9249) >> 2
    4 => (bits *% 0x1111) >> 0
    5 => (bits *% 0x8421) >> 4
    6 => (bits *% 0x1041) >> 2
    7 => (bits *% 0x4081) >> 5
    8 => (bits *% 0x101) >> 0
    9 => (bits *% 0x201) >> 2
    10 => (bits *% 0x401) >> 4
    11 => (bits *% 0x801) >> 6
    12 => (bits *% 0x1001) >> 8
    13 => (bits *% 0x2001) >> 10
    14 => (bits *% 0x4001) >> 12
    15 => (bits *% 0x8001) >> 14
    else => (bits *% 0x1) >> 0
  }
}

proof fn shares_give_gray(luma: Luma, from: Rgb, to: Gray, value: u32) {
  spec (red, green, blue) = (luma.shares[0], luma.shares[1], luma.shares[2])

  require red.of(value) == from.red.level(value) >> 16, red.weight == red_weight
  require green.of(value) == from.green.level(value) >> 16, green.weight == green_weight
  require blue.of(value) == from.blue.level(value) >> 16, blue.weight == blue_weight
  require luma.level_mask == to.level.mask(),
    to.level.width == 0 or luma.level_shift == to.level.mask().leading_zeros()
  require luma.alpha.value(value)
    == to.alpha.place(if from.alpha.width == 0 { full } else { from.alpha.level(value) })

  claim luma.value(value) == gray_of(value, from, to)

  sum = sum_of_shares(luma.shares, 3, value)
  prove sum
    == red.of(value) * red_weight + green.of(value) * green_weight + blue.of(value) * blue_weight

  shift_places_level(to.level, luma.level_shift, (sum & 0xffff_0000) | (sum >> 16))
  unfold gray_of
}
