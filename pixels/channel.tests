const red_of_565 = Channel { shift: 11, width: 5 }
const missing = Channel { shift: 0, width: 0 }

test "bits are repeated to widen, and dropped to narrow" {
  expect red_of_565.level(0b10110_111111_00000) == 0b10110_10110_10110_10110_10110_10110_10
  expect red_of_565.place(0xb7ff_ffff) == 0b10110_000000_00000
  expect Channel { shift: 31, width: 1 }.level(0x8000_0000) == full
  expect Channel { shift: 0, width: 32 }.level(0xabcd_1234) == 0xabcd_1234
}

test "a missing channel reads as zero, and takes no room" {
  expect Channel.of_mask(0) == missing
  expect missing.level(full) == 0 and missing.place(full) == 0
}

test "any run of bits is a channel" (channel: Channel) {
  if channel.width > 0 { expect Channel.of_mask(channel.mask()) == channel }
}

test "a mask with a gap isn't" {
  expect Channel.of_mask(each(0b101, 0x8000_0001, 0xff00_ff00)) is none
}
