test "a stride has to leave room for a row" {
  expect Surface(Format.gray(1), 9, 2).stride == 2
  expect Surface(Format.gray(24), 3, 2, stride: 8) fails :stride_too_small(9)
  expect Surface(Format.gray(8), -1, 2) fails :bad_size(-1)
  expect Surface(Format.gray(8), 1, Int.max_value()) fails :bad_size(_)
  expect Surface(Format.gray(32), 1 << 30, 1) fails :bad_size(_)
}

test "the last row needs no padding" {
  surface = Surface(Format.gray(4), 3, 2, stride: 16)
  expect surface.min_bytes() == 18 and surface.new_buffer().size == 32
  expect Surface(Format.gray(4), 0, 2, stride: 16).min_bytes() == 0
}

// Sets the second pixel of a row of ones, and returns the row.
fn with_second_pixel(format: Format, value: u32) -> List<u8> {
  surface = Surface(format, 2, 1)
  var buffer = List.filled(surface.min_bytes(), u8(0xff))
  surface.set(edit buffer, 1, 0, value)
  expect surface.get(buffer, 1, 0) == value
  buffer
}

test "pixels are stored in their format's order" {
  expect with_second_pixel(Format.gray(1), 0) == [0b1011_1111]
  expect with_second_pixel(Format.gray(2).with_order(:low_first), 1) == [0b1111_0111]
  expect with_second_pixel(Format.gray(16), 0x1234) == [0xff, 0xff, 0x34, 0x12]
  expect with_second_pixel(Format.gray(24).with_order(:high_first), 0x01_0203)[3..] == [1, 2, 3]
}
