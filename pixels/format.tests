const black = Color { red: 0, green: 0, blue: 0 }

test "masks that can't describe a pixel are refused" {
  expect Format.rgb(each(-8, 0, 3, 15, 64), 1, 2, 4) fails :unsupported_depth(_)
  expect Format.rgb(16, 0xf800, 0x07a0, 0x001f) fails :mask_has_gap(0x07a0)
  expect Format.rgb(16, 0x1f800, 0x07e0, 0x001f) fails :mask_outside_pixel(0x1f800)
  expect Format.rgb(16, 0xf800, 0x07e0, 0x001f, alpha: 0x8000) fails :masks_overlap
  expect Format.rgb(16, 0, 0, 0) fails :no_channels
  expect Format.gray(8, level: 0xff, alpha: 1) fails :masks_overlap
}

test "a palette has to fit its depth" {
  expect Format.indexed(1, [black, black]).depth == 1
  expect Format.indexed(1, [black, black, black]) fails :bad_palette_size(3)
  expect Format.indexed(8, []) fails :bad_palette_size(0)
  expect Format.indexed(16, [black]) fails :palette_too_deep(16)
}

test "a gray level has the bits that alpha leaves" {
  expect Format.gray(16, alpha: 0xff00) == Format.gray(16, 0x00ff, 0xff00)
  expect Format.gray(32) == Format.gray(32, 0xffff_ffff)
}

test "the order depends on the depth, unless it's given" {
  expect Format.gray(4).order == :high_first and Format.gray(16).order == :low_first
  expect Format.gray(4).with_order(:low_first).order == :low_first
  expect Format.gray(8).with_order(:high_first) == Format.gray(8)
}
