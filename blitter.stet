// Copies rectangles between surfaces of different pixel depths and orientations.

pub module

import ./geometry
import ./pixels/color
import ./pixels/format
import ./plan
import ./stages/conversion
import ./stages/pattern
import ./surface

pub type Anchor = pattern.Anchor
pub type Color = color.Color
pub type Depth = format.Depth
pub type Format = format.Format
pub type FormatError = format.FormatError
pub type Length = geometry.Length
pub type Method = conversion.Method
pub type Order = format.Order
pub type Plan = plan.Plan
pub type Rect = geometry.Rect
pub type ShortBuffer = plan.ShortBuffer
pub type Surface = surface.Surface
pub type SurfaceError = surface.SurfaceError
pub type Turn = geometry.Turn

// Common formats. The channels are named from the value's highest bits down, as Linux's DRM names
// them, and the value is little-endian. So the bytes of abgr8888 are red, green, blue and alpha.
pub const argb8888: Format = Format.rgb(32, 0xff_0000, 0xff00, 0xff, alpha: 0xff00_0000)
pub const abgr8888: Format = Format.rgb(32, 0xff, 0xff00, 0xff_0000, alpha: 0xff00_0000)
pub const xrgb8888: Format = Format.rgb(32, 0xff_0000, 0xff00, 0xff)
pub const xrgb2101010: Format = Format.rgb(32, 0x3ff0_0000, 0xf_fc00, 0x3ff)
pub const rgb888: Format = Format.rgb(24, 0xff_0000, 0xff00, 0xff)
pub const bgr888: Format = Format.rgb(24, 0xff, 0xff00, 0xff_0000)
pub const rgb565: Format = Format.rgb(16, 0xf800, 0x07e0, 0x1f)
pub const argb1555: Format = Format.rgb(16, 0x7c00, 0x03e0, 0x1f, alpha: 0x8000)
pub const argb4444: Format = Format.rgb(16, 0xf00, 0xf0, 0xf, alpha: 0xf000)
pub const rgb332: Format = Format.rgb(8, 0xe0, 0x1c, 0x3)
pub const gray8: Format = Format.gray(8)
pub const gray4: Format = Format.gray(4)
pub const gray2: Format = Format.gray(2)
pub const gray1: Format = Format.gray(1)
