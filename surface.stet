// Where a picture's pixels are in a buffer. The buffer itself stays with the caller, since it's
// often a device's memory.

part proofs/surface

import ./geometry { Extent, Length, Rect, fits, has }
import ./pixels/format { Depth, Format, Order, largest_value }
import ./stages/block { Block, bit_of, is_same_bit }

// The stride is the number of bytes from the start of one row to the start of the next.
pub type Surface {
  pub readonly format: Format,
  pub readonly width: Length,
  pub readonly height: Length,
  pub readonly stride: Length,
} where stride >= bytes_for(width, format.depth)

pub type SurfaceError = bad_size(Int) | stride_too_small(Int)

SurfaceError is Shown {
  fn text(self) -> Text {
    match self {
      :bad_size(size) => "a width, height or stride is from 0 to 2^31 - 1, and not {size}"
      :stride_too_small(needed) => "the rows would overlap, since each needs {needed} bytes"
    }
  }
}

// By default, each row starts at the byte after the one above it.
pub fn Surface.new(take format: Format, width: Int, height: Int, stride: Int? = none) -> Surface
    fails SurfaceError {
  spec row_bits = width * (old format).depth
  spec row_bytes = stride else ((row_bits + 7) / 8)

  claim succeeds
    == (0 <= width < 1 << 31
      and 0 <= height < 1 << 31
      and row_bytes < 1 << 31
      and 8 * row_bytes >= row_bits)
  claim if succeeds {
    (result.width, result.height, result.stride) == (width, height, row_bytes)
      and result.format == old format
  }

  columns = checked_length(width)
  needed = bytes_for(columns, format.depth)
  spacing = checked_length(stride else needed)
  if spacing < needed { fail SurfaceError.stride_too_small(needed) }
  Surface { format, width: columns, height: checked_length(height), stride: spacing }
}

fn checked_length(size: Int) -> Length { Length.of(size) else fail SurfaceError.bad_size(size) }

// The number of bytes that some pixels take up, if the first is at the start of a byte.
pub fn bytes_for(pixels: Size, depth: Depth) -> Int { (pixels * depth + 7) / 8 }

pub fn Surface.bounds(self) -> Rect { Rect { width: @width, height: @height } }

internal fn Surface.extent(self) -> Extent { Extent { width: @width, height: @height } }

// The size of the smallest buffer that holds every pixel. The last row needs no padding.
pub fn Surface.min_bytes(self) -> Int {
  if @width == 0 or @height == 0 { return 0 }
  (@height - 1) * @stride + bytes_for(@width, @format.depth)
}

// The bits of a buffer that an area's pixels are in.
internal spec fn Surface.bits_of(self, area: Rect) -> Block {
  Block {
    start: 8 * area.y * @stride + area.x * @format.depth,
    step: 8 * @stride,
    size: area.width * @format.depth,
    rows: area.height,
  }
}

// Whether an area has some pixels, which are all on the surface and in a buffer of this size.
internal spec fn Surface.holds(self, area: Rect, room: Int) -> Bool {
  fits(area, @extent()) and @bits_of(area).fits(8 * room)
}

// Whether two buffers differ only in the pixels of an area, or not at all if there is none.
internal spec fn Surface.differs_only_in(self, area: Rect?, before: [u8], after: [u8]) -> Bool {
  match area {
    some(inside) => @bits_of(inside).has_bit_changes(before, after, @format.order)
    none => after == before
  }
}

// Returns a buffer of zeros, in which every row has its padding.
pub fn Surface.new_buffer(self) -> List<u8> { List.filled(@height * @stride, u8(0)) }

// Returns one pixel's value. `Format.color_of` gives its color.
pub fn Surface.get(self, buffer: [u8], x: Int, y: Int) -> u32 {
  require 0 <= x < @width, 0 <= y < @height, buffer.size >= @min_bytes()

  depth = @format.depth
  at = y * @stride + x * depth / 8
  if depth < 8 {
    return u32(buffer[at] >> @shift_in_byte(x)) & largest_value(depth)
  }

  var value = u32(0)
  for i in 0..depth / 8 { value |= u32(buffer[at + i]) << @shift_of_byte(i) }
  value
}

// Changes one pixel's value. `Format.value_of` gives the value for a color.
pub fn Surface.set(self, edit buffer: [u8], x: Int, y: Int, value: u32) {
  require 0 <= x < @width, 0 <= y < @height, buffer.size >= @min_bytes()
  require value <= largest_value(@format.depth)

  depth = @format.depth
  at = y * @stride + x * depth / 8
  if depth < 8 {
    shift = @shift_in_byte(x)
    buffer[at] = (buffer[at] & ~u8(largest_value(depth) << shift)) | u8(value << shift)
  } else {
    for i in 0..depth / 8 { buffer[at + i] = u8.wrap(value >> @shift_of_byte(i)) }
  }
}

fn Surface.shift_in_byte(self, x: Length) -> Int {
  offset = x * @format.depth % 8
  if @format.order is :low_first { offset } else { 8 - @format.depth - offset }
}

fn Surface.shift_of_byte(self, i: Int) -> Int {
  if @format.order is :low_first { 8 * i } else { @format.depth - 8 - 8 * i }
}
