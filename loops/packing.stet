// Moves pixels between their stored form and one u32 each.

import ../pixels/format { Depth, Format, Order }

// How pixels are stored, apart from what they mean.
pub data Packing { depth: Depth, order: Order }

pub fn packing_of(format: Format) -> Packing {
  Packing { depth: format.depth, order: format.order }
}

// Reads every pixel of `bytes` into the start of `values`.
pub simd fn unpack(bytes: [u8], packing: Packing, edit values: [u32]) {
  match packing.order {
    :low_first => unpack_in_order(bytes, packing.depth, :low_first, edit values)
    :high_first => unpack_in_order(bytes, packing.depth, :high_first, edit values)
  }
}

// Fills `bytes` with pixels from the start of `values`. Their bits beyond the depth are dropped.
pub simd fn pack(values: [u32], packing: Packing, edit bytes: [u8]) {
  match packing.order {
    :low_first => pack_in_order(values, packing.depth, :low_first, edit bytes)
    :high_first => pack_in_order(values, packing.depth, :high_first, edit bytes)
  }
}

inline fn unpack_in_order(bytes: [u8], depth: Depth, order: Order, edit values: [u32]) {
  match depth {
    1 => unpack_shared<8>(bytes, order, edit values)
    2 => unpack_shared<4>(bytes, order, edit values)
    4 => unpack_shared<2>(bytes, order, edit values)
    8 => unpack_whole<1>(bytes, order, edit values)
    16 => unpack_whole<2>(bytes, order, edit values)
    24 => unpack_whole<3>(bytes, order, edit values)
    else => unpack_whole<4>(bytes, order, edit values)
  }
}

inline fn pack_in_order(values: [u32], depth: Depth, order: Order, edit bytes: [u8]) {
  match depth {
    1 => pack_bits(values, order, edit bytes)
    2 => pack_shared<4>(values, order, edit bytes)
    4 => pack_shared<2>(values, order, edit bytes)
    8 => pack_whole<1>(values, order, edit bytes)
    16 => pack_whole<2>(values, order, edit bytes)
    24 => pack_whole<3>(values, order, edit bytes)
    else => pack_whole<4>(values, order, edit bytes)
  }
}

// Counts a place among n from the low end.
inline fn from_low<n>(place: Int, order: Order) -> Int {
  if order is :low_first { place } else { n - 1 - place }
}

// For n pixels to a byte.
inline fn unpack_shared<n>(bytes: [u8], order: Order, edit values: [u32]) {
  require values.size >= n * bytes.size

  for i in 0..bytes.size {
    for k in 0..n {
      values[n * i + k] =
        (u32(bytes[i]) >> (8 / n * from_low<n>(k, order))) & u32((1 << (8 / n)) - 1)
    }
  }
}

inline fn pack_shared<n>(values: [u32], order: Order, edit bytes: [u8]) {
  require values.size >= n * bytes.size

  for i in 0..bytes.size {
    var byte = u8(0)
    for k in 0..n {
      byte |= (u8.wrap(values[n * i + k]) & u8((1 << (8 / n)) - 1))
        <<% (8 / n * from_low<n>(k, order))
    }

    bytes[i] = byte
  }
}

// Gathers a bit from each of 32 values, which is one instruction once they've been narrowed.
inline fn pack_bits(values: [u32], order: Order, edit bytes: [u8]) {
  require values.size >= 8 * bytes.size

  words = bytes.size / 4
  for i in 0..words {
    var narrowed = [u8(0); 32], word = u32(0)
    for k in 0..32 { narrowed[k] = u8.wrap(values[32 * i + k]) <<% 7 }
    for k in 0..32 {
      word |= if narrowed[k / 8 * 8 + from_low<8>(k % 8, order)] >= 0x80 { u32(1) << k } else { 0 }
    }

    bytes.store_le32(4 * i, word)
  }

  pack_shared<8>(values[32 * words..], order, edit bytes[4 * words..])
}

// For n bytes to a pixel.
inline fn unpack_whole<n>(bytes: [u8], order: Order, edit values: [u32]) {
  require values.size >= bytes.size / n

  for i in 0..bytes.size / n {
    var value = u32(0)
    for k in 0..n {
      value |= u32(bytes[n * i + k]) << (8 * from_low<n>(k, order))
    }

    values[i] = value
  }
}

inline fn pack_whole<n>(values: [u32], order: Order, edit bytes: [u8]) {
  require values.size >= bytes.size / n

  for i in 0..bytes.size / n {
    for k in 0..n {
      bytes[n * i + k] = u8.wrap(values[i] >> (8 * from_low<n>(k, order)))
    }
  }
}
