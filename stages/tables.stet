// Lookup tables, for sources that have few enough values to list. An entry is a pixel as the target
// stores it, read as a little-endian number.

import cpu/simd
import cpu/simd512
import ./pass { Group, Pass, Vector, map_groups, map_values }

// A table of up to 16 entries, which is kept in registers. Plane i has byte i of each entry.
pub type SmallTable { planes: [[u8; 16]; 4] }

pub fn SmallTable.new(entries: [u32]) -> SmallTable {
  require entries.size <= 16

  var planes = [[u8(0); 16]; 4]
  for value, entry in entries {
    for i, byte in entry.le_bytes() { planes[i][value] = byte }
  }

  SmallTable { planes }
}

pub simd fn SmallTable.run<size>(self, from: [u8], edit to: [u8], pass: Pass) {
  proved require pass.source(1).fits(from.size), pass.target(size).fits(to.size)
  claim never panics
  claim pass.target(size).has_changes(old to, to)

  simd512.enable()
  var planes = [[u8(0); 64]; size]
  for i in 0..size {
    for k in 0..64 { planes[i][k] = @planes[i][k % 16] }
  }

  map_groups<16 * (4 / size), 1, size>(from, edit to, pass, is_backward: false, values => {
    var spread: Vector = [0; 64], bytes: Vector = [0; 64]
    for k in 0..64 { spread[k] = values[k / size] }
    for i in 0..size {
      found = simd.shuffle_u8x64(planes[i], spread)
      for k in 0..64 {
        bytes[k] = if k % size == i { found[k] } else { bytes[k] }
      }
    }

    bytes
  })
}

// A table with an entry for each value of a byte.
pub type ByteTable { entries: List<u32> } where entries.size == 256

pub fn ByteTable.new(take entries: List<u32>) -> ByteTable { ByteTable { entries } }

pub simd fn ByteTable.run<size>(self, from: [u8], edit to: [u8], pass: Pass) {
  proved require pass.source(1).fits(from.size), pass.target(size).fits(to.size)
  claim never panics
  claim pass.target(size).has_changes(old to, to)

  simd512.enable()
  simd.enable_gathers()
  entries = @entries[..256]
  map_values<1, size>(from, edit to, pass, group => {
    var found: Group = [0; 16]
    for k in 0..16 { found[k] = entries[group[k] & 0xff] }
    found
  })
}

// A table with a byte for each value of two bytes. It's gathered as words, so it has three to
// spare.
pub type LargeTable { entries: List<u8> } where entries.size == large_size + 3

pub const large_size = 1 << 16

pub fn LargeTable.new(entries: [u8]) -> LargeTable {
  LargeTable { entries: concat([entries, [0, 0, 0]]) }
}

pub simd fn LargeTable.run(self, from: [u8], edit to: [u8], pass: Pass) {
  proved require pass.source(2).fits(from.size), pass.target(1).fits(to.size)
  claim never panics
  claim pass.target(1).has_changes(old to, to)

  simd512.enable()
  simd.enable_gathers()
  entries = @entries[..large_size + 3]
  map_values<2, 1>(from, edit to, pass, group => {
    var found: Group = [0; 16]
    for k in 0..16 { found[k] = entries.load_le32(group[k] & 0xffff) }
    found
  })
}
