// One step of a copy, which reads a block of pixels and writes it in another form.

import ../geometry { Length }
import ../pixels/format { Depth, Order }
import ./bits { copy_bits }
import ./luma { ByteLuma, Luma }
import ./octree { Octree }
import ./packed { mirror_chunk, mirror_packed, pack, unpack }
import ./pass { BitOffset, Pass, Rows }
import ./search { Search }
import ./shifts { Shifts }
import ./slices { copy_bytes }
import ./tables { ByteTable, LargeTable, SmallTable }
import ./turns { mirror, transpose }

pub type Action =
  | slices
  | bits(Order)
  | unpack(Order)
  | pack(Order)
  | mirror
  | transpose
  | few_shifts(Shifts)
  | shifts(Shifts)
  | byte_luma(ByteLuma)
  | luma(Luma)
  | small_table(SmallTable)
  | byte_table(ByteTable)
  | large_table(LargeTable)
  | octree(Octree)
  | search(Search)

// `from` and `to` are the depths that it reads and writes.
pub data Stage { action: Action, from: Depth, to: Depth }

// Where a block's pixels will be in a buffer that this stage fills from its start.
pub inline fn Stage.output(self, lead: BitOffset, width: Length, height: Length) -> Rows {
  if @from >= 8 {
    return Rows { start: 0, step: (if @action is :transpose { height } else { width }) * @to / 8 }
  }

  // Packed pixels are taken in whole bytes, along with their neighbors there.
  end = lead + width * @from
  bytes = (end + 7) / 8
  if @action is :mirror {
    step = bytes.round_up(mirror_chunk)
    Rows { start: step - bytes, lead: 8 * bytes - end, step }
  } else {
    // These shifts divide by the depth, which is 1, 2 or 4.
    Rows { start: lead >> (@from / 2), step: (8 * bytes) >> (@from / 2) }
  }
}

pub fn Stage.run(self, from: [u8], edit to: [u8], pass: Pass) {
  match @action {
    :slices => copy_bytes(from, edit to, pass.part(0, 0, pass.width * @from / 8))
    :bits(order) => copy_bits(from, edit to, pass, pass.width * @from, order)
    :unpack(order) => match @from {
      1 => unpack<1>(from, edit to, pass, order)
      2 => unpack<2>(from, edit to, pass, order)
      else => unpack<4>(from, edit to, pass, order)
    }
    :pack(order) => match @to {
      1 => pack<1>(from, edit to, pass, order)
      2 => pack<2>(from, edit to, pass, order)
      else => pack<4>(from, edit to, pass, order)
    }
    :mirror => match @from {
      1 => mirror_packed<1>(from, edit to, pass)
      2 => mirror_packed<2>(from, edit to, pass)
      4 => mirror_packed<4>(from, edit to, pass)
      8 => mirror<1>(from, edit to, pass)
      16 => mirror<2>(from, edit to, pass)
      else => mirror<4>(from, edit to, pass)
    }
    :transpose => match @from {
      8 => transpose<1>(from, edit to, pass)
      16 => transpose<2>(from, edit to, pass)
      else => transpose<4>(from, edit to, pass)
    }
    :few_shifts(shifts) => shifts.run_few(from, @from, edit to, @to, pass)
    :shifts(shifts) => shifts.run(from, edit to, pass)
    :byte_luma(luma) if @from == 24 => luma.run<3>(from, edit to, pass)
    :byte_luma(luma) => luma.run<4>(from, edit to, pass)
    :luma(luma) => luma.run(from, edit to, pass)
    :octree(octree) => octree.run(from, edit to, pass)
    :search(search) => search.run(from, edit to, pass)
    :large_table(lookup) => lookup.run(from, edit to, pass)
    :small_table(lookup) => match @to {
      8 => lookup.run<1>(from, edit to, pass)
      16 => lookup.run<2>(from, edit to, pass)
      24 => lookup.run<3>(from, edit to, pass)
      else => lookup.run<4>(from, edit to, pass)
    }
    :byte_table(lookup) => match @to {
      8 => lookup.run<1>(from, edit to, pass)
      16 => lookup.run<2>(from, edit to, pass)
      24 => lookup.run<3>(from, edit to, pass)
      else => lookup.run<4>(from, edit to, pass)
    }
  }
}
