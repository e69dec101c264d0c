// One step of a copy, which reads a block of pixels and writes it in another form.

import ../pixels/format { Depth, Order }
import ./bits { copy_bits }
import ./luma { ByteLuma, Luma }
import ./octree { Octree }
import ./packed { pack, unpack }
import ./pass { Pass }
import ./search { Search }
import ./shifts { Shifts }
import ./slices { copy_bytes }
import ./tables { ByteTable, LargeTable, SmallTable }
import ./turns { mirror, transpose }

pub type Action =
  | slices
  | bits(Order)
  | unpack(Order)
  | pack(Order)
  | mirror
  | transpose
  | few_shifts(Shifts)
  | shifts(Shifts)
  | byte_luma(ByteLuma)
  | luma(Luma)
  | small_table(SmallTable)
  | byte_table(ByteTable)
  | large_table(LargeTable)
  | octree(Octree)
  | search(Search)

// `from` and `to` are the depths that it reads and writes.
pub data Stage { action: Action, from: Depth, to: Depth }

pub fn Stage.run(self, from: [u8], edit to: [u8], pass: Pass) {
  match @action {
    :slices => copy_bytes(from, edit to, pass.part(0, 0, pass.width * @from / 8))
    :bits(order) => copy_bits(from, edit to, pass, pass.width * @from, order)
    :unpack(order) => match @from {
      1 => unpack<1>(from, edit to, pass, order)
      2 => unpack<2>(from, edit to, pass, order)
      else => unpack<4>(from, edit to, pass, order)
    }
    :pack(order) => match @to {
      1 => pack<1>(from, edit to, pass, order)
      2 => pack<2>(from, edit to, pass, order)
      else => pack<4>(from, edit to, pass, order)
    }
    :mirror => match @from {
      8 => mirror<1>(from, edit to, pass)
      16 => mirror<2>(from, edit to, pass)
      else => mirror<4>(from, edit to, pass)
    }
    :transpose => match @from {
      8 => transpose<1>(from, edit to, pass)
      16 => transpose<2>(from, edit to, pass)
      else => transpose<4>(from, edit to, pass)
    }
    :few_shifts(shifts) => shifts.run_few(from, @from, edit to, @to, pass)
    :shifts(shifts) => shifts.run(from, edit to, pass)
    :byte_luma(luma) if @from == 24 => luma.run<3>(from, edit to, pass)
    :byte_luma(luma) => luma.run<4>(from, edit to, pass)
    :luma(luma) => luma.run(from, edit to, pass)
    :octree(octree) => octree.run(from, edit to, pass)
    :search(search) => search.run(from, edit to, pass)
    :large_table(lookup) => lookup.run(from, edit to, pass)
    :small_table(lookup) => match @to {
      8 => lookup.run<1>(from, edit to, pass)
      16 => lookup.run<2>(from, edit to, pass)
      24 => lookup.run<3>(from, edit to, pass)
      else => lookup.run<4>(from, edit to, pass)
    }
    :byte_table(lookup) => match @to {
      8 => lookup.run<1>(from, edit to, pass)
      16 => lookup.run<2>(from, edit to, pass)
      24 => lookup.run<3>(from, edit to, pass)
      else => lookup.run<4>(from, edit to, pass)
    }
  }
}
