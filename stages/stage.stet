// One step of a copy, which reads a block of pixels and writes it in another form.

import ../geometry { Length }
import ../pixels/channel { Threshold }
import ../pixels/color { nearest }
import ../pixels/format { Depth, Order, largest_value }
import ./bits { copy_bits }
import ./block { Block }
import ./distances { color_in }
import ./gray_dither { GrayDither }
import ./luma { ByteLuma, Luma }
import ./mixer { Mixer }
import ./narrowing { ChannelDither }
import ./octree { Octree, opaque_color }
import ./packed { mirror_chunk, mirror_packed, pack, unpack }
import ./pass { BitOffset, Pass, Rows }
import ./search { Search }
import ./shifts { Shifts, has_loop }
import ./slices { copy_bytes }
import ./tables { ByteTable, DitherTable, LargeTable, SmallTable }
import ./turns { mirror, transpose }

pub type Action =
  | slices
  | bits(Order)
  | unpack(Order)
  | pack(Order)
  | mirror
  | transpose
  | few_shifts(Shifts)
  | shifts(Shifts)
  | byte_luma(ByteLuma)
  | luma(Luma)
  | small_table(SmallTable)
  | byte_table(ByteTable)
  | large_table(LargeTable)
  | octree(Octree)
  | search(Search)
  | channel_dither(ChannelDither)
  | gray_dither(GrayDither)
  | mixer(Mixer)
  | dither_table(DitherTable)

// `from` and `to` are the depths that it reads and writes.
pub data Stage { action: Action, from: Depth, to: Depth }

// Whether what it makes of a pixel depends on the pixel's place.
pub fn Stage.dithers(self) -> Bool {
  @action is :channel_dither(_) | :gray_dither(_) | :mixer(_) | :dither_table(_)
}

// Whether it can mirror a pass's rows as it converts them, which the loops that are built on
// `map_values` or `map_dithered` can. A search takes one pixel at a time, in a loop of its own.
pub fn Stage.can_mirror(self) -> Bool {
  match @action {
    :few_shifts(_) | :shifts(_) | :byte_luma(_) | :luma(_) => true
    :byte_table(_) | :large_table(_) | :octree(_) => true
    :channel_dither(_) | :gray_dither(_) | :mixer(_) | :dither_table(_) => true
    :search(_) | :small_table(_) => false
    :slices | :bits(_) | :unpack(_) | :pack(_) | :mirror | :transpose => false
  }
}

// Whether its action has a loop for its depths.
pub spec fn Stage.is_valid(self) -> Bool {
  match @action {
    :slices => @from == @to and @from >= 8
    :bits(_) => @from == @to and @from < 8
    :unpack(_) => @from < 8 and @to == 8
    :pack(_) => @from == 8 and @to < 8
    :mirror => @from == @to and @from != 24
    :transpose => @from == @to and @from is 8 | 16 | 32
    :few_shifts(shifts) => has_loop(@from, @to) and shifts.has_few(@from, @to)
    :shifts(_) | :luma(_) | :channel_dither(_) | :gray_dither(_) => @from == 32 and @to == 32
    :byte_luma(_) => @from >= 24 and @to == 8
    :small_table(_) | :byte_table(_) => @from == 8 and @to >= 8
    :dither_table(_) => @from == 8 and @to == 8
    :large_table(_) => @from == 16 and @to == 8
    :octree(_) | :search(_) | :mixer(_) => @from == 32 and @to == 8
  }
}

// Whether each stage reads pixels of the depth that the one before it wrote.
pub spec fn is_chain(stages: [Stage], from: Int, to: Int) -> Bool {
  (every stage in stages { stage.is_valid() })
    and (every i in 1..stages.size { stages[i].from == stages[i - 1].to })
    and if stages.size == 0 {
      from == to
    } else {
      stages[0].from == from and stages[stages.size - 1].to == to
    }
}

// Whether it gives pixels of whole bytes new values, and leaves them in their places.
pub spec fn Stage.converts(self) -> Bool {
  @action is not :slices | :bits(_) | :unpack(_) | :pack(_) | :mirror | :transpose
}

// What it makes of a pixel's bytes, as a little-endian number, at a place with this threshold. Each
// converting loop claims that its lanes have this. The other stages only move pixels.
pub spec fn Action.value(self, bytes: u32, threshold: Threshold) -> u32 {
  match self {
    :few_shifts(shifts) | :shifts(shifts) => shifts.value(bytes)
    :byte_luma(luma) => luma.value(bytes)
    :luma(luma) => luma.value(bytes)
    :small_table(lookup) => lookup.value(bytes)
    :byte_table(lookup) => lookup.value(bytes)
    :large_table(lookup) => lookup.value(bytes)
    :octree(octree) => nearest(octree.palette, opaque_color(bytes))
    :search(search) => nearest(search.palette, color_in(bytes))
    :channel_dither(dither) => dither.value(bytes, threshold)
    :gray_dither(dither) => dither.value(bytes, threshold)
    :mixer(mixer) => mixer.value(bytes, threshold)
    :dither_table(lookup) => lookup.value(bytes, threshold)
    :slices | :bits(_) | :unpack(_) | :pack(_) | :mirror | :transpose => bytes
  }
}

pub spec fn value_after(stages: [Stage], bytes: u32, threshold: Threshold) -> u32 {
  last = stages.last() else return bytes
  last.action.value(value_after(stages[..stages.size - 1], bytes, threshold), threshold)
}

// Whether two lists of stages give each pixel the same bytes, of those that it has at this depth.
pub spec fn give_the_same(a: [Stage], b: [Stage], depth: Depth) -> Bool {
  every bytes: u32, threshold: Threshold {
    value_after(a, bytes, threshold) & largest_value(depth)
      == value_after(b, bytes, threshold) & largest_value(depth)
  }
}

pub proof fn moving_keeps_value(before: [Stage], after: [Stage], at: Int) {
  require 0 <= at < after.size, not after[at].converts(), before == after.without(at)
  decreases after.size
  claim every bytes: u32, threshold: Threshold {
    value_after(after, bytes, threshold) == value_after(before, bytes, threshold)
  }

  if at < before.size {
    moving_keeps_value(before[..before.size - 1], after[..before.size], at)
  }
}

// These stages also write the neighbors that share a byte with the pixels, so they need a buffer.
pub spec fn Stage.takes_neighbors(self) -> Bool { @from < 8 and @action is not :bits(_) }

// Whether it can be the stage that writes a target in this order.
pub spec fn Stage.can_finish(self, order: Order) -> Bool {
  match @action {
    :bits(own) | :pack(own) => own == order
    else => not @takes_neighbors()
  }
}

// The bytes that it may read.
pub spec fn Stage.source(self, pass: Pass) -> Block {
  block = pass.from.touched(pass.width * @from, pass.height)
  if @action is :pack(_) {
    Block { ..block, start: block.start - 8, size: block.size + 16 }
  } else {
    block
  }
}

// The bits that its pixels go to.
pub spec fn Stage.target_bits(self, pass: Pass) -> Block {
  if @action is :transpose {
    pass.to.bits(pass.height * @to, pass.width)
  } else {
    pass.to.bits(pass.width * @to, pass.height)
  }
}

// The bytes that it may write.
pub spec fn Stage.target(self, pass: Pass) -> Block {
  bytes = @source(pass).size
  match @action {
    :unpack(_) => pass.to.block(8 / @from * bytes, pass.height)
    :mirror if @from < 8 => pass.to.block(bytes.round_up(mirror_chunk), pass.height)
    else => pass.to.touched(@target_bits(pass).size, @target_bits(pass).rows)
  }
}

// Whether a pass has some pixels, and stays inside buffers of these sizes.
pub spec fn Stage.can_run(self, pass: Pass, from_room: Int, to_room: Int) -> Bool {
  @is_valid()
    and 0 < pass.width * @from <= 8 * ((1 << 31) - 1)
    and (@from < 8 or pass.from.lead == 0)
    and (@to < 8 or pass.to.lead == 0)
    and @source(pass).fits(from_room)
    and @target(pass).fits(to_room)
}

// Where a block's pixels will be in a buffer that this stage fills from its start.
pub inline fn Stage.output(self, lead: BitOffset, width: Length, height: Length) -> Rows {
  spec across = if @action is :transpose { height } else { width }
  spec down = if @action is :transpose { width } else { height }
  spec most = if @from < 8 { width + 15 } else { across * (@to / 8) }

  proved require @is_valid(),
    @action is not :bits(_) | :pack(_),
    width > 0,
    height > 0,
    most < 1 << 31
  claim never panics
  claim 0 < result.step <= most and (@to < 8 or result.lead == 0)
  claim result.start + result.touched(across * @to, down).size <= result.step
  claim every from: Rows, to: Rows {
    if from.lead == lead and to.lead == 0 {
      @target(Pass { from, to, width, height }) == to.block(result.step, down)
    }
  }

  if @from >= 8 {
    return Rows { start: 0, step: (if @action is :transpose { height } else { width }) * @to / 8 }
  }

  // Packed pixels are taken in whole bytes, along with their neighbors there.
  end = lead + width * @from
  bytes = (end + 7) / 8
  if @action is :mirror {
    step = bytes.round_up(mirror_chunk)
    Rows { start: step - bytes, lead: 8 * bytes - end, step }
  } else {
    // These shifts divide by the depth, which is 1, 2 or 4.
    Rows { start: lead >> (@from / 2), step: (8 * bytes) >> (@from / 2) }
  }
}

pub fn Stage.run(self, from: [u8], edit to: [u8], pass: Pass) {
  proved require @can_run(pass, from.size, to.size)
  claim never panics
  claim every order: Order {
    if @can_finish(order) { @target_bits(pass).has_bit_changes(old to, to, order) }
  }

  match @action {
    :slices => copy_bytes(from, edit to, pass.part(0, 0, pass.width * @from / 8))
    :bits(order) => copy_bits(from, edit to, pass, pass.width * @from, order)
    :unpack(order) => match @from {
      1 => unpack<1>(from, edit to, pass, order)
      2 => unpack<2>(from, edit to, pass, order)
      else => unpack<4>(from, edit to, pass, order)
    }
    :pack(order) => match @to {
      1 => pack<1>(from, edit to, pass, order)
      2 => pack<2>(from, edit to, pass, order)
      else => pack<4>(from, edit to, pass, order)
    }
    :mirror => match @from {
      1 => mirror_packed<1>(from, edit to, pass)
      2 => mirror_packed<2>(from, edit to, pass)
      4 => mirror_packed<4>(from, edit to, pass)
      8 => mirror<1>(from, edit to, pass)
      16 => mirror<2>(from, edit to, pass)
      else => mirror<4>(from, edit to, pass)
    }
    :transpose => match @from {
      8 => transpose<1>(from, edit to, pass)
      16 => transpose<2>(from, edit to, pass)
      else => transpose<4>(from, edit to, pass)
    }
    :few_shifts(shifts) => shifts.run_few(from, @from, edit to, @to, pass)
    :shifts(shifts) => shifts.run(from, edit to, pass)
    :byte_luma(luma) if @from == 24 => luma.run<3>(from, edit to, pass)
    :byte_luma(luma) => luma.run<4>(from, edit to, pass)
    :luma(luma) => luma.run(from, edit to, pass)
    :channel_dither(dither) => dither.run(from, edit to, pass)
    :gray_dither(dither) => dither.run(from, edit to, pass)
    :mixer(mixer) => mixer.run(from, edit to, pass)
    :dither_table(lookup) => lookup.run(from, edit to, pass)
    :octree(octree) => octree.run(from, edit to, pass)
    :search(search) => search.run(from, edit to, pass)
    :large_table(lookup) => lookup.run(from, edit to, pass)
    :small_table(lookup) => match @to {
      8 => lookup.run<1>(from, edit to, pass)
      16 => lookup.run<2>(from, edit to, pass)
      24 => lookup.run<3>(from, edit to, pass)
      else => lookup.run<4>(from, edit to, pass)
    }
    :byte_table(lookup) => match @to {
      8 => lookup.run<1>(from, edit to, pass)
      16 => lookup.run<2>(from, edit to, pass)
      24 => lookup.run<3>(from, edit to, pass)
      else => lookup.run<4>(from, edit to, pass)
    }
  }

  prove every order: Order {
    if @to >= 8 and not @takes_neighbors() { @target_bits(pass).has_bit_changes(old to, to, order) }
  } by {
    @target(pass).bytes_are_bits(old to, to, order)
  }
}
