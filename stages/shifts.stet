// Converts between formats with masks, by shifting and masking many pixels at once.
//
// Widening repeats bits and narrowing drops them, so each bit of the result is a copy of one bit of
// the source. The bits that move by the same distance share one shift, whatever their channel. A
// byte order only changes where the bits are, so it costs at most a few more shifts.

part proofs/shifts

import cpu/simd512
import ../pixels/channel { Channel, Threshold, full }
import ../pixels/format { Depth, Format, Order, largest_value, part_fits }
import ./pass { Group, Pass, map_values }

// How pixels are stored, apart from what they mean.
pub data Packing { depth: Depth, order: Order } where depth >= 8

// Pixels that share a byte have been given one each by the time that they're converted.
pub fn packing_of(format: Format) -> Packing {
  if format.depth > 8 { Packing { depth: format.depth, order: format.order } } else { byte }
}

const byte = Packing { depth: 8, order: :low_first }
pub const word = Packing { depth: 32, order: :low_first }

// Where one of a pixel's bits is, when its bytes are read as a little-endian number.
pub fn Packing.place_of(self, bit: Int) -> ShiftCount {
  if @order is :low_first { bit } else { @depth - 8 - bit / 8 * 8 + bit % 8 }
}

// A pixel's bytes, read as a little-endian number.
pub fn Packing.stored(self, value: u32) -> u32 {
  if @order is :low_first { value } else { value.swap_bytes() >> (32 - @depth) }
}

// The value of a pixel whose bytes are the low ones of a word. The others have no meaning.
pub spec fn Packing.value_in(self, bytes: u32) -> u32 {
  if @order is :low_first {
    bytes & largest_value(@depth)
  } else {
    (bytes <<% (32 - @depth)).swap_bytes()
  }
}

pub type ShiftCount = Int where 0 <= it < 32
data Move { shift: ShiftCount, mask: u32 }

// This many moves in each direction stay in registers, which is enough for the usual formats.
const few = 3

// Widening from 16 bits to 32 moves most bits to the left, and repeats some.
const widening_few = 5

// `ones` has the bits that are set whatever the source is.
pub type Shifts { ones: u32, left: List<Move>, right: List<Move> }

// Each pair is a channel of the source, and the channel of the target that it becomes.
pub data Routes { colors: List<(Channel, Channel)>, alpha: (Channel, Channel) }

// What the moves make of a pixel's bytes.
pub spec fn Shifts.value(self, bytes: u32) -> u32 {
  opaque
  @ones | moved_by(@left, bytes, is_left: true) | moved_by(@right, bytes, is_left: false)
}

// What the one-pixel rules make of a value that takes these routes.
pub spec fn Routes.value(self, value: u32) -> u32 {
  (source, target) = @alpha
  routed(@colors, value) | target.place(if source.width == 0 { full } else { source.level(value) })
}

pub spec fn Routes.dithered_value(self, value: u32, threshold: Threshold) -> u32 {
  (source, target) = @alpha
  dithered(@colors, value, threshold)
    | target.place(if source.width == 0 { full } else { source.level(value) })
}

pub spec fn Routes.fit(self, from: Depth, to: Depth) -> Bool {
  every (source, target) in @colors + [@alpha] { source.fits(from) and target.fits(to) }
}

const no_channel = Channel { shift: 0, width: 0 }

// The routes that leave a pixel's value as it is.
pub fn same_value(depth: Depth) -> Routes {
  all = Channel { shift: 0, width: depth }
  Routes { colors: [(all, all)], alpha: (no_channel, no_channel) }
}

pub fn Shifts.new(routes: Routes, from: Packing, to: Packing) -> Shifts {
  proved require routes.fit(from.depth, to.depth)
  claim every bytes: u32 {
    result.value(bytes) == to.stored(routes.value(from.value_in(bytes)))
  }

  (source, target) = routes.alpha
  ones = if source.width == 0 { to.stored(target.mask()) } else { 0 }
  var shifts = Shifts { ones, left: [], right: [] }
  for i, route in routes.colors {
    invariant every bytes: u32 {
      shifts.value(bytes) == ones | to.stored(routed(routes.colors[..i], from.value_in(bytes)))
    }

    shifts.add_route(route.0, from, route.1, to)
    prove every bytes: u32 {
      shifts.value(bytes) == ones | to.stored(routed(routes.colors[..i + 1], from.value_in(bytes)))
    } by {
      in_any_order(
        ones,
        to.stored(routed(routes.colors[..i], from.value_in(bytes))),
        to.stored(route.1.place(route.0.level(from.value_in(bytes)))),
      )
      stores_both(
        to,
        routed(routes.colors[..i], from.value_in(bytes)),
        route.1.place(route.0.level(from.value_in(bytes))),
      )
    }
  }

  shifts.add_route(source, from, target, to)
  prove every bytes: u32 {
    shifts.value(bytes) == to.stored(routes.value(from.value_in(bytes)))
  } by {
    alpha_is_added(
      to,
      routed(routes.colors, from.value_in(bytes)),
      source,
      target,
      from.value_in(bytes),
    )
  }

  shifts
}

fn Shifts.add_route(edit self, source: Channel, from: Packing, target: Channel, to: Packing) {
  proved require source.fits(from.depth), target.fits(to.depth)
  claim every bytes: u32 {
    @value(bytes)
      == (old self).value(bytes) | to.stored(target.place(source.level(from.value_in(bytes))))
  }

  prove every bytes: u32 { ends_are_right(source, from, target, to, bytes) } by {
    route_has_ends(source, from, target, to, bytes)
  }

  if source.width == 0 { return }
  for below_top in 0..target.width {
    invariant every bytes: u32 {
      @value(bytes)
        == (old self).value(bytes) | top_bits(source, from, target, to, bytes, below_top)
    }

    from_bit = from.place_of(source.shift + source.width - 1 - below_top % source.width)
    to_bit = to.place_of(target.shift + target.width - 1 - below_top)
    @add_bit(from_bit, to_bit)
    prove every bytes: u32 {
      @value(bytes)
        == (old self).value(bytes) | top_bits(source, from, target, to, bytes, below_top + 1)
    } by {
      one_more_bit(source, from, target, to, bytes, below_top)
    }
  }
}

fn Shifts.add_bit(edit self, from: ShiftCount, to: ShiftCount) {
  claim every bytes: u32 {
    @value(bytes) == (old self).value(bytes) | copied_bit(bytes, from, to)
  }

  edit moves = if to > from { @left } else { @right }
  add_move(edit moves, Move { shift: (to - from).abs(), mask: u32(1) << to })
  prove every bytes: u32 {
    @value(bytes) == (old self).value(bytes) | copied_bit(bytes, from, to)
  } by {
    move_is_added(old self, self, bytes, from, to)
  }
}

fn add_move(edit moves: List<Move>, added: Move) {
  claim every bytes: u32, is_left: Bool {
    moved_by(moves, bytes, is_left)
      == moved_by(old moves, bytes, is_left) | added.of(bytes, is_left)
  }

  if moves.find_where(move => move.shift == added.shift) is some(at) {
    moves[at].mask |= added.mask
    prove every bytes: u32, is_left: Bool {
      moved_by(moves, bytes, is_left)
        == moved_by(old moves, bytes, is_left) | added.of(bytes, is_left)
    } by {
      masks_join(old moves, moves, at, added, bytes, is_left)
    }
  } else {
    moves.push(added)
  }
}

// Whether the moves fit in registers, between pixels of these depths.
pub fn Shifts.has_few(self, from: Depth, to: Depth) -> Bool {
  @left.size <= (if (from, to) == (16, 32) { widening_few } else { few }) and @right.size <= few
}

// Whether `run_few` has a loop for these depths.
pub spec fn has_loop(from: Depth, to: Depth) -> Bool {
  from >= 8 and to >= 8 and (from, to) is not (8, 16) | (8, 24) | (24, 24)
}

pub fn Shifts.run_few(
  self,
  from: [u8],
  from_depth: Depth,
  edit to: [u8],
  to_depth: Depth,
  pass: Pass,
) {
  require @has_few(from_depth, to_depth)
  proved require has_loop(from_depth, to_depth)
  proved require pass.source(from_depth / 8).fits(from.size),
    pass.target(to_depth / 8).fits(to.size)
  claim never panics
  claim pass.target(to_depth / 8).has_changes(old to, to)

  match (from_depth, to_depth) {
    (8, 8) => @run_sized<1, 1>(from, edit to, pass)
    (8, 32) => @run_sized<1, 4>(from, edit to, pass)
    (16, 8) => @run_sized<2, 1>(from, edit to, pass)
    (16, 16) => @run_sized<2, 2>(from, edit to, pass)
    (16, 24) => @run_sized<2, 3>(from, edit to, pass)
    (16, 32) => @run_sized<2, 4>(from, edit to, pass)
    (24, 8) => @run_sized<3, 1>(from, edit to, pass)
    (24, 16) => @run_sized<3, 2>(from, edit to, pass)
    (24, 32) => @run_sized<3, 4>(from, edit to, pass)
    (32, 8) => @run_sized<4, 1>(from, edit to, pass)
    (32, 16) => @run_sized<4, 2>(from, edit to, pass)
    (32, 24) => @run_sized<4, 3>(from, edit to, pass)
    (32, 32) => @run_sized<4, 4>(from, edit to, pass)
    else => panic("a pipeline doesn't shift between these depths")
  }
}

// Each shape is a copy of the loops, so only the sizes that often need one have it.
inline fn Shifts.run_sized<from_size, to_size>(self, from: [u8], edit to: [u8], pass: Pass) {
  proved require @has_few(8 * from_size, 8 * to_size)
  proved require pass.source(from_size).fits(from.size), pass.target(to_size).fits(to.size)
  claim never panics
  claim pass.target(to_size).has_changes(old to, to)

  if from_size >= 3 and @left.is_empty() {
    @run_fixed<from_size, to_size, 0>(from, edit to, pass)
  } else if from_size == 2 and to_size == 4 and @left.size > few {
    @run_fixed<from_size, to_size, widening_few>(from, edit to, pass)
  } else {
    @run_fixed<from_size, to_size, few>(from, edit to, pass)
  }
}

// A move that isn't needed has an empty mask, which costs less than a branch around it.
simd fn Shifts.run_fixed<from_size, to_size, lefts>(self, from: [u8], edit to: [u8], pass: Pass) {
  proved require @left.size <= lefts, @right.size <= few
  proved require pass.source(from_size).fits(from.size), pass.target(to_size).fits(to.size)
  claim never panics
  claim pass.target(to_size).has_changes(old to, to)

  simd512.enable()
  left = first_moves<lefts>(@left)
  right = first_moves<few>(@right)

  // No move has been left out.
  prove every group: Group {
    every k in 0..16 {
      apply_few<lefts>(@ones, left, right, group)[k] == @value(group[k])
    }
  }

  map_values<from_size, to_size>(
    from,
    edit to,
    pass,
    group => apply_few<lefts>(@ones, left, right, group),
  )
}

inline fn apply_few<lefts>(
  ones: u32,
  left: [Move; lefts],
  right: [Move; few],
  group: Group,
) -> Group {
  claim never panics
  claim every k in 0..16 {
    result[k]
      == ones | moved_by(left, group[k], is_left: true) | moved_by(right, group[k], is_left: false)
  }

  var moved = [ones; 16]
  for i in 0..lefts {
    invariant every k in 0..16 {
      moved[k] == ones | moved_by(left[..i], group[k], is_left: true)
    }

    for k in 0..16 { moved[k] |= (group[k] <<% left[i].shift) & left[i].mask }
  }

  for i in 0..few {
    invariant every k in 0..16 {
      moved[k]
        == ones
          | moved_by(left, group[k], is_left: true)
          | moved_by(right[..i], group[k], is_left: false)
    }

    for k in 0..16 { moved[k] |= (group[k] >> right[i].shift) & right[i].mask }
  }

  moved
}

inline fn first_moves<n>(moves: [Move]) -> [Move; n] {
  claim if moves.size <= n {
    every bytes: u32, is_left: Bool {
      moved_by(result, bytes, is_left) == moved_by(moves, bytes, is_left)
    }
  }

  var first = [Move { shift: 0, mask: 0 }; n]
  for i in 0..n { first[i] = moves.get(i) else first[i] }
  prove every bytes: u32, is_left: Bool {
    if moves.size <= n {
      moved_by(first, bytes, is_left) == moved_by(moves, bytes, is_left)
    }
  } by {
    empty_moves_do_nothing(moves, first, bytes, is_left)
  }

  first
}

// Makes any number of moves, from words to words.
pub simd fn Shifts.run(self, from: [u8], edit to: [u8], pass: Pass) {
  proved require pass.source(4).fits(from.size), pass.target(4).fits(to.size)
  claim never panics
  claim pass.target(4).has_changes(old to, to)

  simd512.enable()
  map_values<4, 4>(from, edit to, pass, group => @apply(group))
}

pub inline fn Shifts.apply(self, group: Group) -> Group {
  claim every k in 0..16 { result[k] == @value(group[k]) }

  var moved = [@ones; 16]
  for i, move in @left {
    invariant every k in 0..16 {
      moved[k] == @ones | moved_by(@left[..i], group[k], is_left: true)
    }

    for k in 0..16 { moved[k] |= (group[k] <<% move.shift) & move.mask }
  }

  for i, move in @right {
    invariant every k in 0..16 {
      moved[k]
        == @ones
          | moved_by(@left, group[k], is_left: true)
          | moved_by(@right[..i], group[k], is_left: false)
    }

    for k in 0..16 { moved[k] |= (group[k] >> move.shift) & move.mask }
  }

  moved
}
