// Why moving single bits gives what widening and narrowing whole channels does.

part of shifts

spec fn Move.of(self, bytes: u32, is_left: Bool) -> u32 {
  (if is_left { bytes <<% @shift } else { bytes >> @shift }) & @mask
}

spec fn moved_by(moves: [Move], bytes: u32, is_left: Bool) -> u32 {
  last = moves.last() else return 0
  moved_by(moves[..moves.size - 1], bytes, is_left) | last.of(bytes, is_left)
}

pub spec fn routed(routes: [(Channel, Channel)], value: u32) -> u32 {
  (source, target) = routes.last() else return 0
  routed(routes[..routes.size - 1], value) | target.place(source.level(value))
}

pub spec fn dithered(routes: [(Channel, Channel)], value: u32, threshold: Threshold) -> u32 {
  (source, target) = routes.last() else return 0
  dithered(routes[..routes.size - 1], value, threshold)
    | target.dither(source.level(value), source.width, threshold)
}

spec fn copied_bit(bytes: u32, from: ShiftCount, to: ShiftCount) -> u32 {
  ((bytes >> from) & 1) << to
}

// The highest `count` bits of a channel that has been moved, as they're stored.
spec fn top_bits(
  source: Channel,
  from: Packing,
  target: Channel,
  to: Packing,
  bytes: u32,
  count: Int,
) -> u32 {
  opaque

  require 0 <= count <= target.width

  to.stored(target.place(source.level(from.value_in(bytes))) & top_of(target, count).mask())
}

spec fn top_of(channel: Channel, count: Int) -> Channel {
  require 0 <= count <= channel.width

  Channel { shift: channel.shift + channel.width - count, width: count }
}

spec fn ends_are_right(
  source: Channel,
  from: Packing,
  target: Channel,
  to: Packing,
  bytes: u32,
) -> Bool {
  whole = to.stored(target.place(source.level(from.value_in(bytes))))
  top_bits(source, from, target, to, bytes, 0) == 0
    and top_bits(source, from, target, to, bytes, target.width) == whole
    and (source.width > 0 or whole == 0)
}

proof fn route_has_ends(source: Channel, from: Packing, target: Channel, to: Packing, bytes: u32) {
  claim ends_are_right(source, from, target, to, bytes)

  level = source.level(from.value_in(bytes))
  prove source.width > 0 or level == 0 by bits
  prove target.place(level) & top_of(target, 0).mask() == 0 by bits
  prove target.place(level) & target.mask() == target.place(level) by bits
}

pub proof fn in_any_order(a: u32, b: u32, c: u32) {
  claim a | b | c == a | (b | c) and a | b | c == a | c | b by bits
}

proof fn stores_both(to: Packing, a: u32, b: u32) {
  claim to.stored(a | b) == to.stored(a) | to.stored(b) by bits
}

proof fn alpha_is_added(to: Packing, colors: u32, source: Channel, target: Channel, value: u32) {
  spec ones = if source.width == 0 { to.stored(target.mask()) } else { 0 }

  claim ones | to.stored(colors) | to.stored(target.place(source.level(value)))
    == to.stored(colors | target.place(if source.width == 0 { full } else { source.level(value) }))

  prove source.width > 0 or target.place(source.level(value)) == 0 by bits
  prove target.place(full) == target.mask() and to.stored(0) == 0 by bits
  stores_both(to, colors, target.mask())
  stores_both(to, colors, target.place(source.level(value)))
}

proof fn level_repeats(channel: Channel, value: u32, below_top: ShiftCount) {
  require channel.width > 0
  claim (channel.level(value) >> (31 - below_top)) & 1
    == (value >> (channel.shift + channel.width - 1 - below_top % channel.width)) & 1 by bits
}

proof fn places_one_more(target: Channel, level: u32, count: ShiftCount) {
  require count < target.width
  claim target.place(level) & top_of(target, count + 1).mask()
    == (target.place(level) & top_of(target, count).mask())
      | copied_bit(level, 31 - count, target.shift + target.width - 1 - count) by bits
}

proof fn bit_is_in_place(packing: Packing, bytes: u32, bit: ShiftCount) {
  require bit < packing.depth
  claim (packing.value_in(bytes) >> bit) & 1 == (bytes >> packing.place_of(bit)) & 1 by bits
  claim packing.stored((bytes & 1) << bit) == (bytes & 1) << packing.place_of(bit) by bits
}

proof fn one_more_bit(
  source: Channel,
  from: Packing,
  target: Channel,
  to: Packing,
  bytes: u32,
  count: ShiftCount,
) {
  spec from_bit = source.shift + source.width - 1 - count % source.width
  spec to_bit = target.shift + target.width - 1 - count

  require source.width > 0, count < target.width, source.fits(from.depth), target.fits(to.depth)

  claim top_bits(source, from, target, to, bytes, count + 1)
    == top_bits(source, from, target, to, bytes, count)
      | copied_bit(bytes, from.place_of(from_bit), to.place_of(to_bit))

  level = source.level(from.value_in(bytes))
  level_repeats(source, from.value_in(bytes), count)
  places_one_more(target, level, count)
  stores_both(
    to,
    target.place(level) & top_of(target, count).mask(),
    copied_bit(level, 31 - count, to_bit),
  )
  bit_is_in_place(from, bytes, from_bit)
  bit_is_in_place(to, level >> (31 - count), to_bit)
}

proof fn move_copies_bit(bytes: u32, from: ShiftCount, to: ShiftCount) {
  claim Move { shift: (to - from).abs(), mask: u32(1) << to }.of(bytes, to > from)
    == copied_bit(bytes, from, to) by bits
}

proof fn masks_join(
  before: [Move],
  after: [Move],
  at: Int,
  added: Move,
  bytes: u32,
  is_left: Bool,
) {
  require 0 <= at < before.size, before[at].shift == added.shift
  require after == before.with_item_at(at, Move { ..added, mask: before[at].mask | added.mask })
  decreases before.size
  claim moved_by(after, bytes, is_left)
    == moved_by(before, bytes, is_left) | added.of(bytes, is_left)

  last = before.size - 1
  rest = moved_by(before[..last], bytes, is_left)
  in_any_order(rest, before[last].of(bytes, is_left), added.of(bytes, is_left))
  if at < last {
    masks_join(before[..last], after[..last], at, added, bytes, is_left)
  } else {
    move_has_both(before[at], added, bytes, is_left)
  }
}

proof fn move_has_both(a: Move, b: Move, bytes: u32, is_left: Bool) {
  require a.shift == b.shift
  claim Move { ..b, mask: a.mask | b.mask }.of(bytes, is_left)
    == a.of(bytes, is_left) | b.of(bytes, is_left) by bits
}

proof fn move_is_added(
  before: Shifts,
  after: Shifts,
  bytes: u32,
  from: ShiftCount,
  to: ShiftCount,
) {
  spec (left, right) = (moved_by(before.left, bytes, true), moved_by(before.right, bytes, false))
  spec added = Move { shift: (to - from).abs(), mask: u32(1) << to }.of(bytes, to > from)

  require after.ones == before.ones
  require moved_by(after.left, bytes, true) == if to > from { left | added } else { left }
  require moved_by(after.right, bytes, false) == if to > from { right } else { right | added }

  claim after.value(bytes) == before.value(bytes) | copied_bit(bytes, from, to)

  move_copies_bit(bytes, from, to)
}

proof fn empty_moves_do_nothing(moves: [Move], padded: [Move], bytes: u32, is_left: Bool) {
  require moves.is_prefix_of(padded), every i in moves.size..padded.size { padded[i].mask == 0 }
  decreases padded.size
  claim moved_by(padded, bytes, is_left) == moved_by(moves, bytes, is_left)

  if padded.size > moves.size {
    empty_moves_do_nothing(moves, padded[..padded.size - 1], bytes, is_left)
  }
}

pub proof fn Routes.has_three_colors(self, value: u32) {
  spec (red, green, blue, alpha) = (@colors[0], @colors[1], @colors[2], @alpha)

  require @colors.size == 3

  claim @value(value)
    == red.1.place(red.0.level(value))
      | green.1.place(green.0.level(value))
      | blue.1.place(blue.0.level(value))
      | alpha.1.place(if alpha.0.width == 0 { full } else { alpha.0.level(value) })
}

pub proof fn Routes.value_fits(self, from: Depth, to: Depth, value: u32) {
  require @fit(from, to)
  claim @value(value) <= largest_value(to)

  routed_fits(@colors, to, value)
  part_fits(
    routed(@colors, value),
    @alpha.1,
    @alpha.1.place(if @alpha.0.width == 0 { full } else { @alpha.0.level(value) }),
    to,
  )
}

proof fn routed_fits(routes: [(Channel, Channel)], depth: Depth, value: u32) {
  require every route in routes { route.1.fits(depth) }
  decreases routes.size
  claim routed(routes, value) <= largest_value(depth)

  if routes.last() is some(last) {
    routed_fits(routes[..routes.size - 1], depth, value)
    part_fits(
      routed(routes[..routes.size - 1], value),
      last.1,
      last.1.place(last.0.level(value)),
      depth,
    )
  }
}
