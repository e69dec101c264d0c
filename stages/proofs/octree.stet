// Why an octree leads every color to a leaf that has its nearest entry.

part of octree

spec fn Cube.has(self, color: Color) -> Bool {
  @low.red <= color.red <= @low.red + @span
    and @low.green <= color.green <= @low.green + @span
    and @low.blue <= color.blue <= @low.blue + @span
    and color.alpha == 255
}

// Whether cutting the cube of all colors in eight, again and again, can give this one.
spec fn Cube.is_aligned(self) -> Bool {
  @span is 0 | 1 | 3 | 7 | 15 | 31 | 63 | 127 | 255
    and @low.red & @span == 0
    and @low.green & @span == 0
    and @low.blue & @span == 0
    and @low.alpha == 255
}

spec fn Cube.part(self, number: Int) -> Cube {
  half = @span / 2 + 1
  low = Color {
    red: if number >= 4 { @low.red | u8(half) } else { @low.red },
    green: if number is 2 | 3 | 6 | 7 { @low.green | u8(half) } else { @low.green },
    blue: if number is 1 | 3 | 5 | 7 { @low.blue | u8(half) } else { @low.blue },
  }

  Cube { low, span: @span / 2 }
}

// Which part of its cube a color is in.
spec fn eighth_of(color: Color, span: u8) -> Int {
  half = u8(span / 2 + 1)
  4 * Int(color.red & half != 0) + 2 * Int(color.green & half != 0) + Int(color.blue & half != 0)
}

spec fn cell_of(color: Color) -> Int {
  color.red / 8 * 1024 + color.green / 8 * 32 + color.blue / 8
}

spec fn is_rising(entries: [u8], limit: Int) -> Bool {
  (every entry in entries { entry < limit }) and every j in 0..entries.size {
    every i in 0..j { entries[i] <= entries[j] }
  }
}

// Whether a list of entries has the nearest one to each color in a cube.
spec fn are_enough(palette: Palette, cube: Cube, entries: [u8]) -> Bool {
  is_rising(entries, palette.size) and every color: Color, index: u8 {
    if cube.has(color) and is_nearest(palette, color, index) { entries.has(index) }
  }
}

spec fn slot_of(leaf: Node, slot: Int) -> u32 {
  require 0 <= slot < 4

  (leaf >> (8 * slot)) & 0xff
}

spec fn has_nearest(palette: Palette, leaf: Node, color: Color) -> Bool {
  slot_of(leaf, 0) <= slot_of(leaf, 1) <= slot_of(leaf, 2) <= slot_of(leaf, 3) < palette.size
    and (is_nearest(palette, color, slot_of(leaf, 0))
      or is_nearest(palette, color, slot_of(leaf, 1))
      or is_nearest(palette, color, slot_of(leaf, 2))
      or is_nearest(palette, color, slot_of(leaf, 3)))
}

// Whether a color, from a node whose cube has this span, gets to a leaf with its nearest entry.
spec fn leads(nodes: [Node], palette: Palette, node: Node, color: Color, span: u8) -> Bool {
  decreases span

  if not is_branch(node) { return has_nearest(palette, node, color) }
  span > 0
    and roots <= 8 * node <= nodes.size - 8
    and leads(nodes, palette, nodes[8 * node + eighth_of(color, span)], color, span / 2)
}

spec fn is_found(nodes: [Node], palette: Palette, color: Color) -> Bool {
  nodes.size >= roots and leads(nodes, palette, nodes[cell_of(color)], color, root_size - 1)
}

spec fn covers(nodes: [Node], palette: Palette, node: Node, cube: Cube) -> Bool {
  opaque
  every color: Color {
    if cube.has(color) { leads(nodes, palette, node, color, cube.span) }
  }
}

spec fn has_children(nodes: [Node], branch: Node, children: [Node; 8]) -> Bool {
  is_branch(branch)
    and roots <= 8 * branch <= nodes.size - 8
    and every number in 0..8 { nodes[8 * branch + number] == children[number] }
}

// How much nearer an entry is than its rival, in one channel.
spec fn lead_at(entry: u8, rival: u8, level: u8) -> Int {
  opaque
  (rival - level) * (rival - level) - (entry - level) * (entry - level)
}

proof fn leads_add_up(entry: Color, rival: Color, color: Color) {
  claim distance(rival, color) - distance(entry, color)
    == lead_at(entry.red, rival.red, color.red)
      + lead_at(entry.green, rival.green, color.green)
      + lead_at(entry.blue, rival.blue, color.blue)
      + alpha_weight * lead_at(entry.alpha, rival.alpha, color.alpha)
}

proof fn filter_keeps_rising(entries: [u8], limit: Int, keeps: fn(u8) -> Bool) {
  require is_rising(entries, limit)
  decreases entries.size
  claim is_rising(entries.filter(keeps), limit)

  if entries.last() is some(last) {
    filter_keeps_rising(entries[..entries.size - 1], last + 1, keeps)
  }
}

proof fn color_is_in_part(cube: Cube, color: Color, number: Int) {
  require cube.is_aligned(), cube.span > 0, 0 <= number < 8
  claim cube.part(number).is_aligned() by bits
  claim cube.part(number).has(color)
    == (cube.has(color) and eighth_of(color, cube.span) == number) by bits
}

proof fn part_has_its_colors(palette: Palette, cube: Cube, entries: [u8], number: Int) {
  require cube.is_aligned(), cube.span > 0, 0 <= number < 8, are_enough(palette, cube, entries)
  claim cube.part(number).is_aligned()
  claim every color: Color {
    cube.part(number).has(color) == (cube.has(color) and eighth_of(color, cube.span) == number)
  } by {
    color_is_in_part(cube, color, number)
  }

  claim are_enough(palette, cube.part(number), entries)
}

proof fn still_leads(
  before: [Node],
  after: [Node],
  palette: Palette,
  node: Node,
  color: Color,
  span: u8,
) {
  require after.size >= before.size, every i in roots..before.size { after[i] == before[i] }
  require leads(before, palette, node, color, span)
  decreases span
  claim leads(after, palette, node, color, span)

  if is_branch(node) {
    still_leads(before, after, palette, before[8 * node + eighth_of(color, span)], color, span / 2)
  }
}

proof fn still_covers(before: [Node], after: [Node], palette: Palette, node: Node, cube: Cube) {
  require before.is_prefix_of(after), covers(before, palette, node, cube)
  claim covers(after, palette, node, cube)

  prove every color: Color {
    if cube.has(color) { leads(after, palette, node, color, cube.span) }
  } by {
    still_leads(before, after, palette, node, color, cube.span)
  }
}

proof fn leaf_covers(nodes: [Node], palette: Palette, cube: Cube, entries: [u8], leaf: Node) {
  spec last = entries.size - 1

  require are_enough(palette, cube, entries), 0 <= last < 4
  require every slot in 0..4 { slot_of(leaf, slot) == entries[min(slot, last)] }

  claim covers(nodes, palette, leaf, cube)

  prove every color: Color {
    if cube.has(color) { has_nearest(palette, leaf, color) }
  } by {
    prove entries.has(nearest(palette, color))
  }
}

proof fn branch_covers(
  before: [Node],
  after: [Node],
  palette: Palette,
  cube: Cube,
  branch: Node,
  children: [Node; 8],
) {
  require cube.is_aligned(),
    cube.span > 0,
    before.is_prefix_of(after),
    has_children(after, branch, children)
  require every number in 0..8 { covers(before, palette, children[number], cube.part(number)) }
  claim covers(after, palette, branch, cube)

  prove every color: Color {
    if cube.has(color) { leads(after, palette, branch, color, cube.span) }
  } by {
    number = eighth_of(color, cube.span)
    color_is_in_part(cube, color, number)
    still_covers(before, after, palette, children[number], cube.part(number))
  }
}

proof fn root_is_filled(
  first: [Node],
  grown: [Node],
  after: [Node],
  palette: Palette,
  cube: Cube,
  node: Node,
) {
  require cube.is_aligned(), cube.span == root_size - 1, covers(grown, palette, node, cube)
  require first.is_prefix_of(grown),
    first.size >= roots,
    after == grown.with_item_at(cell_of(cube.low), node)
  claim every color: Color {
    if cube.has(color) or (color.alpha == 255 and is_found(first, palette, color)) {
      is_found(after, palette, color)
    }
  } by {
    prove cube.has(color) == (cell_of(color) == cell_of(cube.low))
  }
}

spec fn Octree.has_leaves(self, nodes: Group, colors: Group) -> Bool {
  every k in 0..16 { has_nearest(@palette, nodes[k], opaque_color(colors[k])) }
}

spec fn Octree.key_at(self, leaf: Node, slot: Int, color: u32) -> Int {
  require 0 <= slot < 4, slot_of(leaf, slot) < @palette.size

  key_of(@palette, opaque_color(color), slot_of(leaf, slot))
}

proof fn least_key_is_nearest(palette: Palette, leaf: Node, color: Color, key: u32) {
  spec (a, b, c, d) = (slot_of(leaf, 0), slot_of(leaf, 1), slot_of(leaf, 2), slot_of(leaf, 3))

  require has_nearest(palette, leaf, color)
  require key == min(
    min(key_of(palette, color, a), key_of(palette, color, d)),
    min(key_of(palette, color, b), key_of(palette, color, c)),
  ) or (b == d and key == min(key_of(palette, color, a), key_of(palette, color, d)))

  claim is_nearest(palette, color, key & 0xff)
}

proof fn eighth_is_in_bits(color: u32, cuts: Int) {
  require 0 <= cuts < 3
  claim next_eighth(color <<% cuts) == eighth_of(opaque_color(color), u8(7) >> cuts) by bits
}

proof fn full_alpha_is_opaque(word: u32) {
  claim color_in(word | 0xff00_0000) == opaque_color(word) by bits
}
