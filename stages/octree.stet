// Finds the nearest entries of a palette for 16 colors at once, when their alpha makes no
// difference.
//
// The cube of colors is cut into 32 x 32 x 32 cells, and each lists the entries that could be the
// nearest to some color in it. A cell that has more than four is cut in eight, and so on. That ends
// at single colors at the latest, so the answer is exact, and no color takes more than eight
// lookups.

import cpu/simd
import cpu/simd512
import ../pixels/color { Color, Palette, alpha_weight, distance }
import ./pass { Group, Pass, add_products, map_values }

// A leaf has the indexes of four entries in its bytes. They rise from the low byte, and the last is
// repeated to fill it. So no leaf is from 1 to 2^24 - 1, and such a node is a branch, whose
// children start at 8 times that number.
type Node = u32

const roots = 32 * 32 * 32
const root_size = 8

// The colors have blue in their low byte, then green, red and how far their alpha is from opaque.
pub type Octree { nodes: List<Node>, colors: List<u32> }
  where nodes.size >= roots and colors.size == 256

// The opaque colors from `low` up to `span` levels more in each channel.
data Cube { low: Color, span: u8 }

fn Cube.eighth(self, number: Int) -> Cube {
  claim result.span == @span / 2

  half = @span / 2 + 1
  low = Color {
    red: @low.red + half * u8(number / 4),
    green: @low.green + half * u8(number / 2 % 2),
    blue: @low.blue + half * u8(number % 2),
  }

  Cube { low, span: half - 1 }
}

// Equal sets of children are stored once, since a ramp of close colors makes thousands of them.
type Builder { nodes: List<Node>, branches: Map<[Node; 8], Node> }

pub fn Octree.new(palette: Palette) -> Octree {
  var builder = Builder { nodes: List.filled(roots, u32(0)), branches: Map() }, firsts = List<u8>()
  for index, color in palette {
    if not palette[..index].has(color) { firsts.push(u8(index)) }
  }

  builder.fill_roots(palette, Cube { low: Color { red: 0, green: 0, blue: 0 }, span: 255 }, firsts)
  var colors = palette.map(color => [color.blue, color.green, color.red, ~color.alpha].load_le32(0))
  colors.grow_to(256, 0)
  Octree { nodes: copy builder.nodes[..], colors }
}

fn Builder.fill_roots(edit self, palette: Palette, cube: Cube, entries: [u8]) {
  decreases cube.span

  if cube.span < root_size {
    node = @node_for(palette, cube, entries)
    low = cube.low
    @nodes[root_of([low.blue, low.green, low.red, 0].load_le32(0))] = node
  } else {
    left = candidates(palette, cube, entries)
    for number in 0..8 { @fill_roots(palette, cube.eighth(number), left) }
  }
}

fn Builder.node_for(edit self, palette: Palette, cube: Cube, entries: [u8]) -> Node {
  decreases cube.span

  left = candidates(palette, cube, entries)
  if left.size <= 4 {
    last = left.size - 1
    return [left[0], left[min(1, last)], left[min(2, last)], left[last]].load_le32(0)
  }

  if cube.span == 0 { panic("one color has only one nearest entry") }
  var children: [Node; 8] = [0; 8]
  for number in 0..8 {
    children[number] = @node_for(palette, cube.eighth(number), left)
  }

  if @branches.get(children) is some(branch) { return branch }
  branch = u32(@nodes.size / 8)
  @nodes.extend(children)
  @branches[children] = branch
  branch
}

// Leaves out entries that some rival beats everywhere in a cube. Any entry would do as the rival,
// but the one nearest to the middle rules out the most. A short list is worth trying in pairs.
fn candidates(palette: Palette, cube: Cube, entries: [u8]) -> List<u8> {
  middle = cube.eighth(0).high()
  rival = entries.min_by(index => distance(palette[index], middle)) else panic("no entry is left")
  left = entries.filter(index => not is_beaten(palette, index, rival, cube))
  if not (3 <= left.size <= 8) { return left }
  left.filter(index => not left.any(other => is_beaten(palette, index, other, cube)))
}

fn Cube.high(self) -> Color {
  Color { red: @low.red + @span, green: @low.green + @span, blue: @low.blue + @span }
}

inline fn is_beaten(palette: Palette, index: u8, rival: u8, cube: Cube) -> Bool {
  lead = best_lead(palette[index], palette[rival], cube.low, cube.high())
  lead < 0 or (lead == 0 and index > rival)
}

// Returns the most by which an entry is nearer than its rival, to any color from `low` to `high`.
pub inline fn best_lead(entry: Color, rival: Color, low: Color, high: Color) -> Int {
  channel_lead(entry.red, rival.red, low.red, high.red)
    + channel_lead(entry.green, rival.green, low.green, high.green)
    + channel_lead(entry.blue, rival.blue, low.blue, high.blue)
    + alpha_weight * channel_lead(entry.alpha, rival.alpha, low.alpha, high.alpha)
}

// The difference between the two squared gaps is linear, so it's largest at one end of the range.
inline fn channel_lead(entry: u8, rival: u8, low: u8, high: u8) -> Int {
  end = if entry > rival { high } else { low }
  (Int(entry) - rival) * (2 * Int(end) - entry - rival)
}

inline fn root_of(color: u32) -> u32 {
  ((color >> 9) & 0x7c00) | ((color >> 6) & 0x3e0) | ((color >> 3) & 0x1f)
}

// Reads words with blue in the low byte, then green and red, and writes their nearest entries.
pub simd fn Octree.run(self, from: [u8], edit to: [u8], pass: Pass) {
  require pass.fits<4, 1>(from, to)
  proved require pass.source(4).fits(from.size), pass.target(1).fits(to.size)
  claim never panics
  claim pass.target(1).has_changes(old to, to)

  simd512.enable()
  simd.enable_gathers()

  // Screens are mostly runs of one color, so the last answers are kept.
  var last: Group = [0; 16], found: Group = [0; 16], is_first = true
  map_values<4, 1>(from, edit to, pass, colors => {
    if any_lane(k => colors[k] != last[k]) or is_first {
      (last, found, is_first) = (colors, @find(colors), false)
    }

    found
  })
}

inline fn any_lane(test: fn(Int) -> Bool) -> Bool {
  var lanes = u32(0)
  for k in 0..16 {
    lanes |= if test(k) { u32(1) << k } else { 0 }
  }

  lanes != 0
}

inline fn is_branch(node: Node) -> Bool { node -% 1 < 0xff_ffff }

inline fn Octree.find(self, colors: Group) -> Group {
  var nodes: Group = [0; 16]
  cells = @nodes[..roots]
  for k in 0..16 { nodes[k] = cells[root_of(colors[k])] }

  var bits = colors
  for _ in 0..3 {
    if not any_lane(k => is_branch(nodes[k])) { break }
    var places: Group = [0; 16], children: Group = [0; 16]
    for k in 0..16 {
      eighth = ((bits[k] >> 16) & 4) | ((bits[k] >> 9) & 2) | ((bits[k] >> 2) & 1)
      places[k] = if is_branch(nodes[k]) { (nodes[k] <<% 3) | eighth } else { 0 }
    }

    for k in 0..16 { children[k] = @nodes[places[k]] }
    for k in 0..16 {
      nodes[k] = if is_branch(nodes[k]) { children[k] } else { nodes[k] }
    }

    for k in 0..16 { bits[k] = bits[k] <<% 1 }
  }

  if not any_lane(k => nodes[k] & 0xff != nodes[k] >> 24) { return nodes }

  // With the index in the low byte, the least key is the nearest entry, and the first of a tie.
  var keys = @keys<0>(nodes, colors)
  keep_least(edit keys, @keys<3>(nodes, colors))
  if any_lane(k => (nodes[k] >> 8) & 0xff != nodes[k] >> 24) {
    keep_least(edit keys, @keys<1>(nodes, colors))
    keep_least(edit keys, @keys<2>(nodes, colors))
  }

  keys
}

inline fn keep_least(edit keys: Group, others: Group) {
  for k in 0..16 { keys[k] = min(keys[k], others[k]) }
}

// The distances to one of each leaf's four entries. Nothing here wraps, since they're under 2^19.
inline fn Octree.keys<slot>(self, leaves: Group, colors: Group) -> Group {
  palette = @colors[..256]
  var indexes: Group = [0; 16], entries: Group = [0; 16], keys: Group = [0; 16]
  for k in 0..16 { indexes[k] = (leaves[k] >> (8 * slot)) & 0xff }
  for k in 0..16 { entries[k] = palette[indexes[k]] }

  var entry_bytes = [u8(0); 64], color_bytes = [u8(0); 64]
  for k in 0..16 { entry_bytes.store_le32(4 * k, entries[k]) }
  for k in 0..16 { color_bytes.store_le32(4 * k, colors[k] & 0xff_ffff) }

  // These are the gaps in blue and red, and in green and alpha.
  var even = [i16(0); 32], odd = [i16(0); 32], weighted = [i16(0); 32]
  for k in 0..32 {
    (entry, color) = (entry_bytes.load_le16(2 * k), color_bytes.load_le16(2 * k))
    even[k] = i16(entry & 0xff) -% i16(color & 0xff)
    odd[k] = i16(entry >> 8) -% i16(color >> 8)
  }

  for k in 0..32 {
    weighted[k] = odd[k] *% if k % 2 == 0 { i16(1) } else { alpha_weight }
  }

  (a, b) = (add_products(even, even), add_products(odd, weighted))
  for k in 0..16 { keys[k] = ((a[k] +% b[k]) <<% 8) | indexes[k] }
  keys
}
