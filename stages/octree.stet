// Finds the nearest entries of a palette for 16 colors at once, when their alpha makes no
// difference.
//
// The cube of colors is cut into 32 x 32 x 32 cells, and each lists the entries that could be the
// nearest to some color in it. A cell that has more than four is cut in eight, and so on. That ends
// at single colors at the latest, so the answer is exact, and no color takes more than eight
// lookups.

part proofs/octree

import cpu/simd
import cpu/simd512
import ../pixels/color { Color, Palette, alpha_weight, distance, is_nearest, key_of, nearest }
import ./distances { color_in, distances_between, words_of }
import ./pass { Group, Pass, map_values }

// A leaf has the indexes of four entries in its bytes. They rise from the low byte, and the last is
// repeated to fill it. So no leaf is from 1 to 2^24 - 1, and such a node is a branch, whose
// children start at 8 times that number.
type Node = u32

const roots = 32 * 32 * 32
const root_size = 8

pub type Octree { nodes: List<Node>, colors: List<u32>, pub readonly palette: ProofOnly<Palette> }
  where nodes.size >= roots and colors.size == 256
  claim every i in 0..@palette.size { color_in(@colors[i]) == @palette[i] }
  claim every color: Color {
    if color.alpha == 255 { is_found(@nodes, @palette, color) }
  }

// The opaque colors from `low` up to `span` levels more in each channel.
data Cube { low: Color, span: u8 }

fn Cube.eighth(self, number: Int) -> Cube {
  claim result.span == @span / 2
  claim if @is_aligned() and @span > 0 and 0 <= number < 8 { result == @part(number) }

  half = @span / 2 + 1
  low = Color {
    red: @low.red + half * u8(number / 4),
    green: @low.green + half * u8(number / 2 % 2),
    blue: @low.blue + half * u8(number % 2),
  }

  Cube { low, span: half - 1 }
}

// Equal sets of children are stored once, since a ramp of close colors makes thousands of them.
type Builder { nodes: List<Node>, branches: Map<[Node; 8], Node> }
  claim @nodes.size >= roots and @nodes.size % 8 == 0
  claim every children, branch in @branches { has_children(@nodes, branch, children) }

pub fn Octree.new(palette: Palette) -> Octree {
  claim result.palette == palette

  var builder = Builder { nodes: List.filled(roots, u32(0)), branches: Map() }, firsts = List<u8>()
  for index, color in palette {
    if not palette[..index].has(color) { firsts.push(u8(index)) }
  }

  whole = Cube { low: Color { red: 0, green: 0, blue: 0 }, span: 255 }
  builder.fill_roots(palette, whole, firsts)
  Octree { nodes: copy builder.nodes[..], colors: words_of(palette), palette: proof_only(palette) }
}

fn Builder.fill_roots(edit self, palette: Palette, cube: Cube, entries: [u8]) {
  decreases cube.span
  proved require cube.is_aligned(), cube.span >= root_size - 1, are_enough(palette, cube, entries)
  claim every color: Color {
    if cube.has(color) or (color.alpha == 255 and is_found(old @nodes, palette, color)) {
      is_found(@nodes, palette, color)
    }
  }

  if cube.span < root_size {
    node = @node_for(palette, cube, entries)
    low = cube.low
    spec grown = @nodes
    @nodes[root_of([low.blue, low.green, low.red, 0].load_le32(0))] = node
    proof root_is_filled(old @nodes, grown, @nodes, palette, cube, node)
  } else {
    left = candidates(palette, cube, entries)
    for number in 0..8 {
      invariant every color: Color {
        if (cube.has(color) and eighth_of(color, cube.span) < number)
            or (color.alpha == 255 and is_found(old @nodes, palette, color)) {
          is_found(@nodes, palette, color)
        }
      }

      proof part_has_its_colors(palette, cube, left, number)
      @fill_roots(palette, cube.eighth(number), left)
    }
  }
}

fn Builder.node_for(edit self, palette: Palette, cube: Cube, entries: [u8]) -> Node {
  decreases cube.span
  proved require cube.is_aligned(), are_enough(palette, cube, entries)
  claim (old @nodes).is_prefix_of(@nodes) and covers(@nodes, palette, result, cube)

  left = candidates(palette, cube, entries)
  if left.size <= 4 {
    last = left.size - 1
    leaf = [left[0], left[min(1, last)], left[min(2, last)], left[last]].load_le32(0)
    proof leaf_covers(@nodes, palette, cube, left, leaf)
    return leaf
  }

  if cube.span == 0 { panic("one color has only one nearest entry") }
  var children: [Node; 8] = [0; 8]
  for number in 0..8 {
    proof part_has_its_colors(palette, cube, left, number)
    spec before = @nodes
    children[number] = @node_for(palette, cube.eighth(number), left)
    prove every done in 0..number { covers(@nodes, palette, children[done], cube.part(done)) } by {
      still_covers(before, @nodes, palette, children[done], cube.part(done))
    }
  }

  spec before = @nodes
  branch = @branch_to(children)
  proof branch_covers(before, @nodes, palette, cube, branch, children)
  branch
}

fn Builder.branch_to(edit self, children: [Node; 8]) -> Node {
  claim (old @nodes).is_prefix_of(@nodes) and has_children(@nodes, result, children)

  if @branches.get(children) is some(branch) { return branch }
  branch = u32(@nodes.size / 8)
  if not is_branch(branch) { panic("the whole cube of colors has under 2^22 branches") }
  @nodes.extend(children)
  @branches[children] = branch
  branch
}

// Leaves out entries that some rival beats everywhere in a cube. Any entry would do as the rival,
// but the one nearest to the middle rules out the most. A short list is worth trying in pairs.
fn candidates(palette: Palette, cube: Cube, entries: [u8]) -> List<u8> {
  proved require cube.is_aligned(), are_enough(palette, cube, entries)
  claim are_enough(palette, cube, result)

  middle = cube.eighth(0).high()
  rival = entries.min_by(index => distance(palette[index], middle)) else panic("no entry is left")
  left = entries.filter(index => not is_beaten(palette, index, rival, cube))
  proof filter_keeps_rising(
    entries,
    palette.size,
    index => not is_beaten(palette, index, rival, cube),
  )

  // An entry that is nearest to some color isn't beaten, so it's kept.
  prove every color: Color, index: u8 {
    if cube.has(color) and is_nearest(palette, color, index) { left.has(index) }
  } by {
    prove entries.has(index) and not is_beaten(palette, index, rival, cube)
  }

  if not (3 <= left.size <= 8) { return left }
  proof filter_keeps_rising(
    left,
    palette.size,
    index => not left.any(other => is_beaten(palette, index, other, cube)),
  )
  unbeaten = left.filter(index => not left.any(other => is_beaten(palette, index, other, cube)))

  // The same goes for these.
  prove every color: Color, index: u8 {
    if cube.has(color) and is_nearest(palette, color, index) { unbeaten.has(index) }
  } by {
    prove left.has(index) and every other in left { not is_beaten(palette, index, other, cube) }
  }

  unbeaten
}

fn Cube.high(self) -> Color {
  Color { red: @low.red + @span, green: @low.green + @span, blue: @low.blue + @span }
}

inline fn is_beaten(palette: Palette, index: u8, rival: u8, cube: Cube) -> Bool {
  claim every color: Color {
    if result and cube.has(color) { not is_nearest(palette, color, index) }
  }

  lead = best_lead(palette[index], palette[rival], cube.low, cube.high())
  lead < 0 or (lead == 0 and index > rival)
}

pub spec fn is_between(color: Color, low: Color, high: Color) -> Bool {
  low.red <= color.red <= high.red
    and low.green <= color.green <= high.green
    and low.blue <= color.blue <= high.blue
    and low.alpha <= color.alpha <= high.alpha
}

// Returns the most by which an entry is nearer than its rival, to any color from `low` to `high`.
pub inline fn best_lead(entry: Color, rival: Color, low: Color, high: Color) -> Int {
  claim every color: Color {
    if is_between(color, low, high) { distance(rival, color) - distance(entry, color) <= result }
  }

  red = channel_lead(entry.red, rival.red, low.red, high.red)
  green = channel_lead(entry.green, rival.green, low.green, high.green)
  blue = channel_lead(entry.blue, rival.blue, low.blue, high.blue)
  alpha = channel_lead(entry.alpha, rival.alpha, low.alpha, high.alpha)

  // Taken a channel at a time, this is a short search. A user's release gives up on a long one.
  prove every color: Color {
    if is_between(color, low, high) {
      distance(rival, color) - distance(entry, color) <= red + green + blue + alpha_weight * alpha
    }
  } by {
    leads_add_up(entry, rival, color)
  }

  red + green + blue + alpha_weight * alpha
}

// The difference between the two squared gaps is linear, so it's largest at one end of the range.
inline fn channel_lead(entry: u8, rival: u8, low: u8, high: u8) -> Int {
  claim every level: u8 {
    if low <= level <= high { lead_at(entry, rival, level) <= result }
  }

  end = if entry > rival { high } else { low }
  (Int(entry) - rival) * (2 * Int(end) - entry - rival)
}

inline fn root_of(color: u32) -> u32 {
  claim result == cell_of(opaque_color(color))

  ((color >> 9) & 0x7c00) | ((color >> 6) & 0x3e0) | ((color >> 3) & 0x1f)
}

// The color of a word that a search reads.
pub spec fn opaque_color(word: u32) -> Color { Color { ..color_in(word), alpha: 255 } }

// Reads words with blue in the low byte, then green and red, and writes their nearest entries.
pub simd fn Octree.run(self, from: [u8], edit to: [u8], pass: Pass) {
  require pass.fits<4, 1>(from, to)
  proved require pass.source(4).fits(from.size), pass.target(1).fits(to.size)
  claim never panics
  claim pass.target(1).has_changes(old to, to)

  simd512.enable()
  simd.enable_gathers()

  // Screens are mostly runs of one color, so the last answers are kept.
  var last: Group = [0; 16], found: Group = [0; 16], is_first = true
  map_values<4, 1>(from, edit to, pass, colors => {
    invariant is_first
      or every k in 0..16 { is_nearest(@palette, opaque_color(last[k]), found[k] & 0xff) }

    if any_lane(k => colors[k] != last[k]) or is_first {
      (last, found, is_first) = (colors, @find(colors), false)
    }

    // The answers that were kept are never stale.
    prove every k in 0..16 {
      is_nearest(@palette, opaque_color(colors[k]), found[k] & 0xff)
    }

    found
  })
}

inline fn any_lane(test: fn(Int) -> Bool) -> Bool {
  claim result == any k in 0..16 { test(k) }

  var lanes = u32(0)
  for k in 0..16 {
    lanes |= if test(k) { u32(1) << k } else { 0 }
  }

  lanes != 0
}

inline fn is_branch(node: Node) -> Bool { node -% 1 < 0xff_ffff }

// Each lane's answer is in its low byte.
inline fn Octree.find(self, colors: Group) -> Group {
  claim never panics
  claim every k in 0..16 {
    is_nearest(@palette, opaque_color(colors[k]), result[k] & 0xff)
  }

  nodes = @leaves_of(colors)
  if not any_lane(k => nodes[k] & 0xff != nodes[k] >> 24) { return nodes }

  // With the index in the low byte, the least key is the nearest entry, and the first of a tie.
  var keys = @keys<0>(nodes, colors)
  keep_least(edit keys, @keys<3>(nodes, colors))
  if any_lane(k => (nodes[k] >> 8) & 0xff != nodes[k] >> 24) {
    keep_least(edit keys, @keys<1>(nodes, colors))
    keep_least(edit keys, @keys<2>(nodes, colors))
  }

  prove every k in 0..16 {
    is_nearest(@palette, opaque_color(colors[k]), keys[k] & 0xff)
  } by {
    least_key_is_nearest(@palette, nodes[k], opaque_color(colors[k]), keys[k])
  }

  keys
}

inline fn Octree.leaves_of(self, colors: Group) -> Group {
  claim never panics
  claim @has_leaves(result, colors)

  var nodes: Group = [0; 16]
  cells = @nodes[..roots]
  for k in 0..16 { nodes[k] = cells[root_of(colors[k])] }

  var bits = colors
  for cuts in 0..3 {
    invariant every k in 0..16 {
      bits[k] == colors[k] <<% cuts
        and leads(@nodes, @palette, nodes[k], opaque_color(colors[k]), u8(7) >> cuts)
    }

    if not any_lane(k => is_branch(nodes[k])) { break }
    prove every k in 0..16 {
      next_eighth(bits[k]) == eighth_of(opaque_color(colors[k]), u8(7) >> cuts)
    } by {
      eighth_is_in_bits(colors[k], cuts)
    }

    var places: Group = [0; 16], children: Group = [0; 16]
    for k in 0..16 {
      places[k] = if is_branch(nodes[k]) { (nodes[k] <<% 3) | next_eighth(bits[k]) } else { 0 }
    }

    prove every k in 0..16 {
      places[k] == if is_branch(nodes[k]) { 8 * nodes[k] + next_eighth(bits[k]) } else { 0 }
    }

    for k in 0..16 { children[k] = @nodes[places[k]] }
    for k in 0..16 {
      nodes[k] = if is_branch(nodes[k]) { children[k] } else { nodes[k] }
    }

    for k in 0..16 { bits[k] = bits[k] <<% 1 }
  }

  nodes
}

inline fn next_eighth(bits: u32) -> u32 {
  ((bits >> 16) & 4) | ((bits >> 9) & 2) | ((bits >> 2) & 1)
}

inline fn keep_least(edit keys: Group, others: Group) {
  claim every k in 0..16 { keys[k] == min((old keys)[k], others[k]) }

  for k in 0..16 { keys[k] = min(keys[k], others[k]) }
}

// The distances to one of each leaf's four entries. Nothing here wraps, since they're under 2^19.
inline fn Octree.keys<slot>(self, leaves: Group, colors: Group) -> Group {
  proved require @has_leaves(leaves, colors)
  claim never panics
  claim every k in 0..16 { result[k] == @key_at(leaves[k], slot, colors[k]) }

  palette = @colors[..256]
  var indexes: Group = [0; 16], entries: Group = [0; 16], keys: Group = [0; 16]
  for k in 0..16 { indexes[k] = (leaves[k] >> (8 * slot)) & 0xff }
  for k in 0..16 { entries[k] = palette[indexes[k]] }

  var solid: Group = [0; 16]
  for k in 0..16 { solid[k] = colors[k] | 0xff00_0000 }
  prove every k in 0..16 { color_in(solid[k]) == opaque_color(colors[k]) } by {
    full_alpha_is_opaque(colors[k])
  }

  distances = distances_between<16>(entries, solid)
  for k in 0..16 { keys[k] = (distances[k] <<% 8) | indexes[k] }
  keys
}
