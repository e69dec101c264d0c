// Makes up copies, and runs them through both the package and the plain version.

import blitter { Anchor, Color, Format, Plan, Rect, Surface, Turn }
import random { Rng }
import ./plain { Job, Kind, Layout, Sheet }

pub const depths = [1, 2, 4, 8, 16, 24, 32]

pub fn format_of(layout: Layout) -> Format {
  format = match layout.kind {
    :rgb([red, green, blue, alpha]) => Format.rgb(layout.depth, red, green, blue, alpha)
    :gray([level, alpha]) => Format.gray(layout.depth, level, alpha)
    :indexed(palette) => Format.indexed(layout.depth, palette)
  }

  format.with_order(if layout.is_high_first { :high_first } else { :low_first })
}

pub fn surface_of(sheet: Sheet) -> Surface {
  Surface(format_of(sheet.layout), sheet.width, sheet.height, sheet.stride)
}

pub fn plan_of(job: Job) -> Plan {
  Plan(surface_of(job.source), surface_of(job.target), job.turn, job.dither, job.anchor)
}

// Whether the package and the plain version leave the same bytes, and report the same area. Both
// buffers start as noise, and have no spare bytes at the end.
pub fn agrees(edit rng: Rng, job: Job) -> Bool {
  plan = plan_of(job)
  from = rng.bytes(plan.source.min_bytes())
  var fast = rng.bytes(plan.target.min_bytes())
  var slow = copy fast
  written = plan.blit(from, edit fast, job.area, job.x, job.y, job.screen.0, job.screen.1)
  written == plain.blit(job, from, edit slow) and fast == slow
}

// The same for an update of the job's area, on one core and on several.
pub fn updates_agree(edit rng: Rng, job: Job) -> Bool {
  plan = plan_of(job)
  from = rng.bytes(plan.source.min_bytes())
  var slow = rng.bytes(plan.target.min_bytes())
  var one = copy slow, several = copy slow
  written = plain.update(job, from, edit slow)
  plan.update(from, edit one, job.area) == written
    and plan.update_in_parallel(from, edit several, job.area) == written
    and one == slow
    and several == slow
}

// Whether an update on several cores leaves the same bytes as on one, and reports the same area.
pub fn agrees_in_parallel(edit rng: Rng, job: Job) -> Bool {
  plan = plan_of(job)
  from = rng.bytes(plan.source.min_bytes())
  var several = rng.bytes(plan.target.min_bytes())
  var one = copy several
  plan.update_in_parallel(from, edit several, job.area) == plan.update(from, edit one, job.area)
    and several == one
}

// Whether a picture of noise gives the same bytes when it's updated whole, on several cores, in
// pieces from the last to the first by `update` and by `blit`, and a few rows at a time through a
// small buffer.
pub fn has_no_seams(edit rng: Rng, plan: Plan, width: Int, height: Int, rows: Int) -> Bool {
  (source, screen) = (plan.source, plan.target)
  from = rng.bytes(source.min_bytes())
  var whole = screen.new_buffer(), several = screen.new_buffer(), pieces = screen.new_buffer()
  var blitted = screen.new_buffer()
  _ = plan.update(from, edit whole)
  _ = plan.update_in_parallel(from, edit several)
  for down in reverse 0..source.height.ceil_div(height) {
    for across in reverse 0..source.width.ceil_div(width) {
      piece = Rect { x: across * width, y: down * height, width, height }
      place = plan.turn.apply(piece, source.width, source.height)
      _ = plan.update(from, edit pieces, piece)
      _ = plan.blit(from, edit blitted, piece, place.x, place.y)
    }
  }

  strip = Surface(screen.format, screen.width, rows)
  small = Plan(source, strip, plan.turn, plan.dithers, plan.anchor)
  var buffer = small.target.new_buffer(), sent = List<u8>()
  for top in 0..screen.height by rows {
    _ = small.blit(from, edit buffer, source.bounds(), 0, -top, screen_y: top)
    sent.extend(buffer[..min(rows, screen.height - top) * screen.stride])
  }

  several == whole and pieces == whole and blitted == whole and sent == whole
}

// Whether the job's area has the same pixels at its place and at another, wherever both are
// written. The other place may stick out on any side, and the target is then somewhere else on the
// screen.
pub fn survives_moving(edit rng: Rng, job: Job) -> Bool {
  plan = plan_of(job)
  target = plan.target
  from = rng.bytes(plan.source.min_bytes())
  (right, down) = (rng.between(-9, 9), rng.between(-9, 9))
  var before = rng.bytes(target.min_bytes()), after = rng.bytes(target.min_bytes())
  first = plan.blit(from, edit before, job.area, job.x, job.y, job.screen.0, job.screen.1)
    else return true
  _ = plan.blit(
    from,
    edit after,
    job.area,
    job.x + right,
    job.y + down,
    any_place(edit rng),
    any_place(edit rng),
  )
  for y in max(first.y, -down)..min(first.y + first.height, target.height - down) {
    for x in max(first.x, -right)..min(first.x + first.width, target.width - right) {
      if target.get(before, x, y) != target.get(after, x + right, y + down) { return false }
    }
  }

  true
}

// A copy of an area of the given size, at any offset within a byte. It sometimes sticks out.
pub fn any_job(
  edit rng: Rng,
  from: Layout,
  to: Layout,
  turn: Turn,
  width: Int,
  height: Int,
) -> Job {
  area = Rect { x: rng.between(-1, 9), y: rng.between(-1, 2), width, height }
  (x, y) = (rng.between(-1, 9), rng.between(-1, 2))
  (across, down) = if turn.is_sideways { (height, width) } else { (width, height) }
  source = any_sheet(edit rng, from, area.x + width, area.y + height)
  target = any_sheet(edit rng, to, x + across, y + down)
  Job { source, target, turn, area, x, y }
}

// The same copy to a target that may be much smaller or larger, in each direction.
pub fn with_any_target(edit rng: Rng, job: Job) -> Job {
  (width, height) = (job.target.width, job.target.height)
  (right, bottom) = (rng.between(width / 2, width * 3 / 2), rng.between(height / 2, height * 3 / 2))
  Job { ..job, target: any_sheet(edit rng, job.target.layout, right, bottom) }
}

// The same copy with dithering, to a target that may be anywhere on the screen.
pub fn dithered(edit rng: Rng, job: Job, anchor: Anchor = :screen) -> Job {
  Job { ..job, dither: true, anchor, screen: (any_place(edit rng), any_place(edit rng)) }
}

fn any_place(edit rng: Rng) -> Int {
  pick(edit rng, [Int.min_value(), -300, 0, Int.max_value() - 15]) + rng.below(16)
}

fn any_sheet(edit rng: Rng, layout: Layout, right: Int, bottom: Int) -> Sheet {
  width = max(right + pick(edit rng, [-1, 0, 0, 1, 9]), 0)
  height = max(bottom + pick(edit rng, [-1, 0, 0, 1]), 0)
  padding = pick(edit rng, [0, 0, 1, 7])
  Sheet { layout, width, height, stride: (width * layout.depth + 7) / 8 + padding }
}

pub fn any_format(edit rng: Rng) -> Format {
  format_of(any_layout(edit rng, pick(edit rng, depths)))
}

pub fn any_layout(edit rng: Rng, depth: Int) -> Layout {
  kind: Kind = match rng.below(if depth <= 8 { 3 } else { 2 }) {
    0 => :rgb(any_masks<4>(edit rng, depth))
    1 => :gray(any_masks<2>(edit rng, depth))
    else => :indexed(any_palette(edit rng, rng.between(1, min(1 << depth, 20))))
  }

  Layout { depth, is_high_first: depth != 8 and rng.chance(0.5), kind }
}

// Cuts a pixel into runs, and deals them out. Some channels get no bits, and some bits no channel.
fn any_masks<n>(edit rng: Rng, depth: Int) -> [u32; n] {
  cuts = (List.filled_by(n - 1, _ => rng.between(0, depth)) + [0, depth]).sorted()
  var masks = [u32(0); n]
  for i in 0..n {
    unused = if cuts[i + 1] - cuts[i] > 1 { pick(edit rng, [0, 0, 1]) } else { 0 }
    masks[i] = u32((1 << cuts[i + 1]) - (1 << (cuts[i] + unused)))
  }

  rng.shuffle(edit masks)
  masks
}

// Half of these palettes are made of a few levels, so that they have ties and repeated colors. One
// in five is all gray.
pub fn any_palette(edit rng: Rng, size: Int) -> List<Color> {
  is_coarse = rng.chance(0.5)
  has_alpha = rng.chance(0.3)
  colors = List.filled_by(size, _ => Color {
    red: any_level(edit rng, is_coarse),
    green: any_level(edit rng, is_coarse),
    blue: any_level(edit rng, is_coarse),
    alpha: if has_alpha { any_level(edit rng, is_coarse) } else { 255 },
  })

  if rng.chance(0.2) { grays_of(colors) } else { colors }
}

// Its entries are clear, opaque or in between.
pub fn any_translucent_palette(edit rng: Rng) -> List<Color> {
  any_palette(edit rng, rng.between(2, 12))
    .map(entry => Color { ..entry, alpha: pick(edit rng, [u8(0), 1, 128, 254, 255]) })
}

pub fn grays_of(palette: [Color]) -> List<Color> {
  palette.map(entry => Color { ..entry, red: entry.green, blue: entry.green })
}

fn any_level(edit rng: Rng, is_coarse: Bool) -> u8 {
  u8(if is_coarse { pick(edit rng, [0, 32, 255]) } else { rng.below(256) })
}

pub fn pick<T: Copy>(edit rng: Rng, choices: [T]) -> T { choices[rng.below(choices.size)] }
