// The plain version: a slow copy, pixel by pixel and often bit by bit, which follows the README.
// It has its own description of a surface, and calls nothing in the package.

import blitter { Anchor, Color, Rect, Turn }

// The masks are red, green, blue and alpha, or level and alpha.
pub type Kind = rgb([u32; 4]) | gray([u32; 2]) | indexed(List<Color>)

pub data Layout { depth: Int, is_high_first: Bool, kind: Kind }
pub data Sheet { layout: Layout, width: Int, height: Int, stride: Int }

// `screen` is where the target's top left corner lies on the screen.
pub data Job {
  source: Sheet,
  target: Sheet,
  turn: Turn,
  area: Rect,
  x: Int,
  y: Int,
  dither: Bool = false,
  anchor: Anchor = :screen,
  screen: (Int, Int) = (0, 0),
}

// Returns the smallest rectangle around the pixels that it wrote.
pub fn blit(job: Job, from: [u8], edit to: [u8]) -> Rect? {
  copy_pixels(job, job.area, from, edit to)
}

// Copies the whole source to the target's corner, but skips the pixels outside the job's area.
pub fn update(job: Job, from: [u8], edit to: [u8]) -> Rect? {
  whole = Rect { width: job.source.width, height: job.source.height }
  copy_pixels(Job { ..job, area: whole, x: 0, y: 0, screen: (0, 0) }, job.area, from, edit to)
}

fn copy_pixels(job: Job, wanted: Rect, from: [u8], edit to: [u8]) -> Rect? {
  (source, target) = (job.source.layout, job.target.layout)
  is_same = source == target
  var written: Rect? = none
  for from_y in wanted.y..wanted.y + wanted.height {
    for from_x in wanted.x..wanted.x + wanted.width {
      (column, row) = (from_x - job.area.x, from_y - job.area.y)
      (right, down) = turned(job.turn, column, row, job.area.width - 1, job.area.height - 1)
      (to_x, to_y) = (job.x + right, job.y + down)
      if job.source.has(from_x, from_y) and job.target.has(to_x, to_y) {
        value = job.source.get(from, from_x, from_y)
        t = job.threshold_of(from_x, from_y, to_x, to_y)
        job.target.set(
          edit to,
          to_x,
          to_y,
          if is_same { value } else { convert(value, source, target, t) },
        )
        written = including(written, to_x, to_y)
      }
    }
  }

  written
}

// The threshold of a source's pixel that lands at (to_x, to_y), if the job dithers.
fn Job.threshold_of(self, from_x: Int, from_y: Int, to_x: Int, to_y: Int) -> Int? {
  if not @dither { return none }
  match @anchor {
    :screen => threshold(i128(to_x) + @screen.0, i128(to_y) + @screen.1)
    :picture => {
      (right, down) = turned(@turn, from_x, from_y, @source.width - 1, @source.height - 1)
      threshold(right, down)
    }
  }
}

// The table is made of the square 0 2 / 3 1, at three scales. The finest counts for the most.
pub fn threshold(x: i128, y: i128) -> Int {
  (column, row) = (Int((x % 8 + 8) % 8), Int((y % 8 + 8) % 8))
  square = [[0, 2], [3, 1]]
  16 * square[row % 2][column % 2]
    + 4 * square[row / 2 % 2][column / 2 % 2]
    + square[row / 4][column / 4]
}

fn including(so_far: Rect?, x: Int, y: Int) -> Rect {
  area = so_far else Rect { x, y, width: 1, height: 1 }
  (left, top) = (min(area.x, x), min(area.y, y))
  (right, bottom) = (max(area.x + area.width, x + 1), max(area.y + area.height, y + 1))
  Rect { x: left, y: top, width: right - left, height: bottom - top }
}

fn turned(turn: Turn, x: Int, y: Int, last_x: Int, last_y: Int) -> (Int, Int) {
  match turn {
    :upright => (x, y)
    :clockwise => (last_y - y, x)
    :upside_down => (last_x - x, last_y - y)
    :counterclockwise => (y, last_x - x)
    :mirrored => (last_x - x, y)
    :flipped => (x, last_y - y)
    :transposed => (y, x)
    :antitransposed => (last_y - y, last_x - x)
  }
}

fn Sheet.has(self, x: Int, y: Int) -> Bool { 0 <= x < @width and 0 <= y < @height }

// Returns which byte of the buffer holds one bit of a pixel's value, and which bit of that byte.
pub fn Sheet.locate(self, x: Int, y: Int, bit: Int) -> (Int, Int) {
  depth = @layout.depth
  if @layout.is_high_first {
    position = x * depth + depth - 1 - bit
    (y * @stride + position / 8, 7 - position % 8)
  } else {
    position = x * depth + bit
    (y * @stride + position / 8, position % 8)
  }
}

fn Sheet.get(self, bytes: [u8], x: Int, y: Int) -> Int {
  var value = 0
  for bit in 0..@layout.depth {
    (at, shift) = @locate(x, y, bit)
    value |= Int((bytes[at] >> shift) & 1) << bit
  }

  value
}

fn Sheet.set(self, edit bytes: [u8], x: Int, y: Int, value: Int) {
  for bit in 0..@layout.depth {
    (at, shift) = @locate(x, y, bit)
    bytes[at] = (bytes[at] & ~(u8(1) << shift)) | (u8((value >> bit) & 1) << shift)
  }
}

data Sample { value: Int, bits: Int }

// Writes a sample's bits over and over, until there are enough, and then drops the extra ones.
fn Sample.resized(self, bits: Int) -> Int {
  if @bits == 0 { return 0 }
  var repeated = @value, count = @bits
  while count < bits {
    (repeated, count) = ((repeated << @bits) | @value, count + @bits)
  }

  repeated >> (count - bits)
}

fn Sample.under(self, mask: u32) -> Int {
  if mask == 0 { 0 } else { @resized(mask.count_ones()) << mask.trailing_zeros() }
}

// Like `under`, but with a threshold it dithers a sample that loses bits.
fn Sample.dithered(self, mask: u32, threshold: Int?) -> Int {
  bits = mask.count_ones()
  if threshold is some(t) and 0 < bits < @bits {
    // This finds the last of the target's values that isn't above the sample, bit by bit.
    var below = 0
    for bit in reverse 0..bits {
      if Sample { value: below + (1 << bit), bits }.resized(@bits) <= @value { below += 1 << bit }
    }

    a = Sample { value: below, bits }.resized(@bits)
    is_up = a != @value
      and 128 * (@value - a) > (2 * t + 1) * (Sample { value: below + 1, bits }.resized(@bits) - a)
    return (below + Int(is_up)) << mask.trailing_zeros()
  }

  @under(mask)
}

fn sample(value: Int, mask: u32) -> Sample {
  Sample { value: (value & mask) >> mask.trailing_zeros(), bits: mask.count_ones() }
}

fn alpha_sample(value: Int, mask: u32) -> Sample {
  if mask == 0 { Sample { value: 1, bits: 1 } } else { sample(value, mask) }
}

fn samples(value: Int, kind: Kind) -> [Sample; 4] {
  match kind {
    :rgb([r, g, b, a]) => [
      sample(value, r),
      sample(value, g),
      sample(value, b),
      alpha_sample(value, a),
    ]
    :gray([v, a]) => [sample(value, v), sample(value, v), sample(value, v), alpha_sample(value, a)]
    :indexed(palette) => {
      color = palette.get(value) else Color { red: 0, green: 0, blue: 0 }
      [byte(color.red), byte(color.green), byte(color.blue), byte(color.alpha)]
    }
  }
}

fn byte(value: u8) -> Sample { Sample { value, bits: 8 } }

fn luma(red: Sample, green: Sample, blue: Sample) -> Sample {
  sum = 19_595 * red.resized(16) + 38_470 * green.resized(16) + 7_471 * blue.resized(16)
  Sample { value: sum / 65_536, bits: 16 }
}

// The gray of this many bits that each of the colors is, if there is one.
fn exact_gray(colors: [Sample; 3], bits: Int) -> Sample? {
  gray = Sample { value: colors[1].resized(bits), bits }
  if colors.all(color => color.bits >= bits and color.value == gray.resized(color.bits)) {
    gray
  } else {
    none
  }
}

fn convert(value: Int, from: Layout, to: Layout, t: Int?) -> Int {
  [red, green, blue, alpha] = samples(value, from.kind)
  match to.kind {
    :rgb([r, g, b, a]) =>
      red.dithered(r, t) + green.dithered(g, t) + blue.dithered(b, t) + alpha.under(a)
    :gray([v, a]) => {
      level = if from.kind is :gray(_) {
        red
      } else if t is not none and exact_gray([red, green, blue], v.count_ones()) is some(gray) {
        gray
      } else {
        luma(red, green, blue)
      }

      level.dithered(v, t) + alpha.under(a)
    }
    :indexed(palette) => {
      if from.kind is :indexed(own) and value < own.size and palette.get(value) == own[value] {
        return value
      }

      is_gray = palette.all(entry => entry.red == entry.green and entry.red == entry.blue)
      gray = luma(red, green, blue).resized(8)
      (r, g, b) = if is_gray {
        (gray, gray, gray)
      } else {
        (red.resized(8), green.resized(8), blue.resized(8))
      }

      a = alpha.resized(8)
      all = List.filled_by(palette.size, index => index)
      clear = all.filter(index => palette[index].alpha == 0)
      undithered = nearest(palette, if a == 0 and clear.size > 0 { clear } else { all }, r, g, b, a)
      threshold_here = t else return undithered
      alike = all.filter(index => palette[index].alpha == palette[undithered].alpha)
      var picks = List<Int>(), error = [0, 0, 0]
      for _ in 0..16 {
        index = nearest(palette, alike, r + error[0], g + error[1], b + error[2], a)
        entry = palette[index]
        error = [error[0] + r - entry.red, error[1] + g - entry.green, error[2] + b - entry.blue]
        picks.push(index)
      }

      picks.sorted_by(index => (brightness(palette[index]), index))[threshold_here / 4]
    }
  }
}

fn brightness(color: Color) -> Int {
  luma(byte(color.red), byte(color.green), byte(color.blue)).value
}

fn nearest(palette: [Color], among: [Int], r: Int, g: Int, b: Int, a: Int) -> Int {
  among.min_by(index => {
    entry = palette[index]
    square(r - entry.red)
      + square(g - entry.green)
      + square(b - entry.blue)
      + 4 * square(a - entry.alpha)
  }) else panic("some entry competes")
}

fn square(n: Int) -> Int { n * n }
