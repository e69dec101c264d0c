// Times a display driver's work: 100 frames for each pair of formats, half of them sideways, with
// 500 small copies after each. Its argument is how many times to repeat that, which is 1 by
// default. With `parallel`, frames are copied on several cores. It prints a hash of what was
// written, and logs the median times.

import blitter { Format, Plan, Rect, Surface, Turn, bgr888, gray1, gray4, rgb565, rgb888, xrgb8888 }
import io
import random { Rng }
import ./screens { screen, usual_palette }

const width = 1920
const height = 1080
const frames = 100
const copies_per_frame = 500
const turns: [Turn; 5] = [:clockwise, :counterclockwise, :upright, :mirrored, :upside_down]

data Pair { name: Text, from: Format, to: Format }

fn pairs() -> List<Pair> {
  indexed8 = Format.indexed(8, usual_palette())
  [
    Pair { name: "xrgb8888", from: xrgb8888, to: xrgb8888 },
    Pair { name: "xrgb8888 to rgb565", from: xrgb8888, to: rgb565 },
    Pair { name: "xrgb8888 to rgb565 BE", from: xrgb8888, to: rgb565.with_order(:high_first) },
    Pair { name: "xrgb8888 to rgb888", from: xrgb8888, to: rgb888 },
    Pair { name: "xrgb8888 to gray4", from: xrgb8888, to: gray4 },
    Pair { name: "xrgb8888 to gray1", from: xrgb8888, to: gray1 },
    Pair { name: "xrgb8888 to indexed8", from: xrgb8888, to: indexed8 },
    Pair { name: "rgb565", from: rgb565, to: rgb565 },
    Pair { name: "rgb565 to xrgb8888", from: rgb565, to: xrgb8888 },
    Pair { name: "bgr888 to xrgb8888", from: bgr888, to: xrgb8888 },
    Pair { name: "indexed8 to xrgb8888", from: indexed8, to: xrgb8888 },
    Pair { name: "gray1", from: gray1, to: gray1 },
    Pair { name: "gray1 to rgb565", from: gray1, to: rgb565 },
  ]
}

fn plan_for(pair: Pair, turn: Turn) -> Plan {
  source = Surface(pair.from, width, height)
  turned = turn.apply(source.bounds(), width, height)
  Plan(source, Surface(pair.to, turned.width, turned.height), turn)
}

// Six in ten are glyphs, and the rest changed areas, of which a few are wide.
fn small_copies(edit rng: Rng, plan: Plan, from: [u8], edit to: [u8]) {
  for i in 0..copies_per_frame {
    dice = rng.below(1 << 62)
    (x, y) = (dice % width, (dice >> 12) % height)
    (a, b) = (dice >> 24, dice >> 42)
    if i % 5 < 3 {
      glyph = Rect { x, y, width: 8, height: 16 }
      _ = plan.blit(from, edit to, glyph, a % plan.target.width, b % plan.target.height)
    } else {
      across = 1 + (a & if i % 50 == 4 { 255 } else { 63 })
      _ = plan.update(from, edit to, Rect { x, y, width: across, height: 1 + (b & 63) })
    }
  }
}

fn median(times: [Duration]) -> Int { times.sorted()[times.size / 2].micros() }

// Returns a hash of the last frame that each plan wrote.
fn run(pair: Pair, canvas: Surface, picture: [u8], repeats: Int, in_parallel: Bool) -> u64 {
  source = Surface(pair.from, width, height)
  var from = source.new_buffer(), to = Surface(pair.to, width, height).new_buffer()
  _ = Plan(canvas, source).update(picture, edit from)

  var rng = random.new(2), hash = u64(0), line = pair.name.pad_end(22)
  for turn in turns {
    plan = plan_for(pair, turn)
    count =
      repeats * (if turn.is_sideways { frames / 4 } else { frames / 6 + Int(turn != :upright) })
    var frame_times = List<Duration>(), copy_times = List<Duration>()
    for _ in 0..count {
      start = Clock.monotonic()
      _ = if in_parallel {
        plan.update_in_parallel(from, edit to)
      } else {
        plan.update(from, edit to)
      }

      middle = Clock.monotonic()
      small_copies(edit rng, plan, from, edit to)
      copy_times.push(Clock.monotonic() - middle)
      frame_times.push(middle - start)
    }

    line.add("{median(frame_times)} + {median(copy_times)}".pad_start(15))
    for at in 0..to.size - 7 by 8 {
      hash = (hash.rotate_left(5) ^ to.load_le64(at)) *% 0x100_0193
    }
  }

  io.print_error(line)
  hash
}

fn main() -> u8 {
  args = Env.args()
  in_parallel = args.last() is some(last) and last == "parallel"
  repeats = match args[..args.size - Int(in_parallel)].map(arg => arg.to_int()) {
    [] => 1
    [some(n)] if n > 0 => n
    else => {
      Log.line("usage: driver [REPEATS] [parallel]")
      return 2
    }
  }

  var rng = random.new(1)
  canvas = Surface(xrgb8888, width, height)
  picture = screen(edit rng, canvas)
  io.print_error(
    "us a frame + its copies" + turns.map(turn => turn.name.first_bytes(13).pad_start(15)).join("")
  )
  for pair in pairs() {
    Console.print("{pair.name}: {run(pair, canvas, picture, repeats, in_parallel).hex(16)}")
  }

  0
}
