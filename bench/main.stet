// Times whole frames between common formats, in nanoseconds a pixel. Build it with optimization.
// Its arguments are the frame's width and height, which are 1920 and 1080 by default. A ~ in a
// pair's name means that it's dithered.

import blitter { Color, Format, Plan, Surface, Turn }
import random

const turns: [Turn; 3] = [:upright, :mirrored, :clockwise]

data Pair { name: Text, from: Format, to: Format, dither: Bool = false }

fn pairs() -> List<Pair> {
  var rng = random.new(1)
  colors = List.filled_by(256, _ => {
    Color { red: u8(rng.below(256)), green: u8(rng.below(256)), blue: u8(rng.below(256)) }
  })

  indexed8 = Format.indexed(8, colors)
  seven = Format.indexed(4, colors[..7])
  [
    Pair { name: "xrgb8888", from: blitter.xrgb8888, to: blitter.xrgb8888 },
    Pair { name: "rgb888", from: blitter.rgb888, to: blitter.rgb888 },
    Pair { name: "rgb565", from: blitter.rgb565, to: blitter.rgb565 },
    Pair { name: "gray8", from: blitter.gray8, to: blitter.gray8 },
    Pair { name: "gray4", from: blitter.gray4, to: blitter.gray4 },
    Pair { name: "gray1", from: blitter.gray1, to: blitter.gray1 },
    Pair { name: "gray1 to rgb565", from: blitter.gray1, to: blitter.rgb565 },
    Pair { name: "indexed8 to xrgb8888", from: indexed8, to: blitter.xrgb8888 },
    Pair { name: "indexed8 to gray4", from: indexed8, to: blitter.gray4 },
    Pair { name: "xrgb8888 to rgb565", from: blitter.xrgb8888, to: blitter.rgb565 },
    Pair { name: "rgb565 to xrgb8888", from: blitter.rgb565, to: blitter.xrgb8888 },
    Pair { name: "bgr888 to xrgb8888", from: blitter.bgr888, to: blitter.xrgb8888 },
    Pair { name: "abgr8888 to rgb888", from: blitter.abgr8888, to: blitter.rgb888 },
    Pair { name: "gray8 to gray1", from: blitter.gray8, to: blitter.gray1 },
    Pair { name: "xrgb8888 to gray4", from: blitter.xrgb8888, to: blitter.gray4 },
    Pair { name: "rgb565 to indexed8", from: blitter.rgb565, to: indexed8 },
    Pair { name: "xrgb8888 to indexed8", from: blitter.xrgb8888, to: indexed8 },
    Pair { name: "xrgb8888 ~ rgb565", from: blitter.xrgb8888, to: blitter.rgb565, dither: true },
    Pair { name: "xrgb8888 ~ gray1", from: blitter.xrgb8888, to: blitter.gray1, dither: true },
    Pair { name: "gray8 ~ gray1", from: blitter.gray8, to: blitter.gray1, dither: true },
    Pair { name: "gray4 ~ gray1", from: blitter.gray4, to: blitter.gray1, dither: true },
    Pair { name: "indexed8 ~ 7 colors", from: indexed8, to: seven, dither: true },
    Pair { name: "xrgb8888 ~ 7 colors", from: blitter.xrgb8888, to: seven, dither: true },
    Pair { name: "xrgb8888 ~ indexed8", from: blitter.xrgb8888, to: indexed8, dither: true },
  ]
}

// Returns the time of the fastest of several frames of noise. Slow ones get fewer tries.
fn frame_time(plan: Plan) -> Duration {
  var rng = random.new(2)
  from = rng.bytes(plan.source.min_bytes())
  var to = plan.target.new_buffer(), best = 24h
  first = Clock.monotonic()
  for _ in 0..20 {
    start = Clock.monotonic()
    if start - first > 1s { break }
    _ = plan.update(from, edit to)
    best = min(best, Clock.monotonic() - start)
  }

  best
}

fn report(width: Int, height: Int) {
  Console.print("".pad_end(22) + turns.map(turn => turn.name.pad_start(11)).join(""))
  for pair in pairs() {
    var line = pair.name.pad_end(22)
    for turn in turns {
      source = Surface(pair.from, width, height)
      turned = turn.apply(source.bounds(), width, height)
      time =
        frame_time(Plan(source, Surface(pair.to, turned.width, turned.height), turn, pair.dither))
      line.add((time.float_seconds() * 1e9 / F64(width * height)).to_fixed(3).pad_start(11))
    }

    Console.print(line)
  }
}

fn main() -> u8 {
  match Env.args().map(arg => arg.to_int()) {
    [] => report(1920, 1080)
    [some(width), some(height)] if width > 0 and height > 0 => report(width, height)
    else => {
      Log.line("usage: bench [WIDTH HEIGHT]")
      return 2
    }
  }

  0
}
