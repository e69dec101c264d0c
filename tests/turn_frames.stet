// Turns a frame clockwise some number of times, for test/cache_misses.sh to watch.
// Its sides are a power of two, which is the worst case for a cache.

import blitter { Format, Plan, Surface }

fn main() -> u8 {
  [some(depth), some(times)] = Env.args().map(arg => arg.to_int()) else return 2
  surface = Surface(Format.gray(depth), 2048, 2048)
  plan = Plan(surface, surface, :clockwise)
  from = List.filled(surface.min_bytes(), u8(1))
  var to = surface.new_buffer()
  for _ in 0..times { _ = plan.update(from, edit to) }
  Console.print("{to[0]}")
  0
}
