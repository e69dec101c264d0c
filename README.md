# blitter

A package that copies rectangles between surfaces of different pixel depths and orientations. It
converts the pixels, and turns or mirrors them, on the way. Add it with
`stet add PATH/TO/THIS/FOLDER me/blitter`.

```stet
import me/blitter { Color, Plan, Rect, Surface }

fn main() {
  canvas = Surface(blitter.xrgb8888, 320, 240)
  var pixels = canvas.new_buffer()
  canvas.set(edit pixels, 0, 0, canvas.format.value_of(Color { red: 255, green: 0, blue: 0 }))

  // A big-endian 16-bit panel that is mounted sideways, with rows 512 bytes apart.
  panel = Surface(blitter.rgb565.with_order(:high_first), 240, 320, stride: 512)
  var memory = panel.new_buffer()

  plan = Plan(canvas, panel, :clockwise)  // Make a plan once, and use it for every frame.
  _ = plan.update(pixels, edit memory)
  Console.print(panel.get(memory, 239, 0).hex(4))  // f800

  // Copy a 16 x 8 sprite, so that its top left corner, once it's turned, is at (100, 50).
  _ = plan.blit(pixels, edit memory, Rect { x: 0, y: 0, width: 16, height: 8 }, 100, 50)
}
```

demo/main.stet drives a 1-bit panel and prints it. To see it, run
`stet build demo/main.stet -o tmp/demo && tmp/demo`.

| Call | What it does |
|-|-|
| `Format.rgb(depth, red, green, blue, alpha)` | Describes pixels by masks. The depth is 1, 2, 4, 8, 16, 24 or 32. `rgb565`, `argb8888`, `gray1` and others are ready made |
| `Format.gray(depth)`, `Format.indexed(depth, palette)` | Describes grays, or indexes of up to 8 bits |
| `format.with_order(order)` | Sets the byte order, or the order within a byte. The defaults are little-endian, and the leftmost pixel in the high bits |
| `Surface(format, width, height, stride)` | Says where the pixels are in a buffer, which stays yours |
| `Plan(source, target, turn)` | Chooses the inner loop, which `method()` names. The turn is `:upright`, `:clockwise`, `:upside_down`, `:counterclockwise`, `:mirrored`, `:flipped`, `:transposed` or `:antitransposed` |
| `plan.update(from, edit to, changed)` | Copies the whole picture, or only the area that changed, to its place in the turned whole |
| `plan.update_in_parallel(from, edit to, changed)` | Does the same on several cores, if the area is large. Use it for whole frames, if your program may have threads |
| `plan.blit(from, edit to, area, x, y)` | Copies an area to any place |

All three copies clip to both surfaces, and return the rectangle that they wrote, or none. They fail
only if a buffer is too short. `update` and `blit` use no heap, and under 32 KB of stack.

## How colors are converted
- Between equal formats, every bit is copied. Otherwise, bits that belong to no channel become 0.
- A channel is widened by repeating its bits, and narrowed by dropping its low ones. A missing color
  channel is 0, and a missing alpha is opaque. Alpha is copied like any channel, and never blended.
- A color's gray is (19,595 red + 38,470 green + 7,471 blue) / 65,536, at 16 bits a channel.
- A color becomes the palette's nearest entry, by squared distance at 8 bits a channel, with alpha
  counted four times. The first entry wins a tie, but an index is kept if both palettes have the
  same color there. An index that its palette lacks is opaque black.

## Speed
A copy goes through a few stages, such as converting, turning and packing, in tiles of up to 8 KB.
These are nanoseconds a pixel for 1920 x 1080 of noise, on one core of a Xeon server with AVX-512.
They're the best of several runs of bench/main.stet.

| Formats | Inner loop | Upright | Sideways |
|-|-|-:|-:|
| xrgb8888, unchanged | slices | 0.34 | 0.35 |
| gray1, unchanged | slices | 0.004 | 0.09 |
| gray1 to rgb565 | a small table, in registers | 0.10 | 0.21 |
| rgb565 to 256 colors | a table of pixels | 0.37 | 0.57 |
| xrgb8888 to rgb565 | vector shifts | 0.27 | 0.30 |
| xrgb8888 to gray4 | vector luma | 0.20 | 0.30 |
| xrgb8888 to 256 colors | a search of four entries | 2.5 | 2.9 |

bench/driver.stet times a display driver's work, with frames of panels, text and photographs, and
500 small copies after each. There a small copy takes 0.2 to 0.7 microseconds on average, or 1.2 if
it's matched to a palette, and `update_in_parallel` copies frames 2.3 times as fast on four cores.

A plan takes microseconds to make and has up to 2 KB of tables, unless pixels of more than 8 bits are
matched to a palette. Then it usually takes 5 to 10 ms and about 150 KB. A ramp of 256 grays takes a
tenth of a second. If both the pixels and the palette are translucent, a plan may have megabytes, and
a pixel may take over 100 ns.

## What's proved
- Widening a channel and narrowing it again returns the original value, for any widths and masks.
  So does converting one pixel to an RGB format with channels at least as wide, and back. Zero stays
  zero, and full stays full.
- Clipping keeps exactly the pixels that are in the area and in both surfaces, and moves none.
- The mask for a byte that a row shares with its neighbors has exactly the row's bits, and blending
  under a mask changes no other bit.
- `update` and `blit` never allocate, so they make no temporary picture.
- A copy fails exactly when a buffer is shorter than its surface's `min_bytes()`, and has then written
  nothing.
- The simple rule for matching a color to a palette picks an entry that no other is nearer than.

## What's only tested
- That the fast paths give the right pixels. They're compared with tests/plain.stet, a separate
  pixel-by-pixel version, on made-up formats, strides and rectangles, at every offset within a byte,
  and in optimized builds up to 3840 x 2160. The proofs about colors are of the one-pixel rules, so
  it's these tests that carry them over to whole copies.
- That a whole copy changes nothing outside its rectangle.
- That `update_in_parallel` writes what `update` does, also with real threads.
- Round trips of grays and of palettes, and the refusal of impossible formats and surfaces.
- That a sideways copy, in a simulated cache, has under one first-level miss for four pixels, and
  under 1.5 second-level misses for each cache line of the two pictures.

The inner loops' indexes are checked at run time wherever they aren't proved. `get` and `set` panic
if the pixel is outside the surface, the buffer is too short or the value has too many bits.
