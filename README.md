# blitter

A package that copies rectangles between surfaces of different pixel depths and orientations. It
converts the pixels, and turns or mirrors them, on the way. Add it with
`stet add PATH/TO/THIS/FOLDER me/blitter`.

```stet
import me/blitter { Color, Plan, Rect, Surface }

fn main() {
  canvas = Surface(blitter.xrgb8888, 320, 240)
  var pixels = canvas.new_buffer()
  canvas.set(edit pixels, 0, 0, canvas.format.value_of(Color { red: 255, green: 0, blue: 0 }))

  // A big-endian 16-bit panel that is mounted sideways, with rows 512 bytes apart.
  panel = Surface(blitter.rgb565.with_order(:high_first), 240, 320, stride: 512)
  var memory = panel.new_buffer()

  plan = Plan(canvas, panel, :clockwise)  // Make a plan once, and use it for every frame.
  _ = plan.update(pixels, edit memory)
  Console.print(panel.get(memory, 239, 0).hex(4))  // f800

  // Copy a 16 x 8 sprite, so that its top left corner, once it's turned, is at (100, 50).
  _ = plan.blit(pixels, edit memory, Rect { x: 0, y: 0, width: 16, height: 8 }, 100, 50)
}
```

demo/main.stet drives a 1-bit panel and prints it. To see it, run
`stet build demo/main.stet -o tmp/demo && tmp/demo`.

| Call | What it does |
|-|-|
| `Format.rgb(depth, red, green, blue, alpha)` | Describes pixels by masks. The depth is 1, 2, 4, 8, 16, 24 or 32. `rgb565`, `argb8888`, `gray1` and others are ready made |
| `Format.gray(depth)`, `Format.indexed(depth, palette)` | Describes grays, or indexes of up to 8 bits |
| `format.with_order(order)` | Sets the byte order, or the order within a byte. The defaults are little-endian, and the leftmost pixel in the high bits |
| `Surface(format, width, height, stride)` | Says where the pixels are in a buffer, which stays yours |
| `Plan(source, target, turn)` | Chooses the inner loop, which `method()` names. The turn is `:upright`, `:clockwise`, `:upside_down`, `:counterclockwise`, `:mirrored`, `:flipped`, `:transposed` or `:antitransposed` |
| `plan.update(from, edit to, changed)` | Copies the whole picture, or only the area that changed, to its place in the turned whole |
| `plan.blit(from, edit to, area, x, y)` | Copies an area to any place |

Both copies clip to both surfaces, and return the rectangle that they wrote, or none. They fail only
if a buffer is too short. They use no heap, and under 64 KB of stack.

## How colors are converted
- Between equal formats, every bit is copied. Otherwise, bits that belong to no channel become 0.
- A channel is widened by repeating its bits, and narrowed by dropping its low ones. A missing color
  channel is 0, and a missing alpha is opaque. Alpha is copied like any channel, and never blended.
- A color's gray is (19,595 red + 38,470 green + 7,471 blue) / 65,536, at 16 bits a channel.
- A color becomes the palette's nearest entry, by squared distance at 8 bits a channel, with alpha
  counted four times. The first entry wins a tie, but an index is kept if both palettes have the
  same color there. An index that its palette lacks is opaque black.

## Speed
Sideways copies are transposed in tiles of 34 KB. These are nanoseconds a pixel for 1920 x 1080 of
noise, on one core of a Xeon server. bench/main.stet measures them.

| Formats | Inner loop | Upright | Sideways |
|-|-|-:|-:|
| xrgb8888, unchanged | slices | 0.34 | 0.46 |
| gray1, unchanged | slices | 0.01 | 0.07 |
| gray1 to rgb565 | a table of bytes | 0.14 | 0.19 |
| rgb565 to 256 colors | a table of pixels | 0.69 | 0.91 |
| xrgb8888 to rgb565 | vector shifts | 0.39 | 0.60 |
| xrgb8888 to gray4 | vector luma | 0.56 | 0.82 |
| xrgb8888 to 256 colors | a search of a few entries | 9.2 | 9.3 |

## What's proved
- Widening a channel and narrowing it again returns the original value, for any widths and masks.
  So does converting one pixel to an RGB format with channels at least as wide, and back. Zero stays
  zero, and full stays full.
- Clipping keeps exactly the pixels that are in the area and in both surfaces, and moves none.
- The function that writes a piece of a row changes no bit outside that piece, even in a shared
  byte. That it's given the right pieces is only tested.
- A copy never allocates, so it makes no temporary picture.
- A copy fails exactly when a buffer is shorter than its surface's `min_bytes()`, and has then written
  nothing.
- The simple rule for matching a color to a palette picks an entry that no other is nearer than.

## What's only tested
- That the fast paths give the right pixels. They're compared with tests/plain.stet, a separate
  pixel-by-pixel version, on made-up formats, strides and rectangles, at every offset within a byte,
  and in optimized builds up to 3840 x 2160. The proofs about colors are of the one-pixel rules, so
  it's these tests that carry them over to whole copies.
- Round trips of grays and of palettes, and the refusal of impossible formats and surfaces.
- That a sideways copy, in a simulated cache, has under one first-level miss for four pixels, and
  under 1.5 second-level misses for each cache line of the two pictures.

The inner loops' indexes are checked at run time wherever they aren't proved. `get` and `set` panic
if the pixel is outside the surface, the buffer is too short or the value has too many bits.
