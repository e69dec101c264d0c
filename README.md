# blitter

A package that copies rectangles between surfaces of different pixel depths and orientations. It
converts the pixels, and turns or mirrors them, on the way. Add it with
`stet add PATH/TO/THIS/FOLDER me/blitter`.

```stet
import me/blitter { Color, Plan, Rect, Surface }

fn main() {
  canvas = Surface(blitter.xrgb8888, 320, 240)
  var pixels = canvas.new_buffer()
  canvas.set(edit pixels, 0, 0, canvas.format.value_of(Color { red: 255, green: 0, blue: 0 }))

  // A big-endian 16-bit panel that is mounted sideways, with rows 512 bytes apart.
  panel = Surface(blitter.rgb565.with_order(:high_first), 240, 320, stride: 512)
  var memory = panel.new_buffer()

  plan = Plan(canvas, panel, :clockwise)  // Make a plan once, and use it for every frame.
  _ = plan.update(pixels, edit memory)
  Console.print(panel.get(memory, 239, 0).hex(4))  // f800

  // Copy a 16 x 8 sprite, so that its top left corner, once it's turned, is at (100, 50).
  _ = plan.blit(pixels, edit memory, Rect { x: 0, y: 0, width: 16, height: 8 }, 100, 50)
}
```

demo/main.stet drives a 1-bit panel and prints it. To see it, run
`stet build demo/main.stet -o tmp/demo && tmp/demo`.

| Call | What it does |
|-|-|
| `Format.rgb(depth, red, green, blue, alpha)` | Describes pixels by masks. The depth is 1, 2, 4, 8, 16, 24 or 32. `rgb565`, `argb8888`, `gray1` and others are ready made |
| `Format.gray(depth)`, `Format.indexed(depth, palette)` | Describes grays, or indexes of up to 8 bits |
| `format.with_order(order)` | Sets the byte order, or the order within a byte. The defaults are little-endian, and the leftmost pixel in the high bits |
| `Surface(format, width, height, stride)` | Says where the pixels are in a buffer, which stays yours |
| `Plan(source, target, turn)` | Chooses the inner loop, which `method()` names. The turn is `:upright`, `:clockwise`, `:upside_down`, `:counterclockwise`, `:mirrored`, `:flipped`, `:transposed` or `:antitransposed` |
| `plan.update(from, edit to, changed)` | Copies the whole picture, or only the area that changed, to its place in the turned whole |
| `plan.update_in_parallel(from, edit to, changed)` | Does the same on several cores, if the area is large. Use it for whole frames, if your program may have threads |
| `plan.blit(from, edit to, area, x, y)` | Copies an area to any place |

All three copies clip to both surfaces, and return the rectangle that they wrote, or none. They fail
only if a buffer is too short. `update` and `blit` use no heap, and under 32 KB of stack.

## How colors are converted
- Between equal formats, every bit is copied. Otherwise, bits that belong to no channel become 0.
- A channel is widened by repeating its bits, and narrowed by dropping its low ones. A missing color
  channel is 0, and a missing alpha is opaque. Alpha is copied like any channel, and never blended.
- A color's gray is (19,595 red + 38,470 green + 7,471 blue) / 65,536, at 16 bits a channel.
- A color becomes the palette's nearest entry, by squared distance at 8 bits a channel, with alpha
  counted four times. The first entry wins a tie, but an index is kept if both palettes have the
  same color there. An index that its palette lacks is opaque black.

## Speed
A copy goes through a few stages, such as converting, turning and packing, in tiles of up to 8 KB.
These are nanoseconds a pixel for 1920 x 1080 of noise, on one core of a Xeon server with AVX-512.
They're the best of several runs of bench/main.stet.

| Formats | Inner loop | Upright | Sideways |
|-|-|-:|-:|
| xrgb8888, unchanged | slices | 0.34 | 0.35 |
| gray1, unchanged | slices | 0.004 | 0.09 |
| gray1 to rgb565 | a small table, in registers | 0.10 | 0.21 |
| rgb565 to 256 colors | a table of pixels | 0.37 | 0.57 |
| xrgb8888 to rgb565 | vector shifts | 0.27 | 0.30 |
| xrgb8888 to gray4 | vector luma | 0.20 | 0.30 |
| xrgb8888 to 256 colors | a search of four entries | 2.5 | 2.9 |

bench/driver.stet times a display driver's work, with frames of panels, text and photographs, and
500 small copies after each. There a small copy takes 0.2 to 0.7 microseconds on average, or 1.2 if
it's matched to a palette, and `update_in_parallel` copies frames 2.3 times as fast on four cores.

A plan takes microseconds to make and has up to 2 KB of tables, unless pixels of more than 8 bits are
matched to a palette. Then it usually takes 5 to 10 ms and about 150 KB. A ramp of 256 grays takes a
tenth of a second. If both the pixels and the palette are translucent, a plan may have megabytes, and
a pixel may take over 100 ns.

## What's proved
These hold for `update`, `update_in_parallel` and `blit`, with any plan, rectangle and buffers.
- A copy changes no bit of the target's buffer outside the rectangle that it returns, not even in a
  byte that the rectangle shares, or in padding. So `get` finds every other pixel as it was.
- That rectangle has exactly the places where the area's pixels land, of those that are on both
  surfaces. An update lands where it would in the turned whole, whatever the target's size.
- A copy never panics. So every tile fits its scratch buffer, and no stage reads past a buffer's end.
- A copy fails exactly when a buffer is shorter than its surface's `min_bytes()`, and has then written
  nothing.
- `update` and `blit` never allocate, so they make no temporary picture.
- Clipping keeps exactly the pixels that are in the area and in both surfaces, and moves none.

These are about colors. The one-pixel rules are `convert`, in pixels/convert.stet.
- The arithmetic of a plan's stages gives each pixel the value that the one-pixel rules do, for any
  masks, byte orders and palettes. That covers the shifts, both loops for grays, the tables and both
  palette searches. **The proof is of a pixel that is already in a vector's lane,** and stops before
  the code that calls each loop, fills its lanes and stores them. It also leaves out the table that
  matches 16-bit pixels to a palette.
- A color is matched to the palette's nearest entry, and to the first of a tie. The searches never
  rule that entry out.
- By the one-pixel rules, a pixel that goes to a wider format and back has its channels as they were.
  That's from colors to colors whose channels are at least as wide, and from grays to such grays or
  colors. When a channel is widened or narrowed, zero stays zero and full stays full.
- An index comes back with the same color from any palette that has that color, and from colors with
  at least 8 bits a channel. Those need no alpha if the color is opaque. An index that its palette
  lacks isn't covered.

And a format or a surface is refused exactly if it breaks the limits in NOTES.md, or has a depth that
isn't listed above, or rows that would overlap.

## What's only tested
- That each pixel of a copy is written, and with the value of the right source pixel. Cutting into
  tiles, loading, turning, unpacking and packing are only proved to stay inside their bounds. All
  three copies are compared with tests/plain.stet, a separate pixel-by-pixel version, on made-up
  formats, strides and rectangles. So is `blit` at every offset within a byte, and in optimized builds
  up to 3840 x 2160. `update_in_parallel` is also run with real threads.
- That the one-pixel rules are those under "How colors are converted", by the same comparisons.
- The table for 16-bit pixels and a palette. All of its entries are tried, for two formats.
- The bytes of each ready-made format, and which error a refusal gives.
- That `update` and `blit` use under 32 KB of stack. The compiler's figure for their deepest calls is
  about 20 KB, which leaves out the C library's functions.
- That a sideways copy of 2048 x 2048, in a simulated cache, has under one first-level miss for four
  pixels, and under 1.5 second-level misses for each cache line of the two pictures. That's tried for
  each depth, each sideways turn and 16 conversions. Two of those, gray1 to gray2 and to gray4, take
  1.8 second-level misses, and are held to 2.
- That a sideways strip, from 1 to 40 pixels thick, misses the first level for under half of its
  pixels, or else under 2.5 times as often as just touching them would. So one that is only 1 to 3
  pixels thick may still miss for most of its pixels.

## What's checked at run time
Making a format, a surface or a plan isn't proved free of panics. Their indexes and sums are checked
as they run, and so are a few assumptions, such as that an octree has under 2^24 branches. `get` and
`set` panic if the pixel is outside the surface, the buffer is too short or the value has too many
bits. `Turn.apply` doesn't clip, and panics if a rectangle is so far away or so large that an Int
overflows.
