// Draws a battery gauge in 32-bit color, and shows it on a 1-bit panel that is mounted sideways.
// The panel's memory is printed as it's stored, so the gauge stands on its end.

import blitter { Color, Plan, Rect, Surface }

const white = Color { red: 255, green: 255, blue: 255 }
const black = Color { red: 0, green: 0, blue: 0 }
const green = Color { red: 60, green: 220, blue: 80 }

fn fill(canvas: Surface, edit pixels: [u8], area: Rect, color: Color) {
  value = canvas.format.value_of(color)
  for y in area.y..area.y + area.height {
    for x in area.x..area.x + area.width { canvas.set(edit pixels, x, y, value) }
  }
}

fn print_panel(panel: Surface, memory: [u8]) {
  for y in 0..panel.height {
    var line = ""
    for x in 0..panel.width {
      line.add(if panel.get(memory, x, y) == 1 { "##" } else { " ." })
    }

    Console.print(line)
  }
}

fn main() {
  canvas = Surface(blitter.xrgb8888, 14, 9)
  var pixels = canvas.new_buffer()
  fill(canvas, edit pixels, Rect { x: 1, y: 1, width: 11, height: 7 }, white)
  fill(canvas, edit pixels, Rect { x: 2, y: 2, width: 9, height: 5 }, black)
  fill(canvas, edit pixels, Rect { x: 12, y: 3, width: 1, height: 3 }, white)
  fill(canvas, edit pixels, Rect { x: 3, y: 3, width: 3, height: 3 }, green)

  // The panel's rows are 9 pixels wide, and 4 bytes apart.
  panel = Surface(blitter.gray1, 9, 14, stride: 4)
  var memory = panel.new_buffer()
  plan = Plan(canvas, panel, :counterclockwise)
  _ = plan.update(pixels, edit memory)
  Console.print("The whole picture, converted by {plan.method()}:")
  print_panel(panel, memory)

  // When the battery charges, only the area that changed is copied.
  charge = Rect { x: 6, y: 3, width: 3, height: 3 }
  fill(canvas, edit pixels, charge, green)
  if plan.update(pixels, edit memory, charge) is some(written) {
    Console.print(
      "After updating {written.width} x {written.height} at ({written.x}, {written.y}):"
    )
    print_panel(panel, memory)
  }
}
