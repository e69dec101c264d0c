// Exports the two copies and nothing else, so that a library's header says how much stack they use.
// test/stack.sh reads it.

import blitter { Plan, Rect }

// The plan is a parameter, so that the figure holds for every plan.
pub type Copier { plan: Plan }

export fn Copier.update(self, from: [u8], edit to: [u8]) -> Bool {
  (@plan.update(from, edit to) catch _ { none }) is not none
}

export fn Copier.blit(
  self,
  from: [u8],
  edit to: [u8],
  x: Int,
  y: Int,
  width: Int,
  height: Int,
) -> Bool {
  (@plan.blit(from, edit to, Rect { x, y, width, height }, y, x, x, y) catch _ { none }) is not none
}
