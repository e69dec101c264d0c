// The stages that a copy's pixels go through, which are chosen once for two formats and a turn.

import ../geometry { Turn }
import ../pixels/format { Depth, Format }
import ./pass { Pass }
import ./slices { copy_bytes }
import ./turns { mirror, transpose }

type Action = slices | mirror | transpose

// `from` and `to` are the depths that it reads and writes.
pub data Stage { action: Action, from: Depth, to: Depth }

pub type Pipeline { pub readonly stages: List<Stage>, pub readonly turn: Turn }

// Returns none if there are no stages yet for these formats.
pub fn Pipeline.of(from: Format, to: Format, turn: Turn) -> Pipeline? {
  if from != to or from.depth is not 8 | 16 | 32 { return none }
  action: Action = if turn.is_sideways {
    :transpose
  } else if turn.reverses_x {
    :mirror
  } else {
    :slices
  }

  Pipeline { stages: [Stage { action, from: from.depth, to: to.depth }], turn }
}

pub fn Stage.run(self, from: [u8], edit to: [u8], pass: Pass) {
  match @action {
    :slices => copy_bytes(from, edit to, Pass { ..pass, width: pass.width * @from / 8 })
    :mirror => match @from {
      8 => mirror<1>(from, edit to, pass)
      16 => mirror<2>(from, edit to, pass)
      else => mirror<4>(from, edit to, pass)
    }
    :transpose => match @from {
      8 => transpose<1>(from, edit to, pass)
      16 => transpose<2>(from, edit to, pass)
      else => transpose<4>(from, edit to, pass)
    }
  }
}
