const screen = Extent { width: 10, height: 6 }

test "a clockwise turn takes the top left corner to the top right" {
  corner = Rect { width: 3, height: 1 }
  expect Turn.clockwise.apply(corner, 10, 6) == Rect { x: 5, y: 0, width: 1, height: 3 }
  expect Turn.counterclockwise.apply(corner, 10, 6) == Rect { x: 0, y: 7, width: 1, height: 3 }
}

test "the inverse undoes a turn" (turn: Turn, x: i8, y: i8, width: u8, height: u8) {
  area = Rect { x, y, width, height }
  whole = turn.apply(Rect { width: 10, height: 6 }, 10, 6)
  expect turn.inverse().apply(turn.apply(area, 10, 6), whole.width, whole.height) == area
}

test "what sticks out of a mirrored copy is cut from the other end" {
  expect clip(Rect { width: 10, height: 6 }, screen, :mirrored, -3, 0, screen)
    == Clipped { from: Rect { width: 7, height: 6 }, to: Rect { width: 7, height: 6 } }
}

test "empty and distant rectangles leave nothing" {
  far = each(Int.min_value(), Int.max_value())
  turn = each(Turn.all)
  expect clip(Rect { width: 4, height: 4 }, screen, turn, far, 0, screen) is none
  expect clip(Rect { x: far, width: far, height: 4 }, screen, turn, 0, 0, screen) is none
  expect clip(Rect { x: 5, width: each(0, -2), height: 4 }, screen, turn, 3, 0, screen) is none
}
