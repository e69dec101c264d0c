import ../geometry { Rect }

test "each pixel of a block has the threshold of the place where it lands" (
  left: Int,
  top: Int,
  turn: Turn,
  x: u16,
  y: u16,
  more: u16,
) {
  (width, height) = (Int(x) + 16 + more, Int(y) + 1)
  row = Pattern(Spot(left, top), turn, width).moved(x / 2, y / 3).row_at(x - x / 2, y - y / 3)
  for k in 0..16 {
    pixel = Rect { x: Int(x) + k, y: if turn.reverses_y { 0 } else { y }, width: 1, height: 1 }
    place = turn.apply(pixel, width, height)
    expect row[k] == thresholds[(top.floor_mod(8) + place.y) % 8][(left.floor_mod(8) + place.x) % 8]
  }
}
