test "any pixel is repacked to a word, and back, in a few moves" {
  packing = Packing { depth: each(8, 16, 24, 32), order: each(:low_first, :high_first) }
  expect repacking(packing, word).to == 32 and repacking(word, packing).from == 32
}
