import ./helpers/samples { snake }

// Every step of the snake was required as a link.
test "a cut may fall on a required link" {
  expect snake().cut([1, 1, 7]).map(piece => piece.turns) == [0, 0, 3]
}

test "the first length that's too short is refused before the total is" {
  expect snake().cut([20, 0]) fails :too_short(1)
  expect snake().cut([4, 0, -1]) fails :too_short(1)
}
