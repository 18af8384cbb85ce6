const card = Settings { page_width: 10, page_height: 6 }

fn sized(sizes: [(Length, Length)]) -> List<Unit> {
  sizes.map(((width, height)) => Unit { width, height })
}

test "the heights stop at the first unit that doesn't fit on the page" {
  units = List.filled(9, Unit { width: 5, height: 2 })
  expect least_heights(units, card, 0) == [0, 2, 2, 4, 4, 6, 6]
  expect least_heights(units, card, 7) == [0, 2, 2]
  expect least_heights(units, card, 9) == [0]
}

test "a line ends early so that two tall units can share the next" {
  expect least_heights(sized([(5, 1), (5, 4), (5, 4), (5, 1)]), card, 0) == [0, 1, 4, 5, 6]
}

test "nothing follows the end of a paragraph on its line" {
  word = Unit { width: 1, height: 1 }
  expect least_heights([word, Unit { ..word, ends_line: true }, word], card, 0) == [0, 1, 1, 2]
}

test "a unit that's larger than the page fits nowhere" {
  expect least_heights(sized([each((11, 1), (1, 7))]), card, 0) == [0]
}
