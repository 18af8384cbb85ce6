import ./tests/sketches { sized }

const card = Settings { page_width: 10, page_height: 6, turn_time: 2s }

test "the heights stop at the first unit that doesn't fit on the page" {
  units = List.filled(9, Unit { width: 5, height: 2 })
  expect least_heights(units, card, 0) == [0, 2, 2, 4, 4, 6, 6]
  expect least_heights(units, card, 7) == [0, 2, 2]
  expect least_heights(units, card, 9) == [0]
}

test "a line ends early so that two tall units can share the next" {
  expect least_heights(sized([(5, 1), (5, 4), (5, 4), (5, 1)]), card, 0) == [0, 1, 4, 5, 6]
}

test "nothing follows the end of a paragraph on its line" {
  word = Unit { width: 1, height: 1 }
  expect least_heights([word, Unit { ..word, ends_line: true }, word], card, 0) == [0, 1, 1, 2]
}

test "a unit that's larger than the page fits nowhere" {
  expect least_heights(sized([each((11, 1), (1, 7))]), card, 0) == [0]
}

fn line_lengths(units: [Unit], settings: Settings, end: Size) -> List<Int> {
  heights = least_heights(units, settings, 0)
  break_lines(units, settings, 0, end, heights).map(row => row.end - row.start)
}

test "a loose page's units are spread evenly over its lines" {
  units = List.filled(20, Unit { width: 2, height: 2 })
  expect line_lengths(units, card, 12) == [4, 4, 4]
  expect line_lengths(units, card, 6) == [3, 3]
  expect line_lengths(units, card, 0) == []
}

test "the least gain in evenness counts, however fine the scale" {
  long = Unit { width: 2_000_000_001, height: 1 }
  units = [long] + List.filled(4, Unit { width: 1, height: 1 }) + [long, long]
  expect line_lengths(units, Settings { ..card, page_width: 4_000_000_000 }, 6) == [3, 3]
}

test "the last line of a paragraph or of the material may be short" {
  var units = List.filled(12, Unit { width: 2, height: 1 })
  units[5].ends_line = true
  expect line_lengths(units, card, 12) == [5, 1, 5, 1]
}

test "lines are uneven only if the even ones wouldn't fit" {
  units = sized([(5, 1), (5, 4), (5, 4), (5, 1)])
  expect line_lengths(units, Settings { ..card, page_height: 8 }, 4) == [2, 2]
  expect line_lengths(units, Settings { ..card, page_height: 7 }, 4) == [1, 2, 1]
}

test "of two ways that are equally even, the one that fits is taken" {
  // Lines of 1, 2, 2 and 1 units are just as even, but they're too tall.
  units = sized([(3, 3), (1, 2), (2, 1), (1, 1), (3, 1), (4, 3)])
  expect line_lengths(units, Settings { ..card, page_width: 5, page_height: 8 }, 6) == [2, 2, 1, 1]
}

test "a unit with no width stays on a full line" {
  expect line_lengths(sized([(10, 1), (0, 1)]), card, 2) == [2]
}
