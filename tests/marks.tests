// Examples of units that are kept with the next. Units and pages are counted from 1 here.
import pageturns { Settings, Unit, paginate }
import ./sketches { bars, booklet, play, sheet, sketch, spreads }

fn marked(take units: List<Unit>, numbers: [Int]) -> List<Unit> {
  for number in numbers { units[number - 1].keeps_with_next = true }
  units
}

test "a pair is worth a turn in a shorter pause that's still long enough" {
  var units = bars(7, 2s)
  units[3].pause = 9s
  expect sketch(units, sheet) == "1-4 / 5-7"
  expect sketch(marked(units, [4]), sheet) == "1-3 / 4-7"
}

test "a pair is worth an extra page" {
  expect sketch(marked(bars(8, 3s), [4]), sheet) == "1-3 / 4-7 / 8-8"
}

test "marks in a row keep a run together, and one on the last unit has no effect" {
  expect sketch(marked(bars(7, 3s), [3, 4]), sheet) == "1-2 / 3-6 / 7-7"
  expect sketch(marked(bars(7, 3s), [3, 4, 7]), sheet) == "1-2 / 3-6 / 7-7"
}

test "facing pages don't keep a pair together" {
  expect sketch(marked(bars(7, 0s), [4]), spreads) == "1-3 | 4-7"
}

test "a pair is worth the room for a preview, which wouldn't bring it together" {
  expect sketch(bars(7, 0s), sheet) == "1-3(4-4) !2s 4-7"
  expect sketch(marked(bars(7, 0s), [3]), sheet) == "1-4 !2s 5-7"
}

test "a pair is worth an unhurried turn in a jump" {
  route = [play(1, 6, 3s), play(4, 8)]
  expect sketch(bars(8, 3s), sheet, route) == "1-3 / 4-7 / 8-8, 2 to 2 in_view"
  expect sketch(marked(bars(8, 3s), [2, 3]), sheet, route) == "1-4 / 5-8, 2 to 1 turn"
}

test "a pair that the route never performs is kept together too" {
  expect sketch(marked(bars(7, 3s), [4]), sheet, [play(1, 2)]) == "1-3 / 4-7"
}

test "a line may break after a marked unit, which may also end its line" {
  var units = marked(List.filled(4, Unit { width: 5, height: 10 }), [2])
  units[1].ends_line = each(false, true)
  expect paginate(units, sheet).map(page => page.lines.map(line => line.units.end)) == [[2, 4]]
}

test "a preview may stop on a marked unit" {
  expect sketch(marked(bars(7, 0s), [4]), sheet) == "1-3(4-4) !2s 4-7"
}

test "a pair is parted to save a hurried turn, or to gain time at one" {
  var units = marked(bars(7, 0s), [4])
  units[3].pause = 2s
  expect sketch(units, sheet) == "1-4 / 5-7"

  units[3].pause = 1us
  expect sketch(units, sheet) == "1-4 !1.999999s 5-7"
}

test "a pair is parted to save a hurried jump" {
  expect sketch(marked(bars(8, 3s), [2, 3]), sheet, [play(1, 6, 1s), play(4, 8)])
    == "1-3 / 4-7 / 8-8, 2 to 2 in_view"
}

test "a pair is parted to save a blank page" {
  var units = bars(7, 0s)
  units[2].pause = 2s
  expect sketch(marked(units, [3]), booklet) == "1-3 / 4-7"
}

test "a page is never looser than is allowed, even to keep a pair" {
  units = marked(bars(5, 3s), [4])
  expect sketch(units, Settings { ..sheet, min_fullness: 75 }) == "1-3 / 4-5"
  expect sketch(units, Settings { ..sheet, min_fullness: 76 }) == "1-4 / 5-5"
}

test "a pair is parted to save a page under the minimum, even one with no room for the next unit" {
  var units = marked(bars(4, 3s), [1])
  (units[0].height, units[3].height) = (30, 40)
  expect sketch(units, sheet) == "1-1 / 2-3 / 4-4"
  expect sketch(units, Settings { ..sheet, min_fullness: 25 }) == "1-2 / 3-3 / 4-4"
}

const tall_sheet = Settings { ..sheet, page_height: 100 }

fn steps(heights: [Int]) -> List<Unit> {
  heights.map(height => Unit { width: 10, height, pause: 3s })
}

test "a page that can't reach the minimum may end just before the marked units at its foot" {
  expect sketch(marked(steps([30, 10, 70]), [2]), tall_sheet) == "1-1 / 2-3"
  expect sketch(marked(steps([20, 10, 10, 70]), [2, 3]), tall_sheet) == "1-1 / 2-4"
}

test "a page that ends before its heading may put a repeat in view" {
  units = marked(steps([30, 10, 70, 80]), [2])
  expect sketch(units, Settings { ..tall_sheet, view: :spreads }, [play(1, 3), play(2, 4)])
    == "1-1 | 2-3 / 4-4, 2 to 2 in_view"
}

test "a page keeps its heading if it reaches the minimum with it" {
  expect sketch(marked(steps([45, 10, 70]), [2]), tall_sheet) == "1-2 / 3-3"
}

test "a page that can't reach the minimum keeps its heading to save a hurried turn" {
  var units = marked(steps([30, 10, 70]), [2])
  units[0].pause = 0s
  expect sketch(units, tall_sheet) == "1-2 / 3-3"
}

test "a page that can't reach the minimum only ends early before all of the marks at its foot" {
  // The only pause is inside the run of marks.
  var units = marked(steps([20, 10, 10, 70]), [2, 3])
  (units[0].pause, units[2].pause) = (0s, 0s)
  expect sketch(units, tall_sheet) == "1-1(2-3) !2s 2-4"

  expect sketch(marked(steps([20, 10, 10, 70]), [2]), tall_sheet) == "1-3 / 4-4"
  expect sketch(marked(steps([30, 10, 70]), [1, 2]), tall_sheet) == "1-2 / 3-3"
}

test "a run that's longer than a page is parted as few times as it can be" {
  expect sketch(marked(bars(10, 3s), [3, 4, 5, 6, 7, 8, 9]), sheet) == "1-2 / 3-6 / 7-10"
}

test "a parted pair counts once, however often it's performed" {
  // One pair has to be parted, and the fullest first page parts the only one that's performed.
  route = [play(4, 5, 3s), play(1, 1, 3s), play(4, 5)]
  expect sketch(marked(bars(7, 3s), [2, 3, 4]), sheet, route)
    == "1-4 / 5-7, 2 to 1 turn, 1 to 1 in_view"
}

test "a parted pair counts once, even with a blank page between its units" {
  // Turning after unit 3 would part the other pair, on looser pages.
  var units = marked(bars(11, 0s), [4, 7])
  (units[2].pause, units[3].pause) = (2s, 2s)
  expect sketch(units, Settings { ..spreads, min_fullness: 75 }) == "1-4 | _ / 5-8 | 9-11"
}

test "the recipe in README.md is laid out as it shows" {
  recipe = List.filled(8, Unit { width: 100, height: 30, pause: 3s })
  settings = Settings { page_width: 100, page_height: 120, turn_time: 2s }
  expect sketch(marked(recipe, [4]), settings) == "1-3 / 4-7 / 8-8"
  expect sketch(recipe, settings) == "1-4 / 5-8"
}
