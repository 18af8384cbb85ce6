// Examples of routes. As in a score, bars and pages are counted from 1 here.
import pageturns { InvalidPassage, Jump, Settings, Unit, UnitTooLarge, paginate, paginate_route }
import ./sketches { bars, booklet, play, sheet, sketch, spreads }

test "a hurried turn counts each time that it's made" {
  var units = bars(7, 0s)
  (units[2].pause, units[3].pause) = (1.5s, 1s)
  expect sketch(units, sheet) == "1-3(4-4) !500ms 4-7"
  expect sketch(units, sheet, [play(1, 4, 3s), play(3, 7)]) == "1-4 !1s 5-7, 1 to 1 in_view"
}

test "a turn that the route never makes is plain, and has no preview" {
  expect sketch(bars(7, 0s), sheet, [play(1, 4), play(1, 2, 3s), play(5, 7)])
    == "1-4 / 5-7, 1 to 1 in_view, 1 to 2 turn"
  expect sketch(bars(7, 0s), sheet, [play(1, 3)]) == "1-4 / 5-7"
  expect sketch(bars(7, 0s), sheet, [play(4, 7)]) == "1-3 / 4-7"
}

test "the pause between passages that follow on is the longer of the passage's and the unit's" {
  var units = bars(8, 0s)
  expect sketch(units, sheet, [play(1, 4, 60s), play(5, 8)]) == "1-4 / 5-8"

  units[3].pause = 3s
  expect sketch(units, sheet, [play(1, 4, 0.5s), play(5, 8)]) == "1-4 / 5-8"

  units[3].pause = 1s
  expect sketch(units, sheet, [play(1, 4, 1.5s), play(5, 8)]) == "1-4 !500ms 5-8"
}

test "a page is loosened to put its turn between passages that follow on" {
  expect sketch(bars(7, 0s), sheet, [play(1, 3, 5s), play(4, 7)]) == "1-3 / 4-7"
}

test "passages that follow on with no pause of their own are read as one" {
  units = bars(7, 0s)
  route = [play(1, 3), play(4, 7)]
  expect sketch(units, sheet, route) == "1-3(4-4) !2s 4-7"
  expect paginate_route(units, sheet, route).pages == paginate(units, sheet)
}

test "a turn that's made several times is flagged by its shortest pause" {
  var units = bars(8, 0s)
  units[3].pause = 0.5s
  expect sketch(units, sheet, [play(1, 4, 60s), play(5, 8, 3s), play(1, 8)])
    == "1-4 !1.5s 5-8, 2 to 1 turn"
}

test "a turn's shortest pause is the one that counts toward the longest pauses" {
  var units = bars(11, 0s)
  (units[2].pause, units[3].pause, units[6].pause) = (3s, 4s, 3s)
  expect sketch(units, sheet, [play(1, 3, 60s), play(4, 11)]) == "1-3 / 4-7 / 8-11"
  expect sketch(units, sheet, [play(1, 3, 60s), play(4, 11, 3s), play(1, 11)])
    == "1-4 / 5-7 / 8-11, 3 to 1 turn"
}

test "a turn only counts as hurried on the times that it is" {
  var units = bars(7, 0s)
  units[2].pause = 1.2s
  expect sketch(units, sheet, [play(1, 4, 60s), play(5, 7, 3s), play(1, 7)])
    == "1-4 !2s 5-7, 2 to 1 turn"
}

test "a jump has only its passage's pause, and not its last unit's" {
  expect sketch(bars(8, 9s), Settings { ..sheet, min_fullness: 100 }, [play(1, 8), play(1, 4)])
    == "1-4 / 5-8, 2 to 1 hurried_turn(2s)"
}

test "pages are arranged so that a repeat needs no turn, even if there's time for one" {
  expect sketch(bars(8, 3s), sheet) == "1-4 / 5-8"
  expect sketch(bars(8, 3s), sheet, [play(1, 6, each(0s, 3s)), play(4, 8)])
    == "1-3 / 4-7 / 8-8, 2 to 2 in_view"
}

test "a booklet starts with a blank page if that puts a whole repeat in view" {
  expect sketch(bars(8, 3s), booklet, [play(1, 8), play(1, 8)]) == "_ / 1-4 | 5-8, 3 to 2 in_view"
}

test "a blank page is worth a hurried jump, but not one that has time for its turn" {
  expect sketch(bars(12, 3s), spreads, [play(1, 12, 2s), play(5, 12)])
    == "1-2 | 3-4 / 5-8 | 9-12, 4 to 3 in_view"

  full = Settings { ..spreads, min_fullness: 100 }
  expect sketch(bars(12, 3s), full, [play(1, 12, 1s), play(5, 12)])
    == "1-4 | _ / 5-8 | 9-12, 4 to 3 in_view"
  expect sketch(bars(12, 3s), full, [play(1, 12, 2s), play(5, 12)])
    == "1-4 | 5-8 / 9-12, 3 to 2 turn"
}

test "a right-hand page takes in the end of a repeat that starts on the page that it faces" {
  var units = bars(10, 0s)
  (units[5].pause, units[6].pause) = (1.5s, 1s)
  expect sketch(units, spreads) == "1-3 | 4-6(7-7) !500ms 7-10"
  expect sketch(units, spreads, [play(1, 7), play(1, 1), play(7, 10)])
    == "1-4 | 5-7(8-8) !1s 8-10, 2 to 1 in_view, 1 to 2 in_view"
}

test "a jump to the facing page is in view" {
  expect sketch(bars(8, 3s), spreads, [play(1, 6), play(4, 8)]) == "1-4 | 5-8, 2 to 1 in_view"
}

test "a jump over several pages is one turn, and is hurried only if its pause is too short" {
  (pause, kind) =
    each((0.5s, "hurried_turn(1.5s)"), (2s - 1us, "hurried_turn(0.001ms)"), (2s, "turn"))
  expect sketch(bars(12, 3s), sheet, [play(1, 12, pause), play(1, 4)])
    == "1-4 / 5-8 / 9-12, 3 to 1 {kind}"
}

test "a preview doesn't put a unit in view" {
  expect sketch(bars(7, 0s), sheet, [play(1, 7, 2s), play(1, 1, 2s), play(4, 4)])
    == "1-3(4-4) !2s 4-7, 2 to 1 turn, 1 to 2 turn"
}

test "a preview shows the next units in print, even where the route jumps away" {
  var units = bars(6, 0s)
  units[1].pause = 1s
  expect sketch(units, sheet, [play(1, 3), play(6, 6)]) == "1-2(3-4) !1s 3-6, 2 to 2 in_view"
}

test "a jump names the passage that it follows, and may land on the unit that it left" {
  expect paginate_route(bars(4, 0s), sheet, [play(1, 2), play(3, 4), play(4, 4)]).jumps
    == [Jump { passage: 1, from_page: 0, to_page: 0, kind: :in_view }]
}

test "the first passage that has no units or goes past the material is refused" {
  bad = each(play(5, 9), play(5, 4), play(5, 2), play(9, 9), play(9, 8))
  expect paginate_route(bars(8, 0s), sheet, [play(1, 4), bad, play(3, 2)]) fails InvalidPassage {
    index: 1,
  }

  expect paginate_route([], sheet, [play(1, 1)]) fails InvalidPassage { index: 0 }
  expect "{InvalidPassage { index: 1 }}"
    == "the passage at index 1 has no units, or goes past the material"
}

test "a unit that's too large is reported ahead of a bad passage" {
  var units = bars(8, 0s)
  units[6].height = 50
  expect paginate_route(units, sheet, [play(1, 4), play(5, 9), play(3, 2)]) fails UnitTooLarge {
    index: 6,
  }
}

test "the repeat in README.md is laid out as it shows" {
  var units = List.filled(24, Unit { width: 45, height: 60 })
  (units[9].pause, units[15].pause) = (3s, 3s)
  settings = Settings { page_width: 180, page_height: 250, turn_time: 2s }
  expect sketch(units, settings, [play(1, 18), play(11, 16, 3s), play(19, 24)])
    == "1-10 / 11-24, 2 to 2 in_view, 2 to 2 in_view"
  expect sketch(units, settings) == "1-16 / 17-24"
}
