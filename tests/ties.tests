// Compares the tie-breaks with those of the plain planner, on pieces of a real length.
import pageturns { Settings, Unit, View, paginate }
import random
import ./plain

test "no layout of a whole part is better" (seed: u64) {
  var rng = random.new(seed)

  // Lengths are in tenths of a millimeter, or on a finer scale.
  scale = [1, 100, 18_647, 1_600_000][rng.below(4)]
  settings = Settings {
    page_width: 1800 * scale,
    page_height: (800 + rng.below(1800)) * scale,
    turn_time: 2s,
    view: View.all[rng.below(3)],
    min_fullness: 40 + rng.below(61),
    allows_blanks: rng.below(3) > 0,
    max_preview: rng.below(3),
  }

  // The later tie-breaks only come up where many bars are alike, and many pauses are long enough.
  kinds = List.filled_by(
    1 + rng.below(3),
    _ => (250 * scale + rng.below(400 * scale), 200 * scale + rng.below(80 * scale)),
  )
  bars_per_rest = 1 + rng.below(30)
  bars = List.filled_by(100 + rng.below(300), _ => {
    (width, height) = kinds[rng.below(kinds.size)]
    pause = if rng.below(bars_per_rest) == 0 { (1 + rng.below(12)) * 500ms } else { 0s }
    Unit { width, height, pause, ends_line: rng.below(50) == 0 }
  })

  expect_best(bars, settings)
}

test "no layout is better when lengths and times reach the ends of their ranges" (seed: u64) {
  var rng = random.new(seed)
  forever = Duration.from_seconds(Int.max_value())
  times = [0s, 1us, 2s, forever - 1us, forever]
  lengths = [0, 1, 0x4000_0000, 0x7fff_ffff, 0xffff_ffff]

  settings = Settings {
    page_width: 0xffff_ffff,
    page_height: 0xffff_ffff,
    turn_time: times[rng.below(5)],
    view: View.all[rng.below(3)],
    min_fullness: rng.below(101),
  }

  units = List.filled_by(40, _ => Unit {
    width: lengths[rng.below(5)],
    height: lengths[rng.below(5)],
    pause: times[rng.below(5)],
    ends_line: rng.below(3) == 0,
  })

  expect_best(units, settings)
}

fn expect_best(units: [Unit], settings: Settings) {
  pages = paginate(units, settings)
  expect plain.faults_of(units, settings, [], pages) == plain.least_faults(units, settings, [])
}
