// Compares the tie-breaks with those of the plain planner, on pieces of a real length.
import pageturns { Settings, Unit, View, paginate }
import random
import ./plain

test "no layout of a whole part is better" (seed: u64) {
  var rng = random.new(seed)
  settings = Settings {
    page_width: 1800,
    page_height: 800 + rng.below(1800),
    turn_time: 2s,
    view: View.all[rng.below(3)],
    min_fullness: 40 + rng.below(61),
    allows_blanks: rng.below(3) > 0,
    max_preview: rng.below(3),
  }

  // The later tie-breaks only come up where many bars are alike, and many pauses are long enough.
  kinds = List.filled_by(1 + rng.below(3), _ => (250 + rng.below(400), 200 + rng.below(80)))
  bars_per_rest = 1 + rng.below(30)
  bars = List.filled_by(100 + rng.below(300), _ => {
    (width, height) = kinds[rng.below(kinds.size)]
    pause = if rng.below(bars_per_rest) == 0 { (1 + rng.below(12)) * 500ms } else { 0s }
    Unit { width, height, pause, ends_line: rng.below(50) == 0 }
  })

  expect_best(bars, settings)
}

fn expect_best(units: [Unit], settings: Settings) {
  pages = paginate(units, settings)
  expect plain.faults_of(units, settings, pages) == plain.least_faults(units, settings)
}
