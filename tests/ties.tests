// Compares the tie-breaks with those of the plain planner, on pieces of a real length.
import pageturns { Passage, Settings, Unit, View, paginate, paginate_route }
import random
import ./plain

test "no layout of a whole part is better" (seed: u64) {
  var rng = random.new(seed)

  // Lengths are in tenths of a millimeter, or on a finer scale.
  scale = [1, 100, 18_647, 1_600_000][rng.below(4)]
  settings = Settings {
    page_width: 1800 * scale,
    page_height: (800 + rng.below(1800)) * scale,
    turn_time: 2s,
    view: View.all[rng.below(3)],
    min_fullness: 40 + rng.below(61),
    allows_blanks: rng.below(3) > 0,
    max_preview: rng.below(3),
  }

  // The later tie-breaks only come up where many bars are alike, and many pauses are long enough.
  kinds = List.filled_by(
    1 + rng.below(3),
    _ => (250 * scale + rng.below(400 * scale), 200 * scale + rng.below(80 * scale)),
  )
  bars_per_rest = 1 + rng.below(30)
  bars = List.filled_by(100 + rng.below(300), _ => {
    (width, height) = kinds[rng.below(kinds.size)]
    pause = if rng.below(bars_per_rest) == 0 { (1 + rng.below(12)) * 500ms } else { 0s }
    Unit { width, height, pause, ends_line: rng.below(50) == 0 }
  })

  route = roaming_route(edit rng, bars.size, [0s, 1s, 1.5s, 2s, 5s])
  expect_least_faults(bars, settings, route)
  expect_least_faults(with_marks(edit rng, bars), settings, route)
}

test "no layout is better when lengths and times reach the ends of their ranges" (seed: u64) {
  var rng = random.new(seed)
  forever = Duration.from_seconds(Int.max_value())
  times = [0s, 1us, 2s, forever - 1us, forever]
  lengths = [0, 1, 0x4000_0000, 0x7fff_ffff, 0xffff_ffff]

  settings = Settings {
    page_width: 0xffff_ffff,
    page_height: 0xffff_ffff,
    turn_time: times[rng.below(5)],
    view: View.all[rng.below(3)],
    min_fullness: rng.below(101),
  }

  units = List.filled_by(40, _ => Unit {
    width: lengths[rng.below(5)],
    height: lengths[rng.below(5)],
    pause: times[rng.below(5)],
    ends_line: rng.below(3) == 0,
  })

  route = roaming_route(edit rng, units.size, times)
  expect_least_faults(units, settings, route)
  expect_least_faults(with_marks(edit rng, units), settings, route)
}

// Marks anything from a few of the units to all of them.
fn with_marks(edit rng: random.Rng, units: [Unit]) -> List<Unit> {
  tenths = 1 + rng.below(10)
  units.map(unit => Unit { ..unit, keeps_with_next: rng.below(10) < tenths })
}

// Its jumps go back or forward by a few units, a page or two, or most of the material.
fn roaming_route(edit rng: random.Rng, size: Int, pauses: [Duration]) -> List<Passage> {
  var route = List<Passage>(), start = 0
  for _ in 0..=rng.below(20) {
    end = min(start + 1 + rng.below(size / 3), size)
    route.push(Passage { start, end, pause: pauses[rng.below(pauses.size)] })
    reach = [2, 10, 60, size][rng.below(4)]
    start = (end - reach + rng.below(reach * 3 / 2)).clamp(0, size - 1)
  }

  route
}

// Lays the units out to be read straight through, and then for the route.
fn expect_least_faults(units: [Unit], settings: Settings, route: [Passage]) {
  pages = paginate(units, settings)
  expect plain.faults_of(units, settings, [], pages) == plain.least_faults(units, settings, [])

  layout = paginate_route(units, settings, route)
  expect plain.faults_of(units, settings, route, layout.pages)
    == plain.least_faults(units, settings, route)
}
