// Lays out far more material than one performance has, and reports how long each kind takes.
// The start of each kind is also laid out by itself, and compared with the plain planner's best.
import pageturns { Passage, Settings, Unit, View, paginate_route }
import random
import /tests/plain
import /tests/timing { a4, timed }

// Checks that each unit is set once and in order. Returns the time that the layout took.
fn check_order(name: Str, units: [Unit], settings: Settings, route: [Passage] = []) -> Duration {
  (layout, taken) = timed(units, settings, route)
  (pages, jumps) = (layout.pages, layout.jumps)
  Console.print("{units.size} {name}: {pages.size} pages and {jumps.size} jumps in {taken}")

  var next = 0
  for page in pages {
    for line in page.lines {
      if line.units.start != next { panic("some {name} were lost, repeated or out of order") }
      next = line.units.end
    }
  }

  if next != units.size { panic("the last {name} were lost") }
  taken
}

fn compare(name: Str, units: [Unit], settings: Settings, route: [Passage] = []) {
  faults = plain.faults_of(units, settings, route, paginate_route(units, settings, route).pages)
  least = plain.least_faults(units, settings, route)
  if faults != least {
    panic("the {name} have the faults {faults}, but could have {least}")
  }
}

// Goes back after every twenty units, usually for a repeat, and sometimes to the top.
fn with_repeats(edit rng: random.Rng, size: Int) -> List<Passage> {
  var route = List<Passage>(), start = 0
  for end in 20..=size by 20 {
    route.push(Passage { start, end, pause: rng.below(4) * 1s })
    start = if rng.below(20) == 0 { 0 } else { max(end - 1 - rng.below(80), 0) }
  }

  route + [Passage { start, end: size }]
}

fn main() {
  var rng = random.new(1)
  a4_booklet = Settings { ..a4, view: :booklet }

  bars = List.filled_by(100_000, _ => Unit {
    width: 150 + rng.below(350),
    height: 200 + rng.below(80),
    pause: if rng.below(20) == 0 { 4s } else { 0s },
  })

  _ = check_order("bars", bars, a4_booklet)
  compare("bars", bars[..5000], a4_booklet)

  words = List.filled_by(100_000, _ => Unit {
    width: 40 + rng.below(160),
    height: 60,
    pause: if rng.below(15) == 0 { 2s } else { 0s },
    ends_line: rng.below(100) == 0,
  })

  _ = check_order("words", words, a4_booklet)
  compare("words", words[..2000], a4_booklet)

  // The slowest case is when everything fits on one line.
  _ = check_order("specks", List.filled(1000, Unit { width: 1, height: 1 }), a4_booklet)

  // On pages of many short lines of every height, the most even lines of all seldom fit.
  pictures = List.filled_by(20_000, _ => Unit {
    width: 300_000 + rng.below(600_000),
    height: 3000 + rng.below(6000),
    pause: if rng.below(20) == 0 { 2s } else { 0s },
  })

  _ = check_order("pictures", pictures, Settings {
    ..a4_booklet,
    page_width: 1_800_000,
    page_height: 2_600_000,
  })

  _ = check_order("repeated bars", bars, a4_booklet, with_repeats(edit rng, bars.size))

  // A part of 2,000 bars with 100 jumps has to take under a second, in any view.
  route = with_repeats(edit rng, 2000)
  for view in View.all {
    settings = Settings { ..a4, view }
    if check_order("bars, {view}", bars[..2000], settings, route) >= 1s {
      panic("a part was too slow")
    }

    compare("repeated bars", bars[..2000], settings, route)
  }

  tied = bars.map(bar => Unit { ..bar, keeps_with_next: rng.below(3) == 0 })
  _ = check_order("tied bars", tied, a4_booklet, with_repeats(edit rng, tied.size))
  compare("tied bars", tied[..2000], a4_booklet, route)
}
