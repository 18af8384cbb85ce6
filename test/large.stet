// Lays out far more material than one performance has, and reports how long each kind takes.
// The start of each kind is also laid out by itself, and compared with the plain planner's best.
import pageturns { Settings, Unit, paginate }
import random
import /tests/plain

fn lay_out(name: Str, units: [Unit], settings: Settings) {
  began = Clock.monotonic()
  pages = paginate(units, settings)
  Console.print("{units.size} {name}: {pages.size} pages in {Clock.monotonic() - began}")

  var next = 0
  for page in pages {
    for line in page.lines {
      if line.units.start != next { panic("some {name} were lost, repeated or out of order") }
      next = line.units.end
    }
  }

  if next != units.size { panic("the last {name} were lost") }
}

fn compare(name: Str, units: [Unit], settings: Settings) {
  faults = plain.faults_of(units, settings, [], paginate(units, settings))
  least = plain.least_faults(units, settings, [])
  if faults != least {
    panic("the {name} have the faults {faults}, but could have {least}")
  }
}

fn main() {
  var rng = random.new(1)
  a4 = Settings { page_width: 1800, page_height: 2600, turn_time: 2s, view: :booklet }

  bars = List.filled_by(100_000, _ => Unit {
    width: 150 + rng.below(350),
    height: 200 + rng.below(80),
    pause: if rng.below(20) == 0 { 4s } else { 0s },
  })

  lay_out("bars", bars, a4)
  compare("bars", bars[..5000], a4)

  words = List.filled_by(100_000, _ => Unit {
    width: 40 + rng.below(160),
    height: 60,
    pause: if rng.below(15) == 0 { 2s } else { 0s },
    ends_line: rng.below(100) == 0,
  })

  lay_out("words", words, a4)
  compare("words", words[..2000], a4)

  // The slowest case is when everything fits on one line.
  lay_out("specks", List.filled(1000, Unit { width: 1, height: 1 }), a4)
}
