// Checks that jumps don't make large pages much slower to plan. Each time is compared with that for
// the same units with no route, so that the machine's speed doesn't matter.
import pageturns { Layout, Passage, Settings, Unit, View }
import random
import /tests/timing { a4, timed }

// Returns the layout. A busy machine can hold up any one call, so a slow one gets two more tries.
fn check_slowdown(name: Str, units: [Unit], settings: Settings, route: [Passage]) -> Layout {
  for _ in 0..3 {
    (_, straight) = timed(units, settings, [])
    (layout, taken) = timed(units, settings, route)
    Console.print("{name}, {settings.view}: {taken}, and {straight} with no route")
    if taken <= straight * 5 { return layout }
  }

  panic("the jumps made that more than five times as slow")
}

// Goes to the refrain after each verse. The verses are all of the other units, in order.
fn with_refrain(size: Int, refrain: Passage, verse_size: Int) -> List<Passage> {
  var route = List<Passage>()
  for start in 0..size by verse_size {
    if refrain.start <= start < refrain.end { continue }
    route.push(Passage { start, end: min(start + verse_size, size), pause: refrain.pause })
    route.push(refrain)
  }

  route
}

// Leaves the printed order `count` times, for a few units that are up to `reach` away.
fn with_detours(edit rng: random.Rng, size: Int, count: Int, reach: Int) -> List<Passage> {
  var route = List<Passage>()
  for at in 0..count {
    (start, end) = (at * size / count, (at + 1) * size / count)
    (first, last) = (max(end - reach, 0), min(end + reach, size - 5))
    away = first + rng.below(last - first)
    route.push(Passage { start, end, pause: rng.below(4) * 1s })
    route.push(Passage { start: away, end: away + 5, pause: rng.below(4) * 1s })
  }

  route
}

fn random_words(edit rng: random.Rng, size: Int) -> List<Unit> {
  words_per_pause = 1 + rng.below(100)
  List.filled_by(size, _ => Unit {
    width: 40 + rng.below(200),
    height: 60,
    pause: if rng.below(words_per_pause) == 0 { 2s } else { 0s },
    ends_line: rng.below(100) == 0,
  })
}

fn main() {
  var rng = random.new(1)

  // Wherever a refrain is printed, and however far the jumps go, at about 500 words to a page.
  for view in View.all {
    settings = Settings { ..a4, view }
    for quarter in 0..=4 {
      start = min(quarter * 1000, 3980)
      refrain = Passage { start, end: start + 20, pause: rng.below(4) * 1s }
      words = random_words(edit rng, 4000)
      _ = check_slowdown("a refrain at {start}", words, settings, with_refrain(4000, refrain, 20))
    }

    for reach in [100, 500, 1000, 4000] {
      route = with_detours(edit rng, 4000, 100, reach)
      _ = check_slowdown("detours of {reach}", random_words(edit rng, 4000), settings, route)
    }
  }

  song = List.filled(10_000, Unit { width: 45, height: 65 })
  route = with_refrain(song.size, Passage { start: 9950, end: 10_000 }, 50)
  for view in View.all {
    pages = check_slowdown("a song", song, Settings { ..a4, view }, route).pages
    ends = pages.map(page => page.units.end)
    if view is :spreads and ends != [1150, 2300, 3425, 4550, 5675, 6800, 8400, 10_000] {
      panic("the song's pages end at {ends}")
    }
  }

  speech = random_words(edit rng, 20_000)
  shuffled = List.filled_by(1001, _ => {
    start = rng.below(speech.size - 40)
    Passage { start, end: start + 1 + rng.below(40), pause: rng.below(4) * 1s }
  })

  for view in View.all {
    _ = check_slowdown("1,000 random jumps", speech, Settings { ..a4, view }, shuffled)
  }
}
