// Checks that jumps don't make large pages much slower to plan. Each time is compared with that for
// the same units with no route, so that the machine's speed doesn't matter.
import pageturns { Layout, Passage, Settings, Unit, View, paginate_route }

const a4 = Settings { page_width: 1800, page_height: 2600, turn_time: 2s }

fn timed(units: [Unit], settings: Settings, route: [Passage]) -> (Layout, Duration) {
  began = Clock.monotonic()
  layout = paginate_route(units, settings, route)
  (layout, Clock.monotonic() - began)
}

fn lay_out(name: Str, units: [Unit], settings: Settings, route: [Passage]) -> Layout {
  (_, straight) = timed(units, settings, [])
  (layout, taken) = timed(units, settings, route)
  Console.print("{name}, {settings.view}: {taken}, and {straight} with no route")
  if taken > straight * 5 { panic("the jumps made {name} more than five times as slow") }
  layout
}

// Goes to the refrain after each verse. The verses are all of the other units, in order.
fn with_refrain(size: Int, refrain: Passage, verse_size: Int) -> List<Passage> {
  var route = List<Passage>()
  for start in 0..size by verse_size {
    if refrain.start <= start < refrain.end { continue }
    route.push(Passage { start, end: min(start + verse_size, size), pause: refrain.pause })
    route.push(refrain)
  }

  route
}

fn main() {
  song = List.filled(10_000, Unit { width: 45, height: 65 })
  route = with_refrain(song.size, Passage { start: 9950, end: 10_000 }, 50)
  for view in View.all {
    pages = lay_out("a song", song, Settings { ..a4, view }, route).pages
    ends = pages.map(page => page.units.end)
    if view is :spreads and ends != [1150, 2300, 3425, 4550, 5675, 6800, 8400, 10_000] {
      panic("the song's pages end at {ends}")
    }
  }
}
