// Helpers for writing examples. As in a score, bars and pages are counted from 1 here.
import pageturns { Length, Passage, Settings, Unit, paginate, paginate_route }

// A page holds four bars.
pub const sheet = Settings { page_width: 10, page_height: 40, turn_time: 2s }
pub const spreads = Settings { ..sheet, view: :spreads }
pub const booklet = Settings { ..sheet, view: :booklet }

fn bar(pause: Duration) -> Unit { Unit { width: 10, height: 10, pause } }

pub fn bars(count: Size, pause: Duration) -> List<Unit> { List.filled(count, bar(pause)) }

// Makes a bar for each digit, which is the pause after it in seconds.
pub fn with_pauses(digits: Str) -> List<Unit> {
  digits.bytes.map(digit => bar(Int(digit - '0') * 1s))
}

// Makes a unit for each width and height.
pub fn sized(sizes: [(Length, Length)]) -> List<Unit> {
  sizes.map(((width, height)) => Unit { width, height })
}

pub fn play(first: Int, last: Int, pause: Duration = 0s) -> Passage {
  Passage { start: first - 1, end: last, pause }
}

// Writes each page's bars, with _ for a blank page, ( ) around a preview, | between facing pages,
// / for a turn, and ! and the missing time for a hurried one. Then it writes each jump.
pub fn sketch(units: [Unit], settings: Settings, route: [Passage] = []) -> Text {
  layout = paginate_route(units, settings, route)
  if route.is_empty() { expect paginate(units, settings) == layout.pages }

  var text = ""
  for page in layout.pages {
    text.add(if page.is_blank() { "_" } else { "{page.units.start + 1}-{page.units.end}" })
    if not page.preview.is_empty() { text.add("({page.preview.start + 1}-{page.preview.end})") }
    text.add(match page.after {
      :facing => " | "
      :turn => " / "
      :hurried_turn(missing) => " !{missing} "
      :end => ""
    })
  }

  for jump in layout.jumps {
    text.add(", {jump.from_page + 1} to {jump.to_page + 1} {jump.kind}")
  }

  text
}
