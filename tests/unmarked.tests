// Holds material with no marks to the answers that it got before there were any. The slow models
// can't do that, since they accept any of several layouts that tie.
import codec
import pageturns { Passage, Settings, Unit, View, paginate_route }
import random
import sha256

// Two pages once got less even lines than would fit. This gives those, by the piece and the page.
table old_lines(piece: Int, page: Int) -> Str? {
  2387 | 3 => "13 19, 17 19, 18 19, 19 19, "
  2472 | 0 => "1 7, 4 7, 5 7, 7 7, "
  _    | _ => none
}

test "unmarked pieces get the same answers as before there were marks" {
  var rng = random.new(1), answers = sha256.Sha256.new()
  for piece in 0..3000 {
    settings = Settings {
      page_width: 1 + rng.below(6),
      page_height: 1 + rng.below(6),
      turn_time: rng.below(5) * 1s,
      view: View.all[rng.below(3)],
      min_fullness: rng.below(11) * 10,
      allows_blanks: rng.below(3) > 0,
      max_preview: rng.below(4),
    }

    units = List.filled_by(1 + rng.below(30), _ => Unit {
      width: rng.below(settings.page_width + 1),
      height: rng.below(settings.page_height + 1),
      pause: rng.below(4) * 1s,
      ends_line: rng.below(5) == 0,
    })

    var route = List.filled_by(rng.below(4), _ => {
      start = rng.below(units.size)
      Passage { start, end: start + 1 + rng.below(units.size - start), pause: rng.below(4) * 1s }
    })

    // The record is from when a passage's pause was ignored if the next one followed on.
    for at in 1..route.size {
      if route[at].start != route[at - 1].end { continue }
      route[at - 1].pause = min(route[at - 1].pause, units[route[at].start - 1].pause)
    }

    layout = paginate_route(units, settings, route)
    for number, page in layout.pages {
      lines = page.lines.map(line => "{line.units.end} {line.preview.end}, ").join("")
      answers.add(old_lines(piece, number) else lines)
      answers.add("{page.after}\n")
    }

    for jump in layout.jumps { answers.add("{jump.from_page} {jump.to_page} {jump.kind}\n") }
  }

  // This was recorded from the last version that had no marks.
  expect codec.hex(answers.digest())
    == "745eafba56a935d7cd5e066abb9fa6430524d6005f6b61f9cfee564fd1fc03a7"
}
