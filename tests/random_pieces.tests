// Draws small settings, units and routes. They have so few values that layouts often tie.
// record.tests depends on the order of the draws.
import pageturns { Passage, Settings, Unit, View }
import random

pub fn random_settings(edit rng: random.Rng) -> Settings {
  Settings {
    page_width: 1 + rng.below(6),
    page_height: 1 + rng.below(6),
    turn_time: rng.below(5) * 1s,
    view: View.all[rng.below(3)],
    min_fullness: rng.below(11) * 10,
    allows_blanks: rng.below(3) > 0,
    max_preview: rng.below(4),
  }
}

pub fn random_unmarked_unit(edit rng: random.Rng, settings: Settings) -> Unit {
  Unit {
    width: rng.below(settings.page_width + 1),
    height: rng.below(settings.page_height + 1),
    pause: rng.below(4) * 1s,
    ends_line: rng.below(5) == 0,
  }
}

pub fn random_unit(edit rng: random.Rng, settings: Settings) -> Unit {
  unit = random_unmarked_unit(edit rng, settings)
  Unit { ..unit, keeps_with_next: rng.below(4) == 0 }
}

// A passage from `start`, in material of `size` units.
pub fn random_passage(edit rng: random.Rng, start: Int, size: Int) -> Passage {
  Passage { start, end: start + 1 + rng.below(size - start), pause: rng.below(4) * 1s }
}

// About a quarter of its passages follow on from the one before.
pub fn random_route(edit rng: random.Rng, size: Int) -> List<Passage> {
  var route = List<Passage>()
  for _ in 0..=rng.below(7) {
    reached = route.last()?.end else 0
    start = if reached < size and rng.below(4) == 0 { reached } else { rng.below(size) }
    route.push(random_passage(edit rng, start, size))
  }

  route
}
