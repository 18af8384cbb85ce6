// A record of the package's answers for some random pieces, kept as digests. It doesn't say that
// they're right. It pins which one is given where several layouts or lines tie, since the claims
// and the slow models accept any of those. Take a new digest only when answers are meant to change.
import codec
import pageturns { Passage, Settings, Unit, paginate_route }
import random
import sha256
import ./random_pieces {
  random_passage, random_route, random_settings, random_unit, random_unmarked_unit,
}

data Piece { units: List<Unit>, settings: Settings, route: List<Passage> }

// The digest of the answers for 3,000 pieces, which are the same ones on every run.
fn record(next_piece: fn(edit random.Rng) -> Piece) -> Text {
  var rng = random.new(1), answers = sha256.Sha256.new()
  for _ in 0..3000 {
    piece = next_piece(edit rng)
    layout = paginate_route(piece.units, piece.settings, piece.route)
    for page in layout.pages {
      for line in page.lines { answers.add("{line.units.end} {line.preview.end}, ") }
      answers.add("{page.after}\n")
    }

    for jump in layout.jumps { answers.add("{jump.from_page} {jump.to_page} {jump.kind}\n") }
  }

  codec.hex(answers.digest())
}

fn unmarked_piece(edit rng: random.Rng) -> Piece {
  settings = random_settings(edit rng)
  units = List.filled_by(1 + rng.below(30), _ => random_unmarked_unit(edit rng, settings))
  route = List.filled_by(rng.below(4), _ => {
    start = rng.below(units.size)
    random_passage(edit rng, start, units.size)
  })

  Piece { units, settings, route }
}

fn marked_piece(edit rng: random.Rng) -> Piece {
  settings = random_settings(edit rng)
  units = List.filled_by(1 + rng.below(30), _ => random_unit(edit rng, settings))
  Piece { units, settings, route: random_route(edit rng, units.size) }
}

// Its pages have several units to a line, and are often too low for the most even lines of all.
fn piece_with_tight_pages(edit rng: random.Rng) -> Piece {
  settings = Settings {
    ..random_settings(edit rng),
    page_width: 10,
    page_height: 8 + rng.below(12),
  }

  units = List.filled_by(30, _ => Unit { width: rng.below(6), height: 1 + rng.below(4) })
  Piece { units, settings, route: [] }
}

test "unmarked pieces get the recorded answers" {
  expect record(unmarked_piece)
    == "63caaf967d03f1c18bdadd71d12f01b3c4b31228974803c663cba878933d5a4b"
}

test "pieces with marks, and with passages that follow on, get the recorded answers" {
  expect record(marked_piece) == "136edd83b9955c667df36aeb2a9c693451ef3903364483f5d9a12a38110207bd"
}

test "tight pages get the recorded lines" {
  expect record(piece_with_tight_pages)
    == "688a9e8e48d03917270b431d4afbb2cc67cf7e3867c01bcc8048eda2ba69dc71"
}
