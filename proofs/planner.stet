// Terms and lemmas for the proofs in planner.stet.

part of pageturns

spec fn are_allowed(
  units: [Unit],
  settings: Settings,
  side: Side,
  start: Int,
  trials: [Trial],
) -> Bool {
  every trial in trials {
    is_allowed_page(units, settings, side is :right, start, trial.end)
  }
}

spec fn Plans.are_allowed(self, units: [Unit], settings: Settings, start: Int) -> Bool {
  is_allowed_page(units, settings, false, start, @left.end)
    and is_allowed_page(units, settings, true, start, @right.end)
}
