// What the scripts in test/ share.
import pageturns { Layout, Passage, Settings, Unit, paginate_route }

// Lengths are in tenths of a millimeter.
pub const a4 = Settings { page_width: 1800, page_height: 2600, turn_time: 2s }

// Returns the layout, and the time that it took.
pub fn timed(units: [Unit], settings: Settings, route: [Passage]) -> (Layout, Duration) {
  began = Clock.monotonic()
  layout = paginate_route(units, settings, route)
  (layout, Clock.monotonic() - began)
}
