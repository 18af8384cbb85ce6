// Works out how a route crosses each place where a page could end.

part of pageturns

fn Passage.fits(self, units: [Unit]) -> Bool { @start < @end <= units.size }

// How many times the route reads on into each unit from the one before it. There's also an entry
// for the end of the material.
fn count_reads(units: [Unit], route: [Passage]) -> List<Size> {
  proved require is_route(units, route)
  claim result.size == units.size + 1
  claim every end, reads in result { reads == times_read(route, end) }

  if route.is_empty() { return List.filled(units.size + 1, 1) }
  var reads = List<Size>.filled(units.size + 1, 0)
  for at, passage in route {
    for end in passage.start + 1..passage.end { reads[end] += 1 }
    if route.get(at + 1)?.start == passage.end { reads[passage.end] += 1 }
  }

  reads
}
