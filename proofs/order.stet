// Lemmas that spans which follow each other hold each unit once.

part of pageturns

proof fn lines_are_in_order(lines: [Line], start: Int, end: Int) {
  require covers(lines.map(line => line.units), start, end)
  decreases lines.size
  claim start <= end and performed(lines) == range_list(start, end)

  if lines.last() is some(last) {
    earlier = lines[..lines.size - 1]
    lines_are_in_order(earlier, start, last.units.start)
  }
}

proof fn pages_are_in_order(pages: [Page], end: Int) {
  require covers(pages.map(page => page.units), 0, end)
  require every page in pages {
    covers(page.lines.map(line => line.units), page.units.start, page.units.end)
  }

  decreases pages.size
  claim pages.flat_map(page => performed(page.lines)) == range_list(0, end)

  if pages.last() is some(last) {
    pages_are_in_order(pages[..pages.size - 1], last.units.start)
    lines_are_in_order(last.lines, last.units.start, end)
  }
}
