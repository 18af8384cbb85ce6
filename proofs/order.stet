// Lemmas that spans which follow each other hold each unit once.

part of pageturns

proof fn lines_are_in_order(lines: [Line], start: Int, end: Int) {
  require covers(lines.map(line => line.units), start, end)
  decreases lines.size
  claim start <= end and performed(lines) == range_list(start, end)

  if lines.last() is some(last) {
    earlier = lines[..lines.size - 1]
    lines_are_in_order(earlier, start, last.units.start)
  }
}

proof fn pages_are_in_order(pages: [Page], end: Int) {
  require covers(spans_of(pages), 0, end)
  require every page in pages {
    covers(page.lines.map(line => line.units), page.units.start, page.units.end)
  }

  decreases pages.size
  claim pages.flat_map(page => performed(page.lines)) == range_list(0, end)

  if pages.last() is some(last) {
    pages_are_in_order(pages[..pages.size - 1], last.units.start)
    lines_are_in_order(last.lines, last.units.start, end)
  }
}

proof fn lines_are_seen_in_order(lines: [Line], start: Int, end: Int, cue: Int, cue_end: Int) {
  require covers(lines.map(line => line.units), start, end)
  require covers(lines.map(line => line.preview), cue, cue_end)
  require end <= cue
  require lines.all(line => line.preview.start == line.preview.end or line.units.end == cue)
  decreases lines.size
  claim start <= end and cue <= cue_end and (cue == cue_end or end == cue)
  claim seen(lines) == range_list(start, end) + range_list(cue, cue_end)

  if lines.last() is some(last) {
    earlier = lines[..lines.size - 1]
    lines_are_seen_in_order(earlier, start, last.units.start, cue, last.preview.start)
  }
}

proof fn previews_come_last(units: [Unit], settings: Settings, pages: [Page]) {
  require every page in pages {
    page.is_well_set(units, settings) and page.preview.start == page.units.end
  }

  claim every page in pages {
    seen(page.lines) == range_list(page.units.start, page.preview.end)
  } by {
    lines_are_seen_in_order(
      page.lines, page.units.start, page.units.end, page.preview.start, page.preview.end,
    )
  }
}
