// Breaks performance material into lines and pages, so that page turns fall in pauses.

pub module

part lines

// A distance, in a unit of the caller's choice, such as tenths of a millimeter.
pub type Length = Int where 0 <= it <= 0xffff_ffff

pub type Time = Duration where it >= 0s

// A piece of material that's never split, such as a bar, a word or a step of a recipe.
pub data Unit {
  // Both measures include any space that has to separate the unit from its neighbors.
  width: Length,
  height: Length,
  // How long the reader has a free hand between this unit and the next.
  pause: Time = 0s,
  // Whether the next unit has to start a new line, as it does after a paragraph.
  ends_line: Bool = false,
}

pub data Settings {
  // The part of a page that's inside its margins.
  page_width: Length,
  page_height: Length,
}

// The units from `start` up to but not including `end`, by their positions in the caller's list.
pub data Span { start: Size, end: Size } where start <= end

pub fn Span.is_empty(self) -> Bool { @start == @end }

// Picks these units out of a list that has one item for each unit, such as the caller's own bars.
pub fn Span.slice<T>(self, items: [T]) -> [T] {
  require @end <= items.size

  items[@start..@end]
}
