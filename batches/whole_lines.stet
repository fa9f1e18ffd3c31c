// Keeps whole lines whole when they're moved. The layouts here are settled ones, in which each
// token has a place of its own.

import ../joining/entries { Entry, kept_space }
import ../joining/line_breaks { Space, breaks_in, line_break }
import ../joining/marks { Cling }
import ../joining/settle { are_settled }
import ../text/spaced { Piece }
import ./edits { Move }

// Returns the space that parts a passage from the token that it's put beside, or none if it joins
// that token's line.
pub fn parting_of(original: [Piece], layout: [Space], places: [Size], move: Move) -> Space {
  proved require 0 <= move.token < places.size

  Move { start, end, token, is_after } = move
  are_edges = [start, end, token + Int(is_after)].all(gap => {
    gap == 0 or gap == places.size or break_at(original, layout, places, gap) is not none
  })

  if not are_edges { return none }
  earlier = break_at(original, layout, places, start)
  later = break_at(original, layout, places, end)
  if earlier is none or later is none { return earlier else later }
  if breaks_in(original, earlier) < breaks_in(original, later) { earlier } else { later }
}

// Puts a line break at a gap that has none, unless its spacing is unedited or a mark has to cling
// across it.
pub fn break_line(
  original: [Piece],
  edit layout: [Space],
  entries: [Entry],
  clings: [Cling],
  places: [Size],
  gap: Int,
  space: Space,
) {
  proved require clings.size == places.size == entries.size and are_settled(places, layout.size)
  claim layout.size == old layout.size

  if not (0 < gap < entries.size) or break_at(original, layout, places, gap) is not none { return }
  if clings[gap - 1].pulls_right or clings[gap].pulls_left { return }
  if kept_space(original, entries[gap - 1], entries[gap]) is none { layout[places[gap]] = space }
}

// The whitespace at the text's ends doesn't count.
fn break_at(original: [Piece], layout: [Space], places: [Size], gap: Int) -> Space {
  if 0 < gap < places.size {
    line_break(original, layout, places[gap - 1], places[gap])
  } else {
    none
  }
}
