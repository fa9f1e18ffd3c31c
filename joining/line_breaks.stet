// Keeps the original's lines and paragraphs where there's an edit beside a line break.
//
// A layout is a row of places, which at first are those of the original tokens. Each token is given
// a place on the line that it belongs on. Places never decrease, so each line break falls between
// one pair of tokens at most.

import ../text/spaced { Piece }
import ./entries { Entry, kept_space }
import ./marks { Cling }

// The position of the original token whose whitespace comes before a place, if any does.
pub type Space = Size?

pub fn places(original: [Piece], layout: [Space], entries: [Entry], clings: [Cling]) -> List<Size> {
  require clings.size == entries.size
  claim result.size == entries.size

  var places = starting_places(layout.size, entries, clings)

  // A line break moves past a mark that has to cling across it, but never into unedited text.
  for at in 1..entries.size {
    if clings[at].pulls_left and kept_space(original, entries[at - 1], entries[at]) is none {
      places[at] = places[at - 1]
    }
  }

  for at in reverse 1..entries.size {
    if clings[at - 1].pulls_right and kept_space(original, entries[at - 1], entries[at]) is none {
      places[at - 1] = places[at]
    }
  }

  places
}

// The places that tokens have before any mark pulls its neighbor onto its line.
pub fn starting_places(place_count: Size, entries: [Entry], clings: [Cling]) -> List<Size> {
  require clings.size == entries.size
  claim result.size == entries.size

  var places = List<Size>.filled(entries.size, 0), previous = -1, run_start: Size = 0
  for at in 0..=entries.size {
    next = if at == entries.size { place_count } else { entries[at].place else continue }

    // The tokens from `run_start` to `at` were inserted between the places `previous` and `next`.
    for inserted in run_start..at {
      places[inserted] = if next - previous > 1 {
        min(previous + 1 + (inserted - run_start), next - 1)  // It stands in for a removed token.
      } else if previous >= 0 and (next == place_count or clings[run_start].to_left) {
        previous
      } else {
        next
      }
    }

    if at < entries.size {
      places[at] = next
      previous = next
      run_start = at + 1
    }
  }

  places
}

// Of the spaces between two places, returns the one with the most line breaks, if any has one.
pub fn line_break(original: [Piece], layout: [Space], left: Size, right: Size) -> Space {
  claim if result is some(at) { at < original.size and original[at].space != "" }

  if right <= left { return none }
  widest(original, layout.slice(left + 1, right + 1) else panic("a place is in the layout"))
}

// The last wins a tie, since it has the indentation of what follows.
fn widest(original: [Piece], spaces: [Space]) -> Space {
  var widest: Space = none, most = 1
  for space in spaces {
    count = breaks_in(original, space)
    if count >= most {
      widest = space
      most = count
    }
  }

  widest
}

pub fn breaks_in(original: [Piece], space: Space) -> Int {
  at = space else return 0
  count_line_breaks((original.get(at) else panic("a space is in the original")).space)
}

// A blank line ends a paragraph.
pub fn has_blank_line(space: Str) -> Bool { count_line_breaks(space) >= 2 }

pub fn count_line_breaks(space: Str) -> Int {
  claim if space == "" { result == 0 }

  var count = 0, previous = ' '
  for c in space.chars {
    is_break = c is '\n'..='\r' | '\u{85}' | '\u{2028}' | '\u{2029}'
    if is_break and not (previous == '\r' and c == '\n') { count += 1 }
    previous = c
  }

  count
}
