// Keeps the original's lines and paragraphs where there's an edit beside a line break.
//
// Each token is given a place, which is the position of the original token whose line it belongs
// on. Places never decrease, so each line break falls between one pair of tokens at most.

import ../text/spaced { Piece }
import ./entries { Entry, kept_space }
import ./marks { Cling }

pub fn places(original: [Piece], entries: [Entry], clings: [Cling]) -> List<Size> {
  require clings.size == entries.size
  claim result.size == entries.size

  var places = starting_places(original.size, entries, clings)

  // A line break moves past a mark that has to cling across it, but never into unedited text.
  for at in 1..entries.size {
    if clings[at].pulls_left and kept_space(original, entries[at - 1], entries[at]) is none {
      places[at] = places[at - 1]
    }
  }

  for at in reverse 1..entries.size {
    if clings[at - 1].pulls_right and kept_space(original, entries[at - 1], entries[at]) is none {
      places[at - 1] = places[at]
    }
  }

  places
}

fn starting_places(slot_count: Size, entries: [Entry], clings: [Cling]) -> List<Size> {
  require clings.size == entries.size
  claim result.size == entries.size

  var places = List<Size>.filled(entries.size, 0), previous = -1, run_start: Size = 0
  for at in 0..=entries.size {
    next = if at == entries.size { slot_count } else { entries[at].slot else continue }

    // The tokens from `run_start` to `at` were inserted between the slots `previous` and `next`.
    for inserted in run_start..at {
      places[inserted] = if next - previous > 1 {
        min(previous + 1 + (inserted - run_start), next - 1)  // It stands in for a removed token.
      } else if previous >= 0 and (next == slot_count or clings[run_start].to_left) {
        previous
      } else {
        next
      }
    }

    if at < entries.size {
      places[at] = next
      previous = next
      run_start = at + 1
    }
  }

  places
}

// Of the original spaces between two places, returns the one with the most line breaks, if any has
// one. The last wins a tie, since it has the indentation of what follows.
pub fn line_break(original: [Piece], left: Size, right: Size) -> Str? {
  claim if result is some(space) {
    space != "" and any piece in original { piece.space == space }
  }

  if right <= left { return none }
  between = original.slice(left + 1, right + 1) else panic("a place is in the original")
  var widest: Str? = none, most = 1
  for piece in between {
    count = count_line_breaks(piece.space)
    if count >= most {
      widest = piece.space
      most = count
    }
  }

  widest
}

pub fn count_line_breaks(space: Str) -> Int {
  claim if space == "" { result == 0 }

  var count = 0, previous = ' '
  for c in space.chars {
    is_break = c is '\n'..='\r' | '\u{85}' | '\u{2028}' | '\u{2029}'
    if is_break and not (previous == '\r' and c == '\n') { count += 1 }
    previous = c
  }

  count
}
