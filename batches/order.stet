// Puts the tokens in the order that a batch asks for.

import ../joining/entries { Entry, in_place_of }
import ./edits { Edit, Move, Run, Turn, destination_of, is_in_range, move_of, run_of }

// A token that the batch leaves where it is, or an edit's tokens.
pub type Part = untouched(Size) | edited(Edit)

// The old tokens that a part has, or replaces.
pub fn Part.run(self) -> Run {
  match self {
    :untouched(at) => Run { start: at, end: at + 1 }
    :edited(change) => run_of(change)
  }
}

// How many tokens a part puts in the new text.
pub fn Part.size(self) -> Int {
  if self is :edited(:splice(_, _, tokens)) { tokens.size } else { @run().end - @run().start }
}

pub fn Part.move(self) -> Move? {
  if self is :edited(change) { move_of(change) } else { none }
}

// Returns what a batch makes of `size` tokens, from the text's start to its end.
pub fn parts_of(edits: [Edit], size: Size) -> List<Part> {
  proved require every change in edits { is_in_range(change, size) }

  var arrivals = List.filled(size + 1, List<Edit>()), is_taken = List.filled(size, false)
  for change in edits {
    Run { start, end } = run_of(change)
    is_taken[start..end].fill(true)
    if destination_of(change) is some(destination) { arrivals[destination.gap].push(change) }
  }

  var parts = List<Part>()
  for gap, arriving in arrivals {
    for turn in Turn.all {
      for change in arriving {
        if destination_of(change)?.turn == turn { parts.push(:edited(change)) }
      }
    }

    if gap < size and not is_taken[gap] { parts.push(:untouched(gap)) }
  }

  parts
}

pub fn arranged(entries: [Entry], parts: [Part]) -> List<Entry> {
  var arranged = List<Entry>()
  for part in parts {
    Run { start, end } = part.run()
    if part is :edited(:splice(_, _, tokens)) {
      arranged.append(in_place_of(entries[start..end], tokens))
    } else {
      arranged.extend(entries[start..end])
    }
  }

  arranged
}
