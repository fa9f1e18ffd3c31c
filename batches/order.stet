// Puts the tokens in the order that a batch asks for.

import ../joining/entries { Entry, comes_from, in_place_of }
import ../text/spaced { is_token }
import ./edits { Edit, Move, Run, Turn, destination_of, move_of, run_of }
import ./rules { end_of, is_good, start_of }

// A token that the batch leaves where it is, or an edit's tokens.
pub type Part = untouched(Size) | edited(Edit)

// The old tokens that a part has, or replaces.
pub fn Part.run(self) -> Run {
  match self {
    :untouched(at) => Run { start: at, end: at + 1 }
    :edited(change) => run_of(change)
  }
}

// How many tokens a part puts in the new text.
pub fn Part.size(self) -> Size {
  proved require is_part_of(self, 1 << 56)

  if self is :edited(:splice(_, _, tokens)) { tokens.size } else { @run().end - @run().start }
}

pub fn Part.move(self) -> Move? {
  if self is :edited(change) { move_of(change) } else { none }
}

// Whether the parts fit a text of `size` tokens, and none is an empty move.
pub spec fn are_parts_of(parts: [Part], size: Int) -> Bool {
  every part in parts { is_part_of(part, size) }
}

spec fn is_part_of(part: Part, size: Int) -> Bool {
  match part {
    :untouched(at) => at < size
    :edited(change) =>
      is_good(change, size) and (change is :splice(_, _, _) or start_of(change) < end_of(change))
  }
}

// Returns what a batch makes of `size` tokens, from the text's start to its end.
pub fn parts_of(edits: [Edit], size: Size) -> List<Part> {
  proved require every change in edits { is_good(change, size) }
  claim are_parts_of(result, size)

  var arrivals = List.filled(size + 1, List<Edit>()), is_taken = List.filled(size, false)
  for change in edits {
    invariant every arriving in arrivals {
      every other in arriving { is_part_of(:edited(other), size) }
    }

    Run { start, end } = run_of(change)
    is_taken[start..end].fill(true)
    if destination_of(change) is some(destination) { arrivals[destination.gap].push(change) }
  }

  var parts = List<Part>()
  for gap, arriving in arrivals {
    invariant are_parts_of(parts, size)

    for turn in Turn.all {
      invariant are_parts_of(parts, size)

      for change in arriving {
        invariant are_parts_of(parts, size)

        if destination_of(change)?.turn == turn { parts.push(:edited(change)) }
      }
    }

    if gap < size and not is_taken[gap] { parts.push(:untouched(gap)) }
  }

  parts
}

pub fn arranged(entries: [Entry], parts: [Part]) -> List<Entry> {
  proved require are_parts_of(parts, entries.size)
  claim every entry in result { entries.has(entry) or is_token(entry.token) }
  claim every entry in result { comes_from(entry, entries) }

  var arranged = List<Entry>()
  for part in parts {
    Run { start, end } = part.run()
    if part is :edited(:splice(_, _, tokens)) {
      arranged.append(in_place_of(entries[start..end], tokens))
    } else {
      arranged.extend(entries[start..end])
    }
  }

  arranged
}
