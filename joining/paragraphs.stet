// Finds the paragraph that each token is in.

import ./draft { Draft }
import ./entries { Entry }
import ./line_breaks { has_blank_line, line_break, starting_places }
import ./marks { Cling, Kind }

// The numbers of the paragraphs that a token may be in. A mark that's inserted at a paragraph break
// has more than one, since it ends the first if it closes, and starts the last if it opens.
pub data Paragraphs { first: Int, last: Int }

pub fn Paragraphs.is_at_break(self) -> Bool { @first != @last }

pub fn paragraphs_of(draft: Draft, clings: [Cling?]) -> List<Paragraphs> {
  require clings.size == draft.entries.size
  claim result.size == draft.entries.size

  Draft { original, layout, entries, kinds, .. } = draft
  places = starting_places(layout.size, entries, at => clings[at]?.to_left == true)
  var paragraphs = List.filled(entries.size, Paragraphs { first: 0, last: 0 }), number = 0
  for at in 1..entries.size {
    space = line_break(original, layout, places[at - 1], places[at])
    if space is some(slot) and has_blank_line(original[slot].space) { number += 1 }
    first = if is_loose(entries[at], kinds[at]) { paragraphs[at - 1].first } else { number }
    paragraphs[at] = Paragraphs { first, last: number }
  }

  for at in reverse 1..entries.size {
    if is_loose(entries[at - 1], kinds[at - 1]) { paragraphs[at - 1].last = paragraphs[at].last }
  }

  paragraphs
}

// Whether a token has no line of its own, and goes on that of the token that it clings to.
fn is_loose(entry: Entry, kind: Kind) -> Bool {
  entry.place is none and kind is :quote | :opening | :closing
}
