// Finds the paragraph that each token is in.

import ./draft { Draft }
import ./entries { Entry }
import ./line_breaks { has_blank_line, line_break, starting_places }
import ./marks { Cling, Kind }

// The numbers of the first and the last paragraph that one token may be in. They differ only for a
// mark that's inserted at a paragraph break, which ends the first if it closes, and starts the last
// if it opens.
pub data ParagraphRange { first: Int, last: Int }

pub fn ParagraphRange.is_at_break(self) -> Bool { @first != @last }

// Returns a range for each token. `clings` has none for a quotation mark that's still undecided.
pub fn paragraph_ranges(draft: Draft, clings: [Cling?]) -> List<ParagraphRange> {
  require clings.size == draft.entries.size
  claim result.size == draft.entries.size

  Draft { original, layout, entries, kinds, .. } = draft

  // An undecided mark starts out on the line that it would have if it were spaced like a word.
  places = starting_places(layout.size, entries, clings.map(cling => cling else :neither))
  var ranges = List.filled(entries.size, ParagraphRange { first: 0, last: 0 }), number = 0
  for at in 1..entries.size {
    space = line_break(original, layout, places[at - 1], places[at])
    if space is some(slot) and has_blank_line(original[slot].space) { number += 1 }
    first = if is_loose(entries[at], kinds[at]) { ranges[at - 1].first } else { number }
    ranges[at] = ParagraphRange { first, last: number }
  }

  for at in reverse 1..entries.size {
    if is_loose(entries[at - 1], kinds[at - 1]) { ranges[at - 1].last = ranges[at].last }
  }

  ranges
}

// Whether a token has no line of its own, and goes on that of the token that it clings to.
fn is_loose(entry: Entry, kind: Kind) -> Bool {
  entry.place is none and kind is :quote | :opening | :closing
}
