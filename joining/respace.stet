// Decides the whitespace between edited tokens.

import ../text/spaced { Piece, Spaced }
import ./clings { clings_of }
import ./entries { Entry, are_entries_of, kept_space }
import ./line_breaks
import ./marks { Cling, kind_of }

// Whether `spaced` has exactly the entries' tokens, and its whitespace follows the rules.
pub spec fn is_respacing(spaced: Spaced, original: Spaced, entries: [Entry]) -> Bool {
  spaced.pieces.size == entries.size
    and (every at, piece in spaced.pieces { piece.token == entries[at].token })
    and (every at in 1..entries.size {
      is_well_spaced(original.pieces, entries[at - 1], spaced.pieces[at].space, entries[at])
    })
    and if entries.size > 0 {
      spaced.head() == original.head() and spaced.tail == original.tail
    } else {
      spaced.tail == original.head().bytes + original.tail.bytes
    }
}

// What the rules ask of the whitespace between two tokens.
spec fn is_well_spaced(original: [Piece], left: Entry, space: Str, right: Entry) -> Bool {
  if left.slot is some(slot)
      and right.slot == some(slot + 1)
      and slot + 1 < original.size
      and left.token == original[slot].token
      and right.token == original[slot + 1].token {
    space == original[slot + 1].space
  } else if kind_of(left.token) == :opening or kind_of(right.token) == :closing {
    space == ""
  } else {
    if kind_of(left.token) == :word and kind_of(right.token) == :word { space != "" }
  }
}

pub fn respace(original: Spaced, entries: [Entry]) -> Spaced {
  proved require are_entries_of(entries, original.pieces)
  claim is_respacing(result, original, entries)

  clings = clings_of(original.pieces, entries)
  places = line_breaks.places(original.pieces, entries, clings)
  pieces = List.filled_by(entries.size, at => {
    space = if at == 0 {
      original.head()
    } else {
      kept_space(original.pieces, entries[at - 1], entries[at]) else {
        line_break = line_breaks.line_break(original.pieces, places[at - 1], places[at])
        fresh_space(clings[at - 1], line_break, clings[at])
      }
    }

    Piece { space, token: entries[at].token }
  })

  Spaced(pieces, if entries.is_empty() { original.head() + original.tail } else { original.tail })
}

fn fresh_space(left: Cling, line_break: Str?, right: Cling) -> Str {
  if left.pulls_right or right.pulls_left { return "" }
  line_break else if left.to_right or right.to_left { "" } else { " " }
}
