// Decides the whitespace between edited tokens.

import ../text/spaced { Piece, Spaced }
import ./clings { clings_of }
import ./entries { Entry, are_entries_of, kept_space }
import ./line_breaks { Space }
import ./marks { Cling }
import ./rules { is_respacing }

pub fn respace(original: Spaced, layout: [Space], entries: [Entry]) -> Spaced {
  proved require are_entries_of(entries, original.pieces)
  claim is_respacing(result, original, entries)

  clings = clings_of(original.pieces, layout, entries)
  places = line_breaks.places(original.pieces, layout, entries, clings)
  pieces = List.filled_by(entries.size, at => {
    space = if at == 0 {
      original.head()
    } else {
      kept_space(original.pieces, entries[at - 1], entries[at]) else {
        line_break = line_breaks.line_break(original.pieces, layout, places[at - 1], places[at])
        fresh_space(
          clings[at - 1],
          line_break.map(slot => original.pieces[slot].space[..]),
          clings[at],
        )
      }
    }

    Piece { space, token: entries[at].token }
  })

  Spaced(pieces, if entries.is_empty() { original.head() + original.tail } else { original.tail })
}

fn fresh_space(left: Cling, line_break: Str?, right: Cling) -> Str {
  if left.pulls_right or right.pulls_left { return "" }
  line_break else if left.to_right or right.to_left { "" } else { " " }
}
