// What the claims ask of a joined text's whitespace. None of this runs.

import ../text/spaced { Piece, Spaced }
import ./entries { Entry }
import ./marks { Cling, is_closing_quote, is_in_brackets, is_opening_quote, kind_of }

// Whether `spaced` has exactly the entries' tokens, and its whitespace follows the rules.
pub spec fn is_respacing(spaced: Spaced, original: Spaced, entries: [Entry]) -> Bool {
  spaced.pieces.size == entries.size
    and (every at, piece in spaced.pieces { piece.token == entries[at].token })
    and (every at in 1..entries.size {
      is_well_spaced(original.pieces, entries[at - 1], spaced.pieces[at].space, entries[at])
    })
    and (every piece in spaced.pieces {
      piece.space is "" | " " or any known in original.pieces { known.space == piece.space }
    })
    and if entries.size > 0 {
      spaced.head() == original.head() and spaced.tail == original.tail
    } else {
      spaced.tail == original.head().bytes + original.tail.bytes
    }
}

// Whether `pieces` has exactly these tokens, spaced as the rules ask when there's no original.
pub spec fn is_fresh_spacing(pieces: [Piece], tokens: [Text]) -> Bool {
  pieces.size == tokens.size and every at, piece in pieces {
    piece.token == tokens[at]
      and if at == 0 {
        piece.space == ""
      } else {
        is_fresh_space(tokens[at - 1], piece.space, tokens[at])
      }
  }
}

spec fn is_fresh_space(left: Str, space: Str, right: Str) -> Bool {
  is_opening = kind_of(left) == :opening or is_opening_quote(left)
  is_closing = kind_of(right) == :closing or is_closing_quote(right)
  ends_apart = kind_of(left) is :word | :closing or is_closing_quote(left) or is_in_brackets(left)
  starts_apart =
    kind_of(right) is :word | :opening or is_opening_quote(right) or is_in_brackets(right)
  if is_opening or is_closing {
    space == ""
  } else if ends_apart and starts_apart {
    space == " "
  } else {
    space is "" | " "
  }
}

// What the rules ask of the whitespace between two tokens.
spec fn is_well_spaced(original: [Piece], left: Entry, space: Str, right: Entry) -> Bool {
  if left.slot is some(slot)
      and right.slot == some(slot + 1)
      and slot + 1 < original.size
      and left.token == original[slot].token
      and right.token == original[slot + 1].token {
    space == original[slot + 1].space
  } else if opens(original, left) or closes(original, right) {
    space == ""
  } else {
    // A bracket may go on touching the word before it, as in "author(s)".
    ends_apart =
      kind_of(left.token) == :word or closes(original, left) or is_in_brackets(left.token)
    starts_apart = kind_of(right.token) == :word
      or ((opens(original, right) or is_in_brackets(right.token))
        and not (right.slot is some(slot) and touches(original, slot)))
    if ends_apart and starts_apart { space != "" }
  }
}

// Whether a token may cling in this way.
pub spec fn may_cling(original: [Piece], entry: Entry, cling: Cling) -> Bool {
  (if kind_of(entry.token) == :word { cling == :neither })
    and (if is_in_brackets(entry.token) {
      cling == :neither
        or (cling == :touches_left and entry.slot is some(slot) and touches(original, slot))
    })
    and (if closes(original, entry) { cling == :left })
    and if opens(original, entry) {
      cling == :right
        or (cling == :right_touching_left and entry.slot is some(slot) and touches(original, slot))
    }
}

// A curly quotation mark goes by its shape, unless it's unedited and may have faced the other way,
// as in the German „ja“. A new ’ may also face that way, since it's the apostrophe in ’cause.
pub spec fn opens(original: [Piece], entry: Entry) -> Bool {
  kind_of(entry.token) == :opening
    or (is_opening_quote(entry.token)
      and not (entry.slot is some(slot)
        and may_have_closed(original, slot)
        and entry.token == original[slot].token))
}

pub spec fn closes(original: [Piece], entry: Entry) -> Bool {
  kind_of(entry.token) == :closing
    or (is_closing_quote(entry.token)
      and not (entry.slot is some(slot)
        and may_have_opened(original, slot)
        and (entry.token == original[slot].token or entry.token == "’")))
}

// Whether a quotation mark was written against the token before it, and not against a word after.
spec fn may_have_closed(original: [Piece], slot: Int) -> Bool {
  touches(original, slot)
    and kind_of(original[slot].token) == :quote
    and not (touches(original, slot + 1) and kind_of(original[slot + 1].token) == :word)
}

// Whether one was written against the token after it, and not against a word or a closing mark
// before.
spec fn may_have_opened(original: [Piece], slot: Int) -> Bool {
  touches(original, slot + 1)
    and kind_of(original[slot].token) == :quote
    and not (touches(original, slot) and kind_of(original[slot - 1].token) is :word | :closing)
}

// Whether an original token was written against the one before it.
pub spec fn touches(original: [Piece], slot: Int) -> Bool {
  0 < slot < original.size and original[slot].space == ""
}
