// The tokens as the user has edited them, and how they relate to the original text.

import ../text/spaced { Piece, is_token }

// `slot` is the position of the original token that this one is, or that it replaced. A token that
// was inserted has none.
pub data Entry { token: Text, slot: Size? }

pub spec fn are_entries_of(entries: [Entry], original: [Piece]) -> Bool {
  every entry in entries {
    is_token(entry.token) and if entry.slot is some(slot) { slot < original.size }
  }
}

// Whether the entries that have slots are in the original's order.
pub spec fn are_in_original_order(entries: [Entry]) -> Bool {
  every at, entry in entries {
    every later in at..entries.size {
      if entry.slot is some(slot) and entries[later].slot is some(later_slot) { slot <= later_slot }
    }
  }
}

// Returns the original whitespace between two tokens, if they're unedited and were neighbors.
pub fn kept_space(original: [Piece], left: Entry, right: Entry) -> Str? {
  left_slot = try left.slot
  piece = try original.get(left_slot + 1)
  is_kept = right.slot == left_slot + 1
    and left.token == original[left_slot].token
    and right.token == piece.token
  if is_kept { piece.space } else { none }
}

// Returns entries for `tokens` that take over the slots of `replaced`, one for one. If there are
// more tokens than that, the rest share the last slot.
pub fn in_place_of(replaced: [Entry], tokens: [Text]) -> List<Entry> {
  claim result.size == tokens.size
  claim every at, entry in result {
    entry.token == tokens[at]
      and entry.slot
        == if replaced.is_empty() { none } else { replaced[min(at, replaced.size - 1)].slot }
  }

  List.filled_by(tokens.size, at => Entry {
    token: tokens[at],
    slot: replaced.get(min(at, replaced.size - 1))?.slot,
  })
}
