// The tokens as the user has edited them, and how they relate to the original text.

import ../text/spaced { Piece, is_token }
import ./marks { kind_of }

// `slot` is the position of the original token that this one is, or that it replaced. A token that
// was inserted has none.
pub data Entry { token: Text, slot: Size? }

pub spec fn are_entries_of(entries: [Entry], original: [Piece]) -> Bool {
  every entry in entries {
    is_token(entry.token) and if entry.slot is some(slot) { slot < original.size }
  }
}

// Whether the entries that have slots are in the original's order.
pub spec fn are_in_original_order(entries: [Entry]) -> Bool {
  every at, entry in entries {
    every later in at..entries.size {
      if entry.slot is some(slot) and entries[later].slot is some(later_slot) { slot <= later_slot }
    }
  }
}

// Returns the original whitespace between two tokens, if they're unedited and were neighbors.
pub fn kept_space(original: [Piece], left: Entry, right: Entry) -> Str? {
  left_slot = try left.slot
  piece = try original.get(left_slot + 1)
  is_kept = right.slot == left_slot + 1
    and left.token == original[left_slot].token
    and right.token == piece.token
  if is_kept { piece.space } else { none }
}

// Returns entries for `tokens` that take over the slots of `replaced`, one for one. If there are
// more tokens than that, the rest share the last slot. A quotation mark that only happens to land
// on another gets no slot, since it would take that one's side.
pub fn in_place_of(replaced: [Entry], tokens: [Text]) -> List<Entry> {
  claim result.size == tokens.size
  claim every at, entry in result {
    entry.token == tokens[at]
      and if replaced.is_empty() {
        entry.slot is none
      } else {
        entry.slot == replaced[min(at, replaced.size - 1)].slot
          or (entry.slot is none and may_be_new_quote(entry.token, replaced.size, tokens.size))
      }
  }

  claim if replaced.map(entry => entry.token) == tokens { result == replaced }

  if replaced.is_empty() { return tokens.map(token => Entry { token, slot: none }) }
  (old_ranks, new_ranks) = (quote_ranks(replaced.map(entry => entry.token)), quote_ranks(tokens))
  List.filled_by(tokens.size, at => {
    old_at = min(at, replaced.size - 1)
    is_new_quote = old_ranks[old_at] is some(old_rank)
      and new_ranks[at] is some(new_rank)
      and not are_counterparts(
        old_rank,
        new_rank,
        is_same_mark: replaced[old_at].token == tokens[at],
      )
    Entry { token: tokens[at], slot: if is_new_quote { none } else { replaced[old_at].slot } }
  })
}

pub spec fn may_be_new_quote(token: Str, removed: Int, added: Int) -> Bool {
  (removed > 1 or added > 1) and kind_of(token) == :quote
}

// How many quotation marks a passage has on each side of one of them.
data Rank { before: Int, after: Int }

fn quote_ranks(tokens: [Text]) -> List<Rank?> {
  claim result.size == tokens.size
  claim every at, rank in result {
    if rank is some(Rank { before, after }) {
      kind_of(tokens[at]) == :quote and if tokens.size == 1 { before == after == 0 }
    }
  }

  var quotes = List<Size>(), ranks = List<Rank?>.filled(tokens.size, none)
  for at, token in tokens {
    if kind_of(token) == :quote { quotes.push(at) }
  }

  for before, at in quotes { ranks[at] = Rank { before, after: quotes.size - 1 - before } }
  ranks
}

// Whether a new quotation mark stands for an old one. If marks were added or dropped too, that's so
// only for the same mark, with all of those on one side of it.
fn are_counterparts(a: Rank, b: Rank, is_same_mark: Bool) -> Bool {
  a == b or (is_same_mark and (a.before == b.before or a.after == b.after))
}
