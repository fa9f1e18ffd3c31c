// The tokens as the user has edited them, and how they relate to the original text.

import ../text/spaced { Piece, is_token }
import ./marks { Cling, is_straight_quote, kind_of }
import ./rules { may_cling }

// `slot` is the position of the original token that this one is, or that it replaced. A token that
// was inserted has none. `place` says which line it's on (see line_breaks.stet). A token that was
// moved has the `facing` that it had then, since its new neighbors might suggest another.
pub data Entry { token: Text, slot: Size? = none, place: Size? = none, facing: Cling? = none }

pub spec fn are_entries_of(entries: [Entry], original: [Piece]) -> Bool {
  every entry in entries {
    is_token(entry.token)
      and (if entry.slot is some(slot) { slot < original.size })
      and if entry.facing is some(cling) { may_cling(original, entry, cling) }
  }
}

// Whether an entry is one of `known`, or else has no facing, and no slot but one of theirs.
pub spec fn comes_from(entry: Entry, known: [Entry]) -> Bool {
  known.has(entry)
    or (entry.facing is none
      and (entry.slot is none or any other in known { other.slot == entry.slot }))
}

pub spec fn differ_only_in_places(a: [Entry], b: [Entry]) -> Bool {
  a.size == b.size and every at, entry in a {
    entry.token == b[at].token and entry.slot == b[at].slot and entry.facing == b[at].facing
  }
}

// Whether the entries that have slots are in the original's order.
pub spec fn are_in_original_order(entries: [Entry]) -> Bool {
  every at, entry in entries {
    every later in at..entries.size {
      if entry.slot is some(slot) and entries[later].slot is some(later_slot) { slot <= later_slot }
    }
  }
}

// Returns the original whitespace between two tokens, if they're unedited and were neighbors.
pub fn kept_space(original: [Piece], left: Entry, right: Entry) -> Str? {
  left_slot = try left.slot
  piece = try original.get(left_slot + 1)
  is_kept = right.slot == left_slot + 1
    and left.token == original[left_slot].token
    and right.token == piece.token
  if is_kept { piece.space } else { none }
}

// How the user made a replacement. A splice names its run, while a whole list only implies one.
pub type Source = splice | whole_list

// Returns entries for `tokens` that take over the slots of `replaced`, one for one. If there are
// more tokens than that, the rest share the last slot. A quotation mark that only happens to land
// on another gets no slot, since it would take that one's side.
pub fn in_place_of(replaced: [Entry], tokens: [Text], source: Source) -> List<Entry> {
  claim result.size == tokens.size
  claim every at, entry in result {
    entry.token == tokens[at] and entry.slot == slot_taken_over(replaced, tokens, at)
  }

  claim every entry in result { comes_from(entry, replaced) }
  claim if replaced.map(entry => entry.token) == tokens { result == replaced }

  if replaced.is_empty() { return tokens.map(token => Entry { token }) }
  (old_ranks, new_ranks) = (quote_ranks(replaced.map(entry => entry.token)), quote_ranks(tokens))

  // Where a whole list's stretch grew and had no quotation mark, nothing shows whether a straight
  // one goes with it, or with the paragraph before or after it. So that mark gets no place.
  are_marks_loose =
    source == :whole_list and tokens.size > replaced.size and old_ranks.all(rank => rank is none)

  List.filled_by(tokens.size, at => {
    old_at = min(at, replaced.size - 1)
    is_same = replaced[old_at].token == tokens[at]
    is_new_quote = old_ranks[old_at] is some(old_rank)
      and new_ranks[at] is some(new_rank)
      and not are_counterparts(old_rank, new_rank, is_same)
    has_no_place = is_new_quote or (are_marks_loose and is_straight_quote(tokens[at]))
    is_unchanged = is_same and at == old_at and not has_no_place
    Entry {
      token: tokens[at],
      slot: if is_new_quote { none } else { replaced[old_at].slot },
      place: if has_no_place { none } else { replaced[old_at].place },
      facing: if is_unchanged { replaced[old_at].facing } else { none },
    }
  })
}

// Returns the entry for a token that takes over from this one.
pub fn Entry.with_token(self, token: Str) -> Entry {
  Entry { token, slot: @slot, place: @place, facing: if token == @token { @facing } else { none } }
}

// The slot that a spliced token gets. A quotation mark that lands on another takes over from it
// just when they have equally many quotation marks on both sides, or on one side if they're the
// same mark.
pub spec fn slot_taken_over(replaced: [Entry], tokens: [Text], at: Int) -> Size? {
  if replaced.size == 0 or not (0 <= at < tokens.size) { return none }
  old_tokens = replaced.map(entry => entry.token)
  old_at = min(at, replaced.size - 1)
  agree_before = count_quotes(old_tokens[..old_at]) == count_quotes(tokens[..at])
  agree_after = count_quotes(old_tokens[old_at + 1..]) == count_quotes(tokens[at + 1..])
  takes_over = kind_of(old_tokens[old_at]) != :quote
    or kind_of(tokens[at]) != :quote
    or (agree_before and agree_after)
    or (old_tokens[old_at] == tokens[at] and (agree_before or agree_after))
  if takes_over { replaced[old_at].slot } else { none }
}

spec fn count_quotes(tokens: [Text]) -> Int { tokens.count(token => kind_of(token) == :quote) }

// How many quotation marks a passage has on each side of one of them.
data Rank { before: Int, after: Int }

fn quote_ranks(tokens: [Text]) -> List<Rank?> {
  claim result.size == tokens.size
  claim every at, rank in result { is_rank_of(rank, tokens, at) }

  are_quotes = tokens.map(token => kind_of(token) == :quote)
  total = are_quotes.count(is_quote => is_quote)
  var ranks = List<Rank?>(), before: Size = 0
  for at, is_quote in are_quotes {
    invariant ranks.size == at and before == count_quotes(tokens[..at])
    invariant every done, rank in ranks { is_rank_of(rank, tokens, done) }

    if is_quote {
      ranks.push(Rank { before, after: total - 1 - before })
      before += 1
    } else {
      ranks.push(none)
    }
  }

  ranks
}

spec fn is_rank_of(rank: Rank?, tokens: [Text], at: Int) -> Bool {
  if not (0 <= at < tokens.size) { return false }
  Rank { before, after } = rank else return kind_of(tokens[at]) != :quote
  kind_of(tokens[at]) == :quote
    and before == count_quotes(tokens[..at])
    and after == count_quotes(tokens[at + 1..])
}

// Whether a new quotation mark stands for an old one. If marks were added or dropped too, that's so
// only for the same mark, with all of those on one side of it.
fn are_counterparts(a: Rank, b: Rank, is_same_mark: Bool) -> Bool {
  a == b or (is_same_mark and (a.before == b.before or a.after == b.after))
}
