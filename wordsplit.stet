// Separates prose into words, contractions and punctuation, and joins edited tokens back into
// naturally spaced text.
//
//     var prose = wordsplit.split("Don't stop.")  // Do, n't, stop and a period
//     prose.splice(3, 3, [",", "please"])
//     prose.join()                                // "Don't stop, please."

pub module

must only panic explicitly

import ./batches/clashes { first_clash }
import ./batches/edits as batch_edits { is_in_range }
import ./batches/moves { rearranged }
import ./batches/order { arranged, parts_of }
import ./batches/rules as batch_rules { is_at_fault, is_good, is_outcome }
import ./joining/align { Change, aligned, keeps_all_matches, single_change }
import ./joining/entries {
  Entry, are_entries_of, are_in_original_order, in_place_of, slot_taken_over,
}
import ./joining/line_breaks { Space }
import ./joining/respace { respace }
import ./joining/rules { is_fresh_spacing, is_respacing }
import ./splitting/split as splitting
import ./text/spaced { Spaced, is_token, spelled }

// A text that has been split into tokens. It remembers the original, so that spacing is decided
// afresh only next to an edit.
pub type Prose { original: Spaced, layout: List<Space>, entries: List<Entry> }
  claim are_entries_of(@entries, @original.pieces)
  claim every pub method except [apply] {
    if are_in_original_order(old @entries) { are_in_original_order(@entries) }
  }

// Why an edit was refused. A refused edit changes nothing.
pub type EditError = out_of_range | empty_token | whitespace_in_token(Text)

EditError is Shown {
  fn text(self) -> Text {
    match self {
      :out_of_range => "the position is outside the tokens"
      :empty_token => "a token can't be empty"
      :whitespace_in_token(token) => "the token \"{token}\" contains whitespace"
    }
  }
}

// One edit of a batch, for `Prose.apply`. It's `:splice(start, end, tokens)`,
// `:move_before(start, end, token)` or `:move_after(start, end, token)`, where `token` is a
// position.
pub type Edit = batch_edits.Edit

// Why a batch was refused. `index` is the number, from 0, of the first edit that's bad, or that
// clashes with itself or an earlier one.
pub data BatchError { index: Size, reason: Reason }
pub type Reason = bad(EditError) | clash

BatchError is Shown {
  fn text(self) -> Text {
    match @reason {
      :bad(error) => "edit {@index}: {error}"
      :clash => "edit {@index}: it clashes with itself or an earlier edit"
    }
  }
}

// Splits a text into tokens. Any text will do. `abbreviations` are kept whole, as well as the
// built-in ones. Write each just as it appears in the text, as in ["Apt.", "c/o"].
pub fn split(text: Str, abbreviations: [Text] = []) -> Prose {
  claim spelled(result.original.pieces) + result.original.tail.bytes == text
  claim result.entries.size == result.original.pieces.size
  claim every at, entry in result.entries {
    entry.slot == some(at) and entry.token == result.original.pieces[at].token
  }

  original = splitting.split(text, abbreviations)
  layout: List<Space> = List.filled_by(original.pieces.size, at => some(at))
  entries = List.filled_by(original.pieces.size, at => {
    Entry { token: original.pieces[at].token, slot: at, place: at }
  })

  Prose { original, layout, entries }
}

// The number of tokens.
pub fn Prose.size(self) -> Size { @entries.size }

// Returns the token at a position, counted from 0.
pub fn Prose.get(self, at: Int) -> Str? {
  claim (result is not none) == (0 <= at < @size())
  claim if result is some(token) { token == @tokens()[at] }

  entry = try @entries.get(at)
  entry.token
}

// Returns a copy of the tokens.
pub fn Prose.tokens(self) -> List<Text> {
  claim every token in result { is_token(token) }

  @entries.map(entry => entry.token)
}

// Puts `tokens` in place of those from `start` up to, but not including, `end`.
pub fn Prose.splice(edit self, start: Int, end: Int, tokens: [Text]) fails EditError {
  claim succeeds == (0 <= start <= end <= old @size() and every token in tokens { is_token(token) })
  claim if succeeds {
    @is_splice_of(old self, start, end, tokens)
  } else {
    identical(self, old self)
  }

  claim if succeeds and (old self).tokens()[start..end] == tokens { identical(self, old self) }

  if not (0 <= start <= end <= @entries.size) { fail :out_of_range }
  check_tokens(tokens)
  @entries.replace_range(start, end, in_place_of(@entries[start..end], tokens, :splice))
}

// Inserts a token before the one at `at`, or at the end if `at` is the number of tokens.
pub fn Prose.insert(edit self, at: Int, token: Str) fails EditError {
  claim succeeds == (0 <= at <= old @size() and is_token(token))
  claim if succeeds { @is_splice_of(old self, at, at, [token]) } else { identical(self, old self) }

  @splice(at, at, [token])
}

pub fn Prose.remove(edit self, at: Int) fails EditError {
  claim succeeds == (0 <= at < old @size())
  claim if succeeds { @is_splice_of(old self, at, at + 1, []) } else { identical(self, old self) }

  if at >= @entries.size { fail :out_of_range }
  @splice(at, at + 1, [])
}

// Replacing a token with the same text doesn't count as an edit.
pub fn Prose.replace(edit self, at: Int, token: Str) fails EditError {
  claim succeeds == (0 <= at < old @size() and is_token(token))
  claim if succeeds {
    @is_splice_of(old self, at, at + 1, [token])
  } else {
    identical(self, old self)
  }

  claim if (old self).get(at) == some(token) { identical(self, old self) }

  if at >= @entries.size { fail :out_of_range }
  @splice(at, at + 1, [token])
}

// Makes many edits at once, or none if any is refused. Every position counts in the tokens as they
// stood before the batch.
pub fn Prose.apply(edit self, edits: [Edit]) fails BatchError {
  claim succeeds == every index in 0..edits.size { not is_at_fault(edits, index, old @size()) }
  claim if fails BatchError { index, reason } { is_first_fault(edits, old @size(), index, reason) }
  claim if succeeds {
    is_outcome(@entries, old @entries, edits) and identical(@original, old @original)
  } else {
    identical(self, old self)
  }

  check_batch(edits, @size())
  parts = parts_of(edits, @size())
  if parts.any(part => part.move() is not none) {
    @entries = rearranged(@original.pieces, edit @layout, @entries, parts)
  } else {
    @entries = arranged(@entries, parts)
  }
}

// Takes a whole new list of tokens, such as what a tool made of `tokens()`, and works out the edits
// by comparing the two lists. Of equal neighbors, the last counts as the one added or dropped.
pub fn Prose.set_tokens(edit self, tokens: [Text]) fails EditError {
  claim succeeds == every token in tokens { is_token(token) }
  claim if succeeds {
    @tokens() == tokens and identical(@original, old @original) and @layout == old @layout
  } else {
    identical(self, old self)
  }

  // The tokens that weren't edited keep their slots, and so their spacing.
  claim if succeeds {
    if single_change((old self).tokens(), tokens) is some(Change { start, removed, added }) {
      @is_splice_of(old self, start, start + removed, tokens[start..start + added])
    } else {
      keeps_all_matches(@entries, old @entries)
    }
  }

  check_tokens(tokens)
  if single_change(@tokens(), tokens) is some(Change { start, removed, added }) {
    @splice(start, start + removed, tokens[start..start + added])
  } else {
    @entries = aligned(@entries, tokens)
  }
}

// Joins the tokens into a text.
pub fn Prose.join(self) -> Text {
  claim any spaced: Spaced {
    result == spelled(spaced.pieces) + spaced.tail.bytes
      and is_respacing(spaced, @original, @entries)
  }

  respace(@original, @layout, @entries).text()
}

// Returns the whitespace that `join` would put before each token, and last what it would put at the
// end, so there's one more of these than there are tokens.
pub fn Prose.spaces(self) -> List<Text> {
  claim result.size == @size() + 1

  respace(@original, @layout, @entries).spaces()
}

// Joins tokens that have no original text, so that all of their spacing is decided afresh.
pub fn join(tokens: [Text]) -> Text fails EditError {
  claim succeeds == every token in tokens { is_token(token) }
  claim if succeeds {
    any spaced: Spaced {
      result == spelled(spaced.pieces) and is_fresh_spacing(spaced.pieces, tokens)
    }
  }

  var prose = split("")
  prose.splice(0, 0, tokens)
  prose.join()
}

fn check_tokens(tokens: [Text]) fails EditError {
  claim succeeds == every token in tokens { is_token(token) }

  for token in tokens {
    if token.is_empty() { fail :empty_token }
    if token.chars.any(c => c.is_space()) { fail :whitespace_in_token(token) }
  }
}

fn check_batch(edits: [Edit], size: Size) fails BatchError {
  claim if succeeds {
    every change in edits { is_good(change, size) }
  }

  for index, change in edits {
    check_edit(change, size) catch error {
      check_clashes(edits[..index], size)
      fail BatchError { index, reason: :bad(error) }
    }
  }

  check_clashes(edits, size)
}

fn check_edit(change: Edit, size: Size) fails EditError {
  claim succeeds == is_good(change, size)

  if not is_in_range(change, size) { fail :out_of_range }
  if change is :splice(_, _, tokens) { check_tokens(tokens) }
}

fn check_clashes(edits: [Edit], size: Size) fails BatchError {
  proved require every change in edits { is_in_range(change, size) }

  if first_clash(edits, size) is some(index) { fail BatchError { index, reason: :clash } }
}

spec fn is_first_fault(edits: [Edit], size: Int, index: Int, reason: Reason) -> Bool {
  is_at_fault(edits, index, size)
    and (every earlier in 0..index { not is_at_fault(edits, earlier, size) })
    and (reason is :clash) == is_good(edits[index], size)
}

// Whether `tokens` have taken the place of those from `start` to `end`, while all the others keep
// their slots in the original, and so their spacing. Each new token has the slot that it takes
// over.
spec fn Prose.is_splice_of(self, before: Prose, start: Int, end: Int, tokens: [Text]) -> Bool {
  0 <= start <= end <= before.entries.size
    and @entries.size == before.entries.size - (end - start) + tokens.size
    and @tokens() == before.tokens()[..start] + tokens + before.tokens()[end..]
    and @entries[..start] == before.entries[..start]
    and @entries[start + tokens.size..] == before.entries[end..]
    and (every at in 0..tokens.size {
      @entries[start + at].slot == slot_taken_over(before.entries[start..end], tokens, at)
    })
    and identical(@original, before.original)
    and @layout == before.layout
}
