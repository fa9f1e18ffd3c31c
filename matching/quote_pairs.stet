// Mends the matches of straight quotation marks, which look the same whichever way they face.

import ./matches { Lists, Match, Position, precedes }
import ./rules { are_as_alike, likeness_of }

// If a pair of straight quotation marks is added or dropped beside another quotation, a mark of the
// pair may have been matched in place of that one's, and would face the wrong way. Such a match is
// the odd one out between the kept marks on either side. Counting from the start of the text isn't
// enough to tell, since one edited inch mark shifts all the marks after it.
pub fn keep_pairs(edit matches: [Match], lists: Lists, mark: Str) {
  proved require lists.are_in_order(matches)
  claim lists.are_in_order(matches) and are_as_alike(lists, matches, old matches)

  parity = Parity { before: odd_counts(lists.before, mark), after: odd_counts(lists.after, mark) }
  var kept_marks = List<Size>(), was_shifted = false
  for at in 0..matches.size {
    invariant every position in kept_marks { position < matches.size }

    if lists.before[matches[at].before] == mark { kept_marks.push(at) }
  }

  for index, at in kept_marks {
    invariant lists.are_in_order(matches) and are_as_alike(lists, matches, old matches)

    next_mark = lists.match_at(matches, kept_marks.get(index + 1) else matches.size)
    if parity.is_shifted(matches[at]) != was_shifted
        and parity.is_shifted(next_mark) == was_shifted {
      (previous, next) = (lists.match_at(matches, at - 1), lists.match_at(matches, at + 1))
      if alternative(lists, previous, matches[at], next) is some(other) { matches[at] = other }
    }

    was_shifted = parity.is_shifted(matches[at])
  }
}

// For each position in each list, up to its end, whether an odd number of marks come before it.
data Parity { before: List<Bool>, after: List<Bool> }

// Whether an odd number of marks were added or dropped before a match.
fn Parity.is_shifted(self, kept: Match) -> Bool {
  proved require 0 <= kept.before < @before.size and 0 <= kept.after < @after.size

  @before[kept.before] != @after[kept.after]
}

fn odd_counts(tokens: [Text], mark: Str) -> List<Bool> {
  var is_odd = List.filled(tokens.size + 1, false)
  for at, token in tokens { is_odd[at + 1] = is_odd[at] != (token == mark) }
  is_odd
}

// Returns `current` with one of its tokens swapped for the nearest equal one that's unmatched, if
// that takes no more edits.
fn alternative(lists: Lists, previous: Match, current: Match, next: Match) -> Match? {
  proved require precedes(previous, current) and precedes(current, next)
  proved require next.before <= lists.before.size and next.after <= lists.after.size
  claim if result is some(other) { precedes(previous, other) and precedes(other, next) }
  claim if result is some(other) { likeness_of(lists, other) == likeness_of(lists, current) }

  in_before = nearest_equals(lists.before, previous.before, current.before, next.before)
  in_after = nearest_equals(lists.after, previous.after, current.after, next.after)
  choices = in_before.map(before => Match { ..current, before })
    + in_after.map(after => Match { ..current, after })
  most = edits_around(previous, current, next)
  choices.first_where(choice => edits_around(previous, choice, next) <= most)
}

// Finds the nearest token on each side of `at` that equals it, strictly between `low` and `high`.
fn nearest_equals(tokens: [Text], low: Position, at: Position, high: Position) -> List<Position> {
  proved require low < at < high <= tokens.size
  claim every position in result { low < position < high and tokens[position] == tokens[at] }

  var found = List<Position>()
  if tokens[low + 1..at].find_last(tokens[at]) is some(offset) { found.push(low + 1 + offset) }
  if tokens[at + 1..high].find(tokens[at]) is some(offset) { found.push(at + 1 + offset) }
  found
}

// How many tokens are inserted, removed or replaced between a match and its two neighbors.
fn edits_around(previous: Match, kept: Match, next: Match) -> Int {
  edits_between(previous, kept) + edits_between(kept, next)
}

fn edits_between(a: Match, b: Match) -> Int { max(b.before - a.before, b.after - a.after) - 1 }
