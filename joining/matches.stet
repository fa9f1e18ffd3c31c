// Works out which tokens of an old list were kept in a new one.
//
// Several diffs propose matches, and each stretch takes the best. Where a token has its like
// nearby, a diff may pick either, so the matches are then moved to where they leave the simplest
// edits.

import diff
import unicode
import ./phrases { by_phrases }

// A position in a list, or just outside it.
pub type Position = Int where -1 <= it <= 1 << 56

// A token's position in the old list and in the new one.
pub data Match { before: Position, after: Position }

pub data Lists { before: [Text], after: [Text] }

// The lists' edges stand in for the matches before the first and after the last, so that each real
// one has two neighbors. No list of matches holds them.
const start_edge = Match { before: -1, after: -1 }

fn Lists.end_edge(self) -> Match { Match { before: @before.size, after: @after.size } }

// Returns the match at an index, or the edge that the index is past.
pub fn Lists.match_at(self, matches: [Match], at: Int) -> Match {
  if at < 0 { start_edge } else { matches.get(at) else @end_edge() }
}

fn precedes(a: Match, b: Match) -> Bool { a.before < b.before and a.after < b.after }

// How far it is from one match to a later one, in the list where they're closer.
pub fn distance(a: Match, b: Match) -> Int { min(b.before - a.before, b.after - a.after) }

// Whether the matches go through both lists in order.
fn Lists.are_in_order(self, matches: [Match]) -> Bool {
  matches.all(kept => precedes(start_edge, kept) and precedes(kept, @end_edge()))
    and every at in 1..matches.size { precedes(matches[at - 1], matches[at]) }
}

spec fn Lists.has(self, kept: Match) -> Bool {
  0 <= kept.before < @before.size and 0 <= kept.after < @after.size
}

// 2 if a match is of equal tokens, 1 if they differ only in case, and otherwise 0.
spec fn likeness(before: [Text], after: [Text], old_at: Int, new_at: Int) -> Int {
  if not (0 <= old_at < before.size and 0 <= new_at < after.size) { return 0 }
  if before[old_at] == after[new_at] { return 2 }
  if unicode.fold_simple(before[old_at]) == unicode.fold_simple(after[new_at]) { 1 } else { 0 }
}

spec fn Lists.likeness(self, kept: Match) -> Int {
  likeness(@before, @after, kept.before, kept.after)
}

// Whether each match has stayed, or has moved to tokens that are at least as alike.
spec fn Lists.are_as_alike(self, matches: [Match], earlier: [Match]) -> Bool {
  matches.size == earlier.size
    and every at, kept in matches { @likeness(kept) >= @likeness(earlier[at]) }
}

// Whether the matches are of like tokens, in order, and at least as many as the diff library finds
// when it ignores case. If they're no more than that, at least as many are in the same case.
pub spec fn are_all_matches(matches: [Match], before: [Text], after: [Text]) -> Bool {
  changes = diff.items(
    before.map(token => unicode.fold_simple(token)),
    after.map(token => unicode.fold_simple(token)),
  )
  found = changes.count(change => change is :same(_, _))
  matches.size >= found
    and (if matches.size == found {
      kept_in_same_case(matches, before, after) >= found_in_same_case(changes, before, after)
    })
    and every at, kept in matches {
      (at == 0 or (matches[at - 1].before < kept.before and matches[at - 1].after < kept.after))
        and likeness(before, after, kept.before, kept.after) > 0
    }
}

spec fn kept_in_same_case(matches: [Match], before: [Text], after: [Text]) -> Int {
  matches.count(kept => likeness(before, after, kept.before, kept.after) == 2)
}

spec fn found_in_same_case(changes: [diff.ItemChange], before: [Text], after: [Text]) -> Int {
  changes.count(change => {
    change is :same(old_at, new_at) and likeness(before, after, old_at, new_at) == 2
  })
}

spec fn Lists.count_exact(self, matches: [Match]) -> Int { matches.count(kept => @is_exact(kept)) }

// Whether there are more matches than `others`, or as many with at least as many in the same case.
spec fn Lists.are_as_good(self, matches: [Match], others: [Match]) -> Bool {
  matches.size > others.size
    or (matches.size == others.size and @count_exact(matches) >= @count_exact(others))
}

// Whether the matches are just the pairs that a diff calls the same.
spec fn are_found(matches: [Match], changes: [diff.ItemChange]) -> Bool {
  found = changes.filter(change => change is :same(_, _))
  matches.size == found.size and every at, kept in matches {
    found[at] is :same(old_at, new_at) and kept.before == old_at and kept.after == new_at
  }
}

// Returns the matches in the order of both lists.
pub fn matches_of(before: [Text], after: [Text]) -> List<Match> {
  claim are_all_matches(result, before, after)

  lists = Lists { before, after }
  (old_keys, new_keys) = (before.map(key), after.map(key))
  prove old_keys == before.map(token => unicode.fold_simple(token))
  prove new_keys == after.map(token => unicode.fold_simple(token))
  var matches = by_diff(old_keys, new_keys)
  spec changes = diff.items(old_keys, new_keys)
  spec plain = matches
  proof exact_as_found(lists, plain, changes)
  matches = best_of(lists, matches, by_phrases(Lists { before: old_keys, after: new_keys }))
  if matches.any(kept => not lists.is_exact(kept)) {
    matches = best_of(lists, matches, by_diff(before, after))
  }

  if not lists.are_in_order(matches) { panic("a diff goes through both lists in order") }
  if not matches.all(kept => old_keys.get(kept.before) == new_keys.get(kept.after)) {
    panic("a diff matches like tokens")
  }

  spec found = matches
  prove every kept in found { lists.likeness(kept) > 0 }
  line_up(edit matches, lists)
  keep_pairs(edit matches, lists, "\"")
  keep_pairs(edit matches, lists, "'")
  prove lists.are_as_alike(matches, found)
  prove lists.are_as_good(found, plain)
  proof exact_ones_stay(lists, matches, found)
  matches
}

proof fn exact_as_found(lists: Lists, matches: [Match], changes: [diff.ItemChange]) {
  require are_found(matches, changes)
  claim lists.count_exact(matches) >= found_in_same_case(changes, lists.before, lists.after)

  if changes.last() is some(last) {
    rest = if last is :same(_, _) { matches[..matches.size - 1] } else { matches }
    exact_as_found(lists, rest, changes[..changes.size - 1])
  }
}

proof fn exact_ones_stay(lists: Lists, matches: [Match], earlier: [Match]) {
  require lists.are_as_alike(matches, earlier)
  require every kept in earlier { lists.likeness(kept) > 0 }
  claim kept_in_same_case(matches, lists.before, lists.after) >= lists.count_exact(earlier)

  if matches.size > 0 {
    exact_ones_stay(lists, matches[..matches.size - 1], earlier[..earlier.size - 1])
  }
}

// Returns what the diff library finds.
pub fn by_diff(before: [Text], after: [Text]) -> List<Match> {
  claim result.size == diff.items(before, after).count(change => change is :same(_, _))
  claim are_found(result, diff.items(before, after))

  var matches = List<Match>()
  changes = diff.items(before, after)
  for done, change in changes {
    invariant are_found(matches, changes[..done])

    if change is :same(old_at, new_at) { matches.push(Match { before: old_at, after: new_at }) }
  }

  matches
}

fn Lists.is_exact(self, kept: Match) -> Bool { @before.get(kept.before) == @after.get(kept.after) }

// Takes `first`, except for the stretches where `second` parts from it and does better.
fn best_of(lists: Lists, first: [Match], second: [Match]) -> List<Match> {
  claim lists.are_as_good(result, first)

  // Each stretch lies between one match that they share and the next.
  var best = List<Match>(), start: Size = 0, other_start: Size = 0, other: Size = 0
  for at, shared in first {
    invariant start <= at and other_start <= other <= second.size
    invariant lists.are_as_good(best, first[..start])

    while other < second.size and second[other].before < shared.before { other += 1 }
    if second.get(other) != shared { continue }
    previous = lists.match_at(first, start - 1)
    best.extend(better_of(lists, previous, first[start..at], second[other_start..other], shared))
    best.push(shared)
    other += 1
    start = at + 1
    other_start = other
  }

  previous = lists.match_at(first, start - 1)
  best + better_of(lists, previous, first[start..], second[other_start..], lists.end_edge())
}

// Chooses between two ways to get from `previous` to `next`. The first wins a tie.
fn better_of(
  lists: Lists,
  previous: Match,
  first: [Match],
  second: [Match],
  next: Match,
) -> [Match] {
  claim lists.are_as_good(result, first)

  is_better = merit(lists, previous, second, next) > merit(lists, previous, first, next)
  if is_better { second } else { first }
}

// More matches are better, then more in the same case, and then more that are in line.
fn merit(lists: Lists, previous: Match, stretch: [Match], next: Match) -> (Int, Int, Int) {
  var in_line = 0
  for at in 0..=stretch.size {
    if are_in_line(stretch.get(at - 1) else previous, stretch.get(at) else next) { in_line += 1 }
  }

  (stretch.size, stretch.count(kept => lists.is_exact(kept)), in_line)
}

// Case is ignored, or a change of case could match a word with a neighbor on another line.
fn key(token: Text) -> Text { unicode.fold_simple(token) }

// Two matches are in line if the lists have equally many tokens between them, so that those can
// replace each other one for one.
fn are_in_line(a: Match, b: Match) -> Bool { b.before - a.before == b.after - a.after }

// Moves each match into line with a neighbor, where the tokens allow it. That joins up a stretch
// that the diff scattered, and makes one replacement of a removal and an insertion. The forward
// pass comes last, so that of equal neighbors, the first is the one that's kept.
fn line_up(edit matches: [Match], lists: Lists) {
  proved require lists.are_in_order(matches)
  claim lists.are_in_order(matches) and lists.are_as_alike(matches, old matches)

  for at in reverse 0..matches.size {
    invariant lists.are_in_order(matches) and lists.are_as_alike(matches, old matches)

    (current, next) = (matches[at], lists.match_at(matches, at + 1))
    step = distance(current, next)
    moved = Match { before: next.before - step, after: next.after - step }
    if may_move(lists, current, moved) { matches[at] = moved }
  }

  for at in 0..matches.size {
    (previous, current) = (lists.match_at(matches, at - 1), matches[at])
    step = distance(previous, current)
    moved = Match { before: previous.before + step, after: previous.after + step }
    would_scatter = step > 1 and are_in_line(current, lists.match_at(matches, at + 1))
    if not would_scatter and may_move(lists, current, moved) { matches[at] = moved }
  }
}

// Whether `moved` is another match, whose tokens are at least as alike as those of `current`.
fn may_move(lists: Lists, current: Match, moved: Match) -> Bool {
  proved require lists.has(current) and lists.has(moved)
  claim if result { lists.likeness(moved) >= lists.likeness(current) }

  if moved == current { return false }
  (before, after) = (lists.before[moved.before], lists.after[moved.after])
  if lists.before[current.before] == lists.after[current.after] {
    before == after
  } else {
    key(before) == key(after)
  }
}

// If a pair of straight quotation marks is added or dropped beside another quotation, a mark of the
// pair may have been matched in place of that one's, and would face the wrong way. Such a match is
// the odd one out between the kept marks on either side. Counting from the start of the text isn't
// enough to tell, since one edited inch mark shifts all the marks after it.
fn keep_pairs(edit matches: [Match], lists: Lists, mark: Str) {
  proved require lists.are_in_order(matches)
  claim lists.are_in_order(matches) and lists.are_as_alike(matches, old matches)

  parity = Parity { before: odd_counts(lists.before, mark), after: odd_counts(lists.after, mark) }
  var kept_marks = List<Size>(), was_shifted = false
  for at in 0..matches.size {
    invariant every position in kept_marks { position < matches.size }

    if lists.before[matches[at].before] == mark { kept_marks.push(at) }
  }

  for index, at in kept_marks {
    invariant lists.are_in_order(matches) and lists.are_as_alike(matches, old matches)

    next_mark = lists.match_at(matches, kept_marks.get(index + 1) else matches.size)
    if parity.is_shifted(matches[at]) != was_shifted
        and parity.is_shifted(next_mark) == was_shifted {
      (previous, next) = (lists.match_at(matches, at - 1), lists.match_at(matches, at + 1))
      if alternative(lists, previous, matches[at], next) is some(other) { matches[at] = other }
    }

    was_shifted = parity.is_shifted(matches[at])
  }
}

// For each position in each list, up to its end, whether an odd number of marks come before it.
data Parity { before: List<Bool>, after: List<Bool> }

// Whether an odd number of marks were added or dropped before a match.
fn Parity.is_shifted(self, kept: Match) -> Bool {
  proved require 0 <= kept.before < @before.size and 0 <= kept.after < @after.size

  @before[kept.before] != @after[kept.after]
}

fn odd_counts(tokens: [Text], mark: Str) -> List<Bool> {
  var is_odd = List.filled(tokens.size + 1, false)
  for at, token in tokens { is_odd[at + 1] = is_odd[at] != (token == mark) }
  is_odd
}

// Returns `current` with one of its tokens swapped for the nearest equal one that's unmatched, if
// that takes no more edits.
fn alternative(lists: Lists, previous: Match, current: Match, next: Match) -> Match? {
  proved require precedes(previous, current) and precedes(current, next)
  proved require next.before <= lists.before.size and next.after <= lists.after.size
  claim if result is some(other) { precedes(previous, other) and precedes(other, next) }
  claim if result is some(other) { lists.likeness(other) == lists.likeness(current) }

  in_before = nearest_equals(lists.before, previous.before, current.before, next.before)
  in_after = nearest_equals(lists.after, previous.after, current.after, next.after)
  choices = in_before.map(before => Match { ..current, before })
    + in_after.map(after => Match { ..current, after })
  most = edits_around(previous, current, next)
  choices.first_where(choice => edits_around(previous, choice, next) <= most)
}

// Finds the nearest token on each side of `at` that equals it, strictly between `low` and `high`.
fn nearest_equals(tokens: [Text], low: Position, at: Position, high: Position) -> List<Position> {
  proved require low < at < high <= tokens.size
  claim every position in result { low < position < high and tokens[position] == tokens[at] }

  var found = List<Position>()
  if tokens[low + 1..at].find_last(tokens[at]) is some(offset) { found.push(low + 1 + offset) }
  if tokens[at + 1..high].find(tokens[at]) is some(offset) { found.push(at + 1 + offset) }
  found
}

// How many tokens are inserted, removed or replaced between a match and its two neighbors.
fn edits_around(previous: Match, kept: Match, next: Match) -> Int {
  edits_between(previous, kept) + edits_between(kept, next)
}

fn edits_between(a: Match, b: Match) -> Int { max(b.before - a.before, b.after - a.after) - 1 }
