// Moves matches among equal tokens, to where they leave the simplest edits.

import ./matches { Lists, Match, are_in_line, distance, key }
import ./rules { are_as_alike, is_in_lists, likeness_of }

// Moves each match into line with a neighbor, where the tokens allow it. That joins up a stretch
// that the diff scattered, and makes one replacement of a removal and an insertion. The forward
// pass comes last, so that of equal neighbors, the first is the one that's kept.
pub fn line_up(edit matches: [Match], lists: Lists) {
  proved require lists.are_in_order(matches)
  claim lists.are_in_order(matches) and are_as_alike(lists, matches, old matches)

  for at in reverse 0..matches.size {
    invariant lists.are_in_order(matches) and are_as_alike(lists, matches, old matches)

    (current, next) = (matches[at], lists.match_at(matches, at + 1))
    step = distance(current, next)
    moved = Match { before: next.before - step, after: next.after - step }
    if may_move(lists, current, moved) { matches[at] = moved }
  }

  for at in 0..matches.size {
    (previous, current) = (lists.match_at(matches, at - 1), matches[at])
    step = distance(previous, current)
    moved = Match { before: previous.before + step, after: previous.after + step }
    would_scatter = step > 1 and are_in_line(current, lists.match_at(matches, at + 1))
    if not would_scatter and may_move(lists, current, moved) { matches[at] = moved }
  }
}

// Whether `moved` is another match, whose tokens are at least as alike as those of `current`.
fn may_move(lists: Lists, current: Match, moved: Match) -> Bool {
  proved require is_in_lists(lists, current) and is_in_lists(lists, moved)
  claim if result { likeness_of(lists, moved) >= likeness_of(lists, current) }

  if moved == current { return false }
  (before, after) = (lists.before[moved.before], lists.after[moved.after])
  if lists.before[current.before] == lists.after[current.after] {
    before == after
  } else {
    key(before) == key(after)
  }
}
