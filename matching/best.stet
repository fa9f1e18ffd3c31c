// Chooses between two sets of matches, stretch by stretch.

import ./matches { Lists, Match, are_in_line }
import ./rules { are_as_good }

// Takes `first`, except for the stretches where `second` parts from it and does better.
pub fn best_of(lists: Lists, first: [Match], second: [Match]) -> List<Match> {
  claim are_as_good(lists, result, first)

  // Each stretch lies between one match that they share and the next.
  var best = List<Match>(), start: Size = 0, other_start: Size = 0, other: Size = 0
  for at, shared in first {
    invariant are_as_good(lists, best, first[..start])

    while other < second.size and second[other].before < shared.before { other += 1 }
    if second.get(other) != shared { continue }
    previous = lists.match_at(first, start - 1)
    best.extend(better_of(lists, previous, first[start..at], second[other_start..other], shared))
    best.push(shared)
    other += 1
    start = at + 1
    other_start = other
  }

  previous = lists.match_at(first, start - 1)
  best + better_of(lists, previous, first[start..], second[other_start..], lists.end_edge())
}

// Chooses between two ways to get from `previous` to `next`. The first wins a tie.
fn better_of(
  lists: Lists,
  previous: Match,
  first: [Match],
  second: [Match],
  next: Match,
) -> [Match] {
  claim are_as_good(lists, result, first)

  is_better = merit(lists, previous, second, next) > merit(lists, previous, first, next)
  if is_better { second } else { first }
}

// More matches are better, then more in the same case, and then more that are in line.
fn merit(lists: Lists, previous: Match, stretch: [Match], next: Match) -> (Int, Int, Int) {
  var in_line = 0
  for at in 0..=stretch.size {
    if are_in_line(stretch.get(at - 1) else previous, stretch.get(at) else next) { in_line += 1 }
  }

  (stretch.size, stretch.count(kept => lists.is_exact(kept)), in_line)
}
