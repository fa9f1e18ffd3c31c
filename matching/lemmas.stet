// The two steps of the proof about case that need induction.

import diff
import ./matches { Lists, Match }
import ./rules {
  are_as_alike, are_found, count_exact, found_in_same_case, kept_in_same_case, likeness_of,
}

pub proof fn exact_as_found(lists: Lists, matches: [Match], changes: [diff.ItemChange]) {
  require are_found(matches, changes)
  claim count_exact(lists, matches) >= found_in_same_case(changes, lists.before, lists.after)

  if changes.last() is some(last) {
    rest = if last is :same(_, _) { matches[..matches.size - 1] } else { matches }
    exact_as_found(lists, rest, changes[..changes.size - 1])
  }
}

pub proof fn exact_ones_stay(lists: Lists, matches: [Match], earlier: [Match]) {
  require are_as_alike(lists, matches, earlier)
  require every kept in earlier { likeness_of(lists, kept) > 0 }
  claim kept_in_same_case(matches, lists.before, lists.after) >= count_exact(lists, earlier)

  if matches.size > 0 {
    exact_ones_stay(lists, matches[..matches.size - 1], earlier[..earlier.size - 1])
  }
}
