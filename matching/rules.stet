// What the claims ask of matches. None of this runs.

import diff
import unicode
import ./matches { Lists, Match }

pub spec fn is_in_lists(lists: Lists, kept: Match) -> Bool {
  0 <= kept.before < lists.before.size and 0 <= kept.after < lists.after.size
}

// 2 if a match is of equal tokens, 1 if they differ only in case, and otherwise 0.
spec fn likeness(before: [Text], after: [Text], old_at: Int, new_at: Int) -> Int {
  if not (0 <= old_at < before.size and 0 <= new_at < after.size) { return 0 }
  if before[old_at] == after[new_at] { return 2 }
  if unicode.fold_simple(before[old_at]) == unicode.fold_simple(after[new_at]) { 1 } else { 0 }
}

pub spec fn likeness_of(lists: Lists, kept: Match) -> Int {
  likeness(lists.before, lists.after, kept.before, kept.after)
}

// Whether each match has stayed, or has moved to tokens that are at least as alike.
pub spec fn are_as_alike(lists: Lists, matches: [Match], earlier: [Match]) -> Bool {
  matches.size == earlier.size
    and every at, kept in matches { likeness_of(lists, kept) >= likeness_of(lists, earlier[at]) }
}

// Whether the matches are of like tokens, in order, and at least as many as the diff library finds
// when it ignores case. If they're no more than that, at least as many are in the same case.
pub spec fn are_all_matches(matches: [Match], before: [Text], after: [Text]) -> Bool {
  changes = diff.items(
    before.map(token => unicode.fold_simple(token)),
    after.map(token => unicode.fold_simple(token)),
  )
  found = changes.count(change => change is :same(_, _))
  matches.size >= found
    and (if matches.size == found {
      kept_in_same_case(matches, before, after) >= found_in_same_case(changes, before, after)
    })
    and every at, kept in matches {
      (at == 0 or (matches[at - 1].before < kept.before and matches[at - 1].after < kept.after))
        and likeness(before, after, kept.before, kept.after) > 0
    }
}

pub spec fn kept_in_same_case(matches: [Match], before: [Text], after: [Text]) -> Int {
  matches.count(kept => likeness(before, after, kept.before, kept.after) == 2)
}

pub spec fn found_in_same_case(changes: [diff.ItemChange], before: [Text], after: [Text]) -> Int {
  changes.count(change => {
    change is :same(old_at, new_at) and likeness(before, after, old_at, new_at) == 2
  })
}

pub spec fn count_exact(lists: Lists, matches: [Match]) -> Int {
  matches.count(kept => lists.is_exact(kept))
}

// Whether there are more matches than `others`, or as many with at least as many in the same case.
pub spec fn are_as_good(lists: Lists, matches: [Match], others: [Match]) -> Bool {
  matches.size > others.size
    or (matches.size == others.size and count_exact(lists, matches) >= count_exact(lists, others))
}

// Whether the matches are just the pairs that a diff calls the same.
pub spec fn are_found(matches: [Match], changes: [diff.ItemChange]) -> Bool {
  found = changes.filter(change => change is :same(_, _))
  matches.size == found.size and every at, kept in matches {
    found[at] is :same(old_at, new_at) and kept.before == old_at and kept.after == new_at
  }
}
