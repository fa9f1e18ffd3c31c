// Matches two lists of tokens by the diff library.

import diff
import ./matches { Match }
import ./rules { are_found }

pub fn by_diff(before: [Text], after: [Text]) -> List<Match> {
  claim result.size == diff.items(before, after).count(change => change is :same(_, _))
  claim are_found(result, diff.items(before, after))

  var matches = List<Match>()
  changes = diff.items(before, after)
  for done, change in changes {
    invariant are_found(matches, changes[..done])

    if change is :same(old_at, new_at) { matches.push(Match { before: old_at, after: new_at }) }
  }

  matches
}
