// Works out which tokens of an old list were kept in a new one.
//
// Several diffs propose matches, and each stretch takes the best. Where a token has its like
// nearby, a diff may pick either, so the matches are then moved to where they leave the simplest
// edits.

import diff
import unicode
import ./best { best_of }
import ./diffs { by_diff }
import ./lemmas { exact_as_found, exact_ones_stay }
import ./line_up { line_up }
import ./matches { Lists, Match, key }
import ./phrases { by_phrases }
import ./quote_pairs { keep_pairs }
import ./rules { are_all_matches, are_as_alike, are_as_good, likeness_of }

// Returns the matches in the order of both lists.
pub fn matches_of(before: [Text], after: [Text]) -> List<Match> {
  claim are_all_matches(result, before, after)

  lists = Lists { before, after }
  (old_keys, new_keys) = (before.map(key), after.map(key))
  prove old_keys == before.map(token => unicode.fold_simple(token))
  prove new_keys == after.map(token => unicode.fold_simple(token))
  var matches = by_diff(old_keys, new_keys)
  spec changes = diff.items(old_keys, new_keys)
  spec plain = matches
  proof exact_as_found(lists, plain, changes)
  matches = best_of(lists, matches, by_phrases(Lists { before: old_keys, after: new_keys }))
  if matches.any(kept => not lists.is_exact(kept)) {
    matches = best_of(lists, matches, by_diff(before, after))
  }

  if not lists.are_in_order(matches) { panic("a diff goes through both lists in order") }
  if not matches.all(kept => old_keys.get(kept.before) == new_keys.get(kept.after)) {
    panic("a diff matches like tokens")
  }

  spec found = matches
  prove every kept in found { likeness_of(lists, kept) > 0 }
  line_up(edit matches, lists)

  // Nothing sets the backtick apart from these two. It was left out when this step was written,
  // and adding it would change some answers, so README.md gives it as a limit.
  keep_pairs(edit matches, lists, "\"")
  keep_pairs(edit matches, lists, "'")
  prove are_as_alike(lists, matches, found)
  prove are_as_good(lists, found, plain)
  proof exact_ones_stay(lists, matches, found)
  matches
}
