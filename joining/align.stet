// Finds the edits that turned one list of tokens into another.

import ../matching/kept { matches_of }
import ../matching/matches { Match }
import ../matching/rules { are_all_matches }
import ./entries { Entry, are_in_original_order, comes_from, in_place_of }

// From `start` on, `removed` old tokens give way to `added` new ones.
pub data Change { start: Size, removed: Size, added: Size }

// Returns the change that makes one list from another, if all it takes is to replace one token, or
// to insert or remove one run of them. It starts where the lists first differ.
pub fn single_change(before: [Text], after: [Text]) -> Change? {
  claim if result is some(Change { start, removed, added }) {
    after == before[..start] + after[start..start + added] + before[start + removed..]
      and (removed == 0 or added == 0 or removed == added == 1)
  }

  start = before.common_prefix(after).size
  replaced = if before.size == after.size and start < before.size { 1 } else { 0 }
  removed = max(before.size - after.size, replaced)
  added = max(after.size - before.size, replaced)
  if before[start + removed..] != after[start + added..] { return none }
  Change { start, removed, added }
}

// Whether `after` has a slot of `before` for each token that the diff library finds in both.
pub spec fn keeps_all_matches(after: [Entry], before: [Entry]) -> Bool {
  any matches: List<Match> {
    are_all_matches(matches, before.map(entry => entry.token), after.map(entry => entry.token))
      and keeps_slots(after, before, matches)
  }
}

spec fn keeps_slots(after: [Entry], before: [Entry], matches: [Match]) -> Bool {
  every kept in matches {
    0 <= kept.before < before.size
      and 0 <= kept.after < after.size
      and after[kept.after].slot == before[kept.before].slot
  }
}

// Returns entries for `tokens`. Those that match an entry keep its slot, and each stretch
// that differs counts as a replacement.
pub fn aligned(entries: [Entry], tokens: [Text]) -> List<Entry> {
  claim result.size == tokens.size
  claim every at, entry in result { entry.token == tokens[at] and comes_from(entry, entries) }

  claim if are_in_original_order(entries) { are_in_original_order(result) }
  claim keeps_all_matches(result, entries)

  matches = matches_of(entries.map(entry => entry.token), tokens)
  var aligned = List<Entry>(), done: Size = 0
  for index, kept in matches {
    invariant keeps_slots(aligned, entries, matches[..index])

    // The prover would find this one by itself, but slowly.
    invariant every entry in aligned { comes_from(entry, entries) }
    invariant if are_in_original_order(entries) { are_in_original_order(aligned + entries[done..]) }

    (before, after) = (kept.before, kept.after)
    if not (done <= before < entries.size and aligned.size <= after < tokens.size) {
      panic("the matches go through both lists in order")
    }

    aligned.append(in_place_of(entries[done..before], tokens[aligned.size..after], :whole_list))
    aligned.push(entries[before].with_token(tokens[after]))
    done = before + 1
  }

  aligned.append(in_place_of(entries[done..], tokens[aligned.size..], :whole_list))

  // This step makes the next one quick.
  prove aligned.size == tokens.size and every at, entry in aligned { entry.token == tokens[at] }
  prove aligned.map(entry => entry.token) == tokens
  aligned
}
