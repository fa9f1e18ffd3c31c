// Finds the edits that turned one list of tokens into another.

import ./entries { Entry, are_in_original_order, in_place_of }
import ./matches { matches_of }

// From `start` on, `removed` old tokens give way to `added` new ones.
pub data Change { start: Size, removed: Size, added: Size }

// Returns the change that makes one list from another, if all it takes is to replace one token, or
// to insert or remove one run of them. It starts where the lists first differ.
pub fn single_change(before: [Text], after: [Text]) -> Change? {
  claim if result is some(Change { start, removed, added }) {
    after == before[..start] + after[start..start + added] + before[start + removed..]
  }

  start = before.common_prefix(after).size
  replaced = if before.size == after.size and start < before.size { 1 } else { 0 }
  removed = max(before.size - after.size, replaced)
  added = max(after.size - before.size, replaced)
  if before[start + removed..] != after[start + added..] { return none }
  Change { start, removed, added }
}

// Returns entries for `tokens`. Those that match an entry keep its slot, and each stretch
// that differs counts as a replacement.
pub fn aligned(entries: [Entry], tokens: [Text]) -> List<Entry> {
  claim result.size == tokens.size
  claim every at, entry in result {
    entry.token == tokens[at]
      and (entry.slot is none or any known in entries { known.slot == entry.slot })
  }

  claim if are_in_original_order(entries) { are_in_original_order(result) }

  var aligned = List<Entry>(), done: Size = 0
  for kept in matches_of(entries.map(entry => entry.token), tokens) {
    invariant done <= entries.size and aligned.size <= tokens.size
    invariant if are_in_original_order(entries) { are_in_original_order(aligned + entries[done..]) }

    (before, after) = (kept.before, kept.after)
    if not (done <= before < entries.size and aligned.size <= after < tokens.size) {
      panic("the matches go through both lists in order")
    }

    aligned.append(in_place_of(entries[done..before], tokens[aligned.size..after]))
    aligned.push(Entry { token: tokens[after], slot: entries[before].slot })
    done = before + 1
  }

  aligned.append(in_place_of(entries[done..], tokens[aligned.size..]))
  aligned
}
