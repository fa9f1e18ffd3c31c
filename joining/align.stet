// Finds the edits that turned one list of tokens into another.

import diff
import unicode
import ./entries { Entry, in_place_of }

// Returns entries for `tokens`. Those that match an entry keep its slot, and each stretch
// that differs counts as a replacement.
pub fn aligned(entries: [Entry], tokens: [Text]) -> List<Entry> {
  claim result.size == tokens.size
  claim every at, entry in result {
    entry.token == tokens[at]
      and (entry.slot is none or any known in entries { known.slot == entry.slot })
  }

  var aligned = List<Entry>(), done: Size = 0
  for change in diff.items(keys(entries.map(entry => entry.token)), keys(tokens)) {
    :same(before, after) = change else continue
    if not (done <= before < entries.size and aligned.size <= after < tokens.size) {
      panic("a diff goes through both lists in order")
    }

    aligned.append(in_place_of(entries[done..before], tokens[aligned.size..after]))
    aligned.push(Entry { token: tokens[after], slot: entries[before].slot })
    done = before + 1
  }

  aligned.append(in_place_of(entries[done..], tokens[aligned.size..]))
  aligned
}

// Case is ignored, or a change of case could match a word with a neighbor on another line.
// Straight quotation marks are told apart by whether they're odd or even, or a new closing mark
// could be matched with an old opening one, and be spaced as that was.
fn keys(tokens: [Text]) -> List<(Text, Bool)> {
  var keys = List<(Text, Bool)>(), in_double = false, in_single = false
  for token in tokens {
    keys.push(
      (unicode.fold_simple(token), (token == "\"" and in_double) or (token == "'" and in_single))
    )
    if token == "\"" { in_double = not in_double }
    if token == "'" { in_single = not in_single }
  }

  keys
}
