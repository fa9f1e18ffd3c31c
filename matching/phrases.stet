// Matches two lists of tokens by their phrases, longest first.
//
// A diff of single tokens finds common words all through a passage that was cut, and after a long
// one it may never find its place again. A phrase seldom matches by chance.

import ./diffs { by_diff }
import ./matches { Lists, Match, Position, distance }

const phrase_sizes: List<Size> = [8, 3, 1]

// The diff library is exact for up to this many changes.
const most_exact_changes = 500

// Returns the matches in order.
pub fn by_phrases(lists: Lists) -> List<Match> {
  var matches = List<Match>()
  for size in phrase_sizes { matches = with_gaps_filled(lists, matches, size) }
  matches
}

// Adds matches for the phrases that both lists have between two matches.
fn with_gaps_filled(lists: Lists, matches: [Match], size: Size) -> List<Match> {
  var filled = List<Match>()
  for gap in 0..=matches.size {
    (last, next) = (lists.match_at(matches, gap - 1), lists.match_at(matches, gap))
    if distance(last, next) > size {
      old_phrases = phrases(lists.before, last.before + 1, next.before, size)
      new_phrases = phrases(lists.after, last.after + 1, next.after, size)
      first = past(last, 1, 1)
      starts = in_common(old_phrases, new_phrases).map(at => past(first, at.before, at.after))
      for at, start in starts {
        for offset in 0..min(size, distance(start, starts.get(at + 1) else next)) {
          filled.push(past(start, offset, offset))
        }
      }
    }

    if gap < matches.size { filled.push(next) }
  }

  filled
}

fn past(start: Match, old_offset: Position, new_offset: Position) -> Match {
  Match {
    before: Position.of(start.before + old_offset) else panic("a phrase is in the old list"),
    after: Position.of(start.after + new_offset) else panic("a phrase is in the new list"),
  }
}

// Returns each phrase of `size` tokens that lies between `start` and `end`.
fn phrases(tokens: [Text], start: Int, end: Int, size: Size) -> List<Text> {
  stretch = tokens.slice(start, end) else panic("a match is in its list")
  List.filled_by(max(stretch.size + 1 - size, 0), at => stretch[at..at + size].join(" "))
}

fn in_common(before: [Text], after: [Text]) -> List<Match> {
  if before.size + after.size > most_exact_changes {
    return longest_chain(likely_matches(before, after))
  }

  by_diff(before, after)
}

// Pairs the nth use of a phrase in one list with its nth in the other. It counts from the start,
// which is right up to a cut, and from the end, which is right after it.
fn likely_matches(before: [Text], after: [Text]) -> List<Match> {
  var found = List<Match>()
  old_uses = uses_of(before)
  for phrase, new_places in uses_of(after) {
    old_places = old_uses.get(phrase) else continue
    for nth in 0..min(old_places.size, new_places.size) {
      found.push(Match { before: old_places[nth], after: new_places[nth] })
      found.push(Match {
        before: old_places[old_places.size - 1 - nth],
        after: new_places[new_places.size - 1 - nth],
      })
    }
  }

  found
}

fn uses_of(phrases: [Text]) -> Map<Text, List<Size>> {
  var places = Map<Text, List<Size>>()
  for at, phrase in phrases { places.get_or_insert(phrase, []).push(at) }
  places
}

// Returns the most matches that are in order in both lists, by patience sorting.
fn longest_chain(take matches: List<Match>) -> List<Match> {
  matches.sort_by(kept => (kept.after, -kept.before))

  // `ends[n]` is the earliest end of any chain of n + 1 matches so far, and its place in `matches`.
  var ends = List<(Position, Size)>(), previous = List<Size?>()
  for at, kept in matches {
    length = ends.partition_point(end => end.0 < kept.before)
    previous.push(ends.get(length - 1).map(end => end.1))
    if length == ends.size {
      ends.push((kept.before, at))
    } else {
      ends[length] = (kept.before, at)
    }
  }

  var chain = List<Match>(), wanted = ends.last().map(end => end.1)
  for at, kept in reverse matches {
    if at != wanted { continue }
    chain.push(kept)
    wanted = previous[at]
  }

  chain.reversed()
}
