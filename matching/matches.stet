// A match says that a token of an old list was kept, and where it is in the new one.

import unicode

// A position in a list, or just outside it. Its bound is that of any list's size, so it limits
// nothing, and only shows that two positions can be added without overflow.
pub type Position = Int where -1 <= it <= Size.largest()

// A token's position in the old list and in the new one.
pub data Match { before: Position, after: Position }

pub data Lists { before: [Text], after: [Text] }

// The lists' edges stand in for the matches before the first and after the last, so that each real
// one has two neighbors. No list of matches holds them.
const start_edge = Match { before: -1, after: -1 }

pub fn Lists.end_edge(self) -> Match { Match { before: @before.size, after: @after.size } }

// Returns the match at an index, or the edge that the index is past.
pub fn Lists.match_at(self, matches: [Match], at: Int) -> Match {
  if at < 0 { start_edge } else { matches.get(at) else @end_edge() }
}

pub fn precedes(a: Match, b: Match) -> Bool { a.before < b.before and a.after < b.after }

// How far it is from one match to a later one, in the list where they're closer.
pub fn distance(a: Match, b: Match) -> Int { min(b.before - a.before, b.after - a.after) }

// Whether the matches go through both lists in order.
pub fn Lists.are_in_order(self, matches: [Match]) -> Bool {
  matches.all(kept => precedes(start_edge, kept) and precedes(kept, @end_edge()))
    and every at in 1..matches.size { precedes(matches[at - 1], matches[at]) }
}

pub fn Lists.is_exact(self, kept: Match) -> Bool {
  @before.get(kept.before) == @after.get(kept.after)
}

// Case is ignored, or a change of case could match a word with a neighbor on another line.
pub fn key(token: Text) -> Text { unicode.fold_simple(token) }

// Two matches are in line if the lists have equally many tokens between them, so that those can
// replace each other one for one.
pub fn are_in_line(a: Match, b: Match) -> Bool { b.before - a.before == b.after - a.after }
