// Settles quotation marks by their neighbors, or by having them take turns to open and to close.

import ./marks { Kind, Side }

// A quotation mark, at its position among the tokens. Its `side` is none until it's settled.
// `tight_side` is from its habit. It's new if it's straight, and doesn't stand for one of the
// original's.
pub data Mark {
  at: Size,
  side: Side?,
  tight_side: Side?,
  is_new: Bool,
  may_be_possessive: Bool,
  may_be_apostrophe: Bool,
}

// Settles a mark if its neighbors can. It has none at an end of its text or its paragraph.
pub fn Mark.between(self, before: Kind?, after: Kind?) -> Mark {
  if @side is not none { return self }
  Mark { ..self, side: agreed(@tight_side, side_by_neighbors(before, after)) }
}

fn side_by_neighbors(before: Kind?, after: Kind?) -> Side? {
  if before is none | some(:opening) { return :right }
  if after is none | some(:closing) { :left } else { none }
}

// The neighbors mislead in `type "?"`, and the spacing does in `say " hi ".`, so where the two
// disagree, it's left to pairing.
fn agreed(by_spacing: Side?, by_neighbors: Side?) -> Side? {
  if by_spacing is none or by_neighbors is none { return by_spacing else by_neighbors }
  if by_spacing == by_neighbors { by_spacing } else { none }
}

// Returns the marks, which are of one family, with all of them settled.
pub fn in_turns(take marks: List<Mark>) -> List<Mark> {
  claim result.size == old marks.size

  var start: Size = 0
  for end in 0..=marks.size {
    if end < marks.size and marks[end].side is none { continue }
    take_turns(edit marks[start..end], marks.get(start - 1), marks.get(end))
    start = end + 1
  }

  marks
}

// Settles the marks that lie between two settled ones.
fn take_turns(edit unsettled: [Mark], before: Mark?, after: Mark?) {
  is_odd = unsettled.size % 2 == 1
  next_closes = after?.side == :left

  // An old mark that opens and is never closed, as in 'cause, mustn't turn the later pairs inside
  // out. A new one just takes its turn.
  var is_open =
    before is some(Mark { side: some(:right), is_new, .. }) and (is_new or is_odd or next_closes)

  has_spare = is_odd == (is_open == next_closes)
  possessive = if has_spare {
    unsettled.find_last_where(mark => mark.may_be_possessive)
  } else {
    none
  }

  for index, edit mark in unsettled {
    if index == possessive {
      mark.side = :left
    } else {
      mark.side = if is_open { :left } else { :right }
      is_open = not is_open
    }
  }
}
