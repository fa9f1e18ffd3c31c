// Settles quotation marks by their neighbors, or by having them take turns to open and to close.

import ./marks { Cling, Kind }

// A quotation mark, at its position among the tokens. Its `side` is :neither until it's settled.
// `tight_side` is from its habit. It's new if it's straight, and doesn't stand for one of the
// original's.
pub data Mark {
  at: Size,
  side: Cling,
  tight_side: Cling,
  is_new: Bool,
  may_be_possessive: Bool,
  may_be_apostrophe: Bool,
}

// Settles a mark if its neighbors can. It has none at an end of its text or its paragraph.
pub fn Mark.between(self, before: Kind?, after: Kind?) -> Mark {
  if @side != :neither { return self }
  Mark { ..self, side: agreed(@tight_side, cling_by_neighbors(before, after)) }
}

fn cling_by_neighbors(before: Kind?, after: Kind?) -> Cling {
  if before is none | some(:opening) { return :right }
  if after is none | some(:closing) { :left } else { :neither }
}

// The neighbors mislead in `type "?"`, and the spacing does in `say " hi ".`, so where the two
// disagree, it's left to pairing.
table agreed(by_spacing: Cling, by_neighbors: Cling) -> Cling {
  :left    | :right => :neither
  :right   | :left  => :neither
  :neither | _      => by_neighbors
  _        | _      => by_spacing
}

// Returns the marks, which are of one family, with all of them settled.
pub fn in_turns(take marks: List<Mark>) -> List<Mark> {
  claim result.size == old marks.size

  var start: Size = 0
  for end in 0..=marks.size {
    if marks.get(end)?.side == :neither { continue }
    take_turns(edit marks[start..end], marks.get(start - 1), marks.get(end))
    start = end + 1
  }

  marks
}

// Settles the marks that lie between two settled ones.
fn take_turns(edit unsettled: [Mark], before: Mark?, after: Mark?) {
  is_odd = unsettled.size % 2 == 1
  next_closes = after?.side == :left

  // An old mark that opens and is never closed, as in 'cause, mustn't turn the later pairs inside
  // out. A new one just takes its turn.
  var is_open =
    before is some(Mark { side: :right, is_new, .. }) and (is_new or is_odd or next_closes)

  has_spare = is_odd == (is_open == next_closes)
  possessive = if has_spare {
    unsettled.find_last_where(mark => mark.may_be_possessive)
  } else {
    none
  }

  for index, edit mark in unsettled {
    if index == possessive {
      mark.side = :left
    } else {
      mark.side = if is_open { :left } else { :right }
      is_open = not is_open
    }
  }
}
