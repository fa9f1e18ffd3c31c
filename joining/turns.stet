// Settles quotation marks by having them take turns to open and to close.

import ./marks { Cling }

// A quotation mark, at its position among the tokens. Its `side` is :neither until it's settled.
// It's new if it's straight, and doesn't stand for one of the original's.
pub data Mark { at: Size, side: Cling, is_new: Bool, may_be_possessive: Bool }

// Returns the marks, which are of one family, with all of them settled.
pub fn in_turns(take marks: List<Mark>) -> List<Mark> {
  claim result.size == old marks.size

  var start: Size = 0
  for end in 0..=marks.size {
    if marks.get(end)?.side == :neither { continue }
    take_turns(edit marks[start..end], marks.get(start - 1), marks.get(end))
    start = end + 1
  }

  marks
}

// Settles the marks that lie between two settled ones.
fn take_turns(edit unsettled: [Mark], before: Mark?, after: Mark?) {
  is_odd = unsettled.size % 2 == 1
  next_closes = after?.side == :left

  // An old mark that opens and is never closed, as in 'cause, mustn't turn the later pairs inside
  // out. A new one just takes its turn.
  var is_open =
    before is some(Mark { side: :right, is_new, .. }) and (is_new or is_odd or next_closes)

  has_spare = is_odd == (is_open == next_closes)
  possessive = if has_spare {
    unsettled.find_last_where(mark => mark.may_be_possessive)
  } else {
    none
  }

  for index, edit mark in unsettled {
    if index == possessive {
      mark.side = :left
    } else {
      mark.side = if is_open { :left } else { :right }
      is_open = not is_open
    }
  }
}
