// Settles quotation marks by having them take turns to open and to close.

import ./quote_marks { Mark }

// Returns the marks, which are of one family, with all of them settled.
pub fn in_turns(take marks: List<Mark>) -> List<Mark> {
  claim result.size == old marks.size

  var start: Size = 0
  for end in 0..=marks.size {
    if end < marks.size and marks[end].side is none { continue }
    take_turns(edit marks[start..end], marks.get(start - 1), marks.get(end))
    start = end + 1
  }

  marks
}

// Settles the marks that lie between two settled ones.
fn take_turns(edit unsettled: [Mark], before: Mark?, after: Mark?) {
  is_odd = unsettled.size % 2 == 1
  next_closes = after?.side == :left

  // An old mark that opens and is never closed, as in 'cause, mustn't turn the later pairs inside
  // out. A new one just takes its turn.
  var is_open =
    before is some(Mark { side: some(:right), is_new, .. }) and (is_new or is_odd or next_closes)

  has_spare = is_odd == (is_open == next_closes)
  possessive = if has_spare {
    unsettled.find_last_where(mark => mark.may_be_possessive)
  } else {
    none
  }

  for index, edit mark in unsettled {
    if index == possessive {
      mark.side = :left
    } else {
      mark.side = if is_open { :left } else { :right }
      is_open = not is_open
    }
  }
}
