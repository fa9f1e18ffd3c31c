// Decides quotation marks by having them take turns to open and to close, through the whole text or
// within each paragraph. Each list of marks here is of one family, and in the text's order.

import ./marks { Kind, Side }
import ./paragraphs { ParagraphRange }
import ./quote_marks { Located, Mark }

// Returns the side of each mark, as all of the text's marks take turns.
pub fn turns_in_text(marks: [Mark], kinds: [Kind]) -> List<Side> {
  claim result.size == marks.size

  in_turns(marks.map(mark => mark.in_the_text(kinds)))
}

// Returns the side of each mark, as the marks of each paragraph take turns by themselves.
pub fn turns_in_paragraphs(marks: [Located]) -> List<Side> {
  claim result.size == marks.size

  var sides = List<Side>()
  while sides.size < marks.size {
    sides.append(in_turns(first_paragraph(marks[sides.size..]).map(located => located.mark)))
  }

  sides
}

// Returns the side of each new mark whose paragraph has several, as they take turns there. The
// other marks get none.
pub fn turns_of_several_new(marks: [Located]) -> List<Side?> {
  claim result.size == marks.size

  placed = each_in_one_paragraph(marks)
  turns = turns_in_paragraphs(placed)
  var sides = List<Side?>()
  while sides.size < placed.size {
    paragraph = first_paragraph(placed[sides.size..])
    has_several = paragraph.count(located => located.mark.is_new) > 1
    for located in paragraph {
      sides.push(if has_several and located.mark.is_new { turns[sides.size] } else { none })
    }
  }

  sides
}

// Returns the marks that share the first one's paragraph.
fn first_paragraph(marks: [Located]) -> [Located] {
  require not marks.is_empty()
  claim 0 < result.size <= marks.size

  marks[..marks.find_where(located => located.paragraphs != marks[0].paragraphs) else marks.size]
}

// Puts a mark at a break in the paragraph that it faces in the whole text, where '99 opens nothing.
fn each_in_one_paragraph(marks: [Located]) -> List<Located> {
  claim result.size == marks.size

  across_text = in_turns(marks.map((Located { mark, .. }) => {
    if mark.may_be_apostrophe { Mark { ..mark, side: :left } } else { mark }
  }))

  var placed = List<Located>(), number = 0
  for index, Located { mark, paragraphs } in marks {
    side = if paragraphs.is_at_break() { some(across_text[index]) } else { mark.side }
    number = max(number, if side == :right { paragraphs.last } else { paragraphs.first })
    placed.push(Located {
      mark: Mark { ..mark, side },
      paragraphs: ParagraphRange { first: number, last: number },
    })
  }

  placed
}

// A mark whose side is known keeps it, and those between two such marks take turns.
fn in_turns(marks: [Mark]) -> List<Side> {
  claim result.size == marks.size

  var sides = List<Side>()
  for at, mark in marks {
    side = mark.side else continue
    take_turns(edit sides, marks[sides.size..at], marks.get(sides.size - 1), mark)
    sides.push(side)
  }

  take_turns(edit sides, marks[sides.size..], marks.get(sides.size - 1), none)
  sides
}

// Adds the sides of the marks that lie between `before` and `after`.
fn take_turns(edit sides: List<Side>, undecided: [Mark], before: Mark?, after: Mark?) {
  claim sides.size == old sides.size + undecided.size

  is_odd = undecided.size % 2 == 1
  next_closes = after?.side == :left

  // An old mark that opens and is never closed, as in 'cause, mustn't turn the later pairs inside
  // out. A new one just takes its turn.
  var is_open =
    before is some(Mark { side: some(:right), is_new, .. }) and (is_new or is_odd or next_closes)

  has_spare = is_odd == (is_open == next_closes)
  possessive = if has_spare {
    undecided.find_last_where(mark => mark.may_be_possessive)
  } else {
    none
  }

  for index in 0..undecided.size {
    if index == possessive {
      sides.push(:left)
    } else {
      sides.push(if is_open { :left } else { :right })
      is_open = not is_open
    }
  }
}
