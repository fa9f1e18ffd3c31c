// Decides the new quotation marks that make whole pairs, each from its own paragraph alone. Each
// list of marks here is of one family, and in the text's order.

import ./marks { Kind, Side }
import ./quote_marks { Located, Mark }
import ./turns { turns_in_paragraphs }

// Returns the side of each new mark that's in a whole pair. The other marks get none.
pub fn whole_pairs(marks: [Located], kinds: [Kind]) -> List<Side?> {
  claim result.size == marks.size

  old_marks = old_marks_alone(marks)
  new_indexes = List.filled_by(marks.size, index => index).filter(index => marks[index].mark.is_new)
  new_marks = new_indexes.map(index => marks[index])

  // A mark at a break could complete a pair on either side, so those two paragraphs go together.
  var sides = List<Side?>.filled(marks.size, none), start: Size = 0
  for end in 1..=new_marks.size {
    if new_marks.get(end) is some(next) and may_share_a_paragraph(new_marks[end - 1], next) {
      continue
    }

    if paired_off(new_marks[start..end], old_marks, kinds) is some(paired) {
      for offset, side in paired { sides[new_indexes[start + offset]] = side }
    }

    start = end
  }

  sides
}

fn may_share_a_paragraph(earlier: Located, later: Located) -> Bool {
  earlier.paragraphs.last >= later.paragraphs.first
}

// Returns the old marks, with the sides that they'd have if there were no new ones.
fn old_marks_alone(marks: [Located]) -> List<Located> {
  var old_marks = marks.filter(located => not located.mark.is_new)
  for index, side in turns_in_paragraphs(old_marks) { old_marks[index].mark.side = side }
  old_marks
}

// Returns the sides of new marks, taken two by two. Returns none if any two aren't a pair, or a
// mark is already known to face the other way.
fn paired_off(new_marks: [Located], old_marks: [Located], kinds: [Kind]) -> List<Side>? {
  claim if result is some(sides) { sides.size == new_marks.size }

  are_alone = new_marks.size == 2
  var paired = List<Side>()
  while paired.size < new_marks.size {
    (first, second) = (new_marks[paired.size], try new_marks.get(paired.size + 1))
    if not is_pair(first, second, old_marks, kinds, are_alone) { return none }

    interrupts = opener_before(old_marks, first.mark.at, second.paragraphs.first) is not none
      and closer_after(old_marks, second.mark.at, first.paragraphs.last) is not none
    sides: [Side; 2] = if interrupts { [:left, :right] } else { [:right, :left] }

    // The neighbors mislead in `type "?"`. Among more marks, those two may as well end one
    // quotation and start the next.
    is_misled = are_alone and encloses_only_marks(first, second, kinds)
    for index, mark in [first.mark, second.mark] {
      if not (mark.side is none or mark.side == sides[index] or is_misled) { return none }
    }

    paired.extend(sides)
  }

  paired
}

// `are_alone` says that there's no other new mark for either to pair with.
fn is_pair(
  first: Located,
  second: Located,
  old_marks: [Located],
  kinds: [Kind],
  are_alone: Bool,
) -> Bool {
  encloses_old_marks =
    count_before(old_marks, first.mark.at) < count_before(old_marks, second.mark.at)
  if encloses_old_marks {
    other_uses = [first, second].count(located => has_another_use(located, old_marks))
    return other_uses == 0 or (other_uses == 1 and are_alone)
  }

  // Two marks at one break cut a quotation of several paragraphs in two.
  cuts_a_quotation = (first.paragraphs.is_at_break() or second.paragraphs.is_at_break())
    and encloses_only_marks(first, second, kinds)
    and opener_before(old_marks, first.mark.at, first_paragraph: 0) is not none
  not cuts_a_quotation
}

// Whether a new mark could be a possessive, or the partner that an old mark lacks.
fn has_another_use(located: Located, old_marks: [Located]) -> Bool {
  Located { mark, paragraphs } = located
  opener = opener_before(old_marks, mark.at, paragraphs.first)
  closer = closer_after(old_marks, mark.at, paragraphs.last)
  mark.may_be_possessive or match (opener, closer) {
    (some(partner), none) | (none, some(partner)) =>
      not (paragraphs.is_at_break() and partner.may_be_apostrophe)
    else => false
  }
}

// Returns the last mark before a position, if it opens, in `first_paragraph` or a later one.
fn opener_before(marks: [Located], at: Size, first_paragraph: Int) -> Mark? {
  Located { mark, paragraphs } = try marks.get(count_before(marks, at) - 1)
  if mark.side == :right and paragraphs.last >= first_paragraph { mark } else { none }
}

// Returns the first mark after a position, if it closes, in `last_paragraph` or an earlier one.
fn closer_after(marks: [Located], at: Size, last_paragraph: Int) -> Mark? {
  Located { mark, paragraphs } = try marks.get(count_before(marks, at))
  if mark.side == :left and paragraphs.first <= last_paragraph { mark } else { none }
}

fn count_before(marks: [Located], at: Size) -> Int {
  marks.partition_point(located => located.mark.at < at)
}

fn encloses_only_marks(first: Located, second: Located, kinds: [Kind]) -> Bool {
  between = kinds.slice(first.mark.at, second.mark.at) else panic("the marks are in order")
  between.all(kind => kind is :quote | :opening | :closing)
}
