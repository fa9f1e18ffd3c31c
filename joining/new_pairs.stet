// Settles the new quotation marks of a paragraph that has several, from that paragraph alone. Each
// list of marks here is of one family, and in the text's order.

import ./marks { Kind, Side }
import ./quote_marks { Located, Mark }
import ./turns { in_turns }

// Returns the new marks that make whole pairs, each within one paragraph.
pub fn whole_pairs(marks: [Located], kinds: [Kind]) -> List<Mark> {
  old_marks = settled_alone(marks.filter(located => not located.mark.is_new))
  new_marks = marks.filter(located => located.mark.is_new)

  // A mark at a break could complete a pair on either side, so those two paragraphs go together.
  var settled = List<Mark>(), start: Size = 0
  for end in 1..=new_marks.size {
    if new_marks.get(end) is some(next) and may_share_a_paragraph(new_marks[end - 1], next) {
      continue
    }

    if paired_off(new_marks[start..end], old_marks, kinds) is some(pairs) { settled.append(pairs) }
    start = end
  }

  settled
}

// Returns the new marks of each paragraph that has several, as they face when they take turns
// there.
pub fn in_turns_by_paragraph(marks: [Located]) -> List<Mark> {
  // A mark at a break goes to the side that it faces in the whole text, where '99 opens nothing.
  across_text = in_turns(marks.map((Located { mark, .. }) => {
    if mark.may_be_apostrophe { Mark { ..mark, side: :left } } else { mark }
  }))

  var numbered = List<(Int, Mark)>(), number = 0
  for index, Located { mark, paragraphs } in marks {
    faced = if paragraphs.is_at_break() { across_text[index] } else { mark }
    number = max(number, if faced.side == :right { paragraphs.last } else { paragraphs.first })
    numbered.push((number, faced))
  }

  var settled = List<Mark>()
  for paragraph in numbered.chunks_by(item => item.0) {
    new_marks = in_turns(paragraph.map(item => item.1)).filter(mark => mark.is_new)
    if new_marks.size > 1 { settled.append(new_marks) }
  }

  settled
}

fn may_share_a_paragraph(earlier: Located, later: Located) -> Bool {
  earlier.paragraphs.last >= later.paragraphs.first
}

// Has each paragraph's marks take turns by themselves.
fn settled_alone(marks: [Located]) -> List<Located> {
  marks.chunks_by(located => located.paragraphs).flat_map(paragraph => {
    settled = in_turns(paragraph.map(located => located.mark))
    List.filled_by(paragraph.size, index => Located { ..paragraph[index], mark: settled[index] })
  })
}

// Settles new marks two by two. Returns none if any two aren't a pair, or a mark is already known
// to face the other way.
fn paired_off(new_marks: [Located], old_marks: [Located], kinds: [Kind]) -> List<Mark>? {
  are_alone = new_marks.size == 2
  var settled = List<Mark>()
  for two in new_marks.chunks(2) {
    [first, second] = two else return none
    if not is_pair(first, second, old_marks, kinds, are_alone) { return none }

    interrupts = opener_before(old_marks, first.mark.at, second.paragraphs.first) is not none
      and closer_after(old_marks, second.mark.at, first.paragraphs.last) is not none
    sides: [Side; 2] = if interrupts { [:left, :right] } else { [:right, :left] }

    // The neighbors mislead in `type "?"`. Among more marks, those two may as well end one
    // quotation and start the next.
    is_misled = are_alone and encloses_only_marks(first, second, kinds)
    for index, mark in [first.mark, second.mark] {
      if not (mark.side is none or mark.side == sides[index] or is_misled) { return none }
      settled.push(Mark { ..mark, side: sides[index] })
    }
  }

  settled
}

// `are_alone` says that there's no other new mark for either to pair with.
fn is_pair(
  first: Located,
  second: Located,
  old_marks: [Located],
  kinds: [Kind],
  are_alone: Bool,
) -> Bool {
  encloses_old_marks =
    count_before(old_marks, first.mark.at) < count_before(old_marks, second.mark.at)
  if encloses_old_marks {
    other_uses = [first, second].count(located => has_another_use(located, old_marks))
    return other_uses == 0 or (other_uses == 1 and are_alone)
  }

  // Two marks at one break cut a quotation of several paragraphs in two.
  cuts_a_quotation = (first.paragraphs.is_at_break() or second.paragraphs.is_at_break())
    and encloses_only_marks(first, second, kinds)
    and opener_before(old_marks, first.mark.at, first_paragraph: 0) is not none
  not cuts_a_quotation
}

// Whether a new mark could be a possessive, or the partner that an old mark lacks.
fn has_another_use(located: Located, old_marks: [Located]) -> Bool {
  Located { mark, paragraphs } = located
  opener = opener_before(old_marks, mark.at, paragraphs.first)
  closer = closer_after(old_marks, mark.at, paragraphs.last)
  mark.may_be_possessive or match (opener, closer) {
    (some(partner), none) | (none, some(partner)) =>
      not (paragraphs.is_at_break() and partner.may_be_apostrophe)
    else => false
  }
}

// Returns the last mark before a position, if it opens, in `first_paragraph` or a later one.
fn opener_before(marks: [Located], at: Size, first_paragraph: Int) -> Mark? {
  Located { mark, paragraphs } = try marks.get(count_before(marks, at) - 1)
  if mark.side == :right and paragraphs.last >= first_paragraph { mark } else { none }
}

// Returns the first mark after a position, if it closes, in `last_paragraph` or an earlier one.
fn closer_after(marks: [Located], at: Size, last_paragraph: Int) -> Mark? {
  Located { mark, paragraphs } = try marks.get(count_before(marks, at))
  if mark.side == :left and paragraphs.first <= last_paragraph { mark } else { none }
}

fn count_before(marks: [Located], at: Size) -> Int {
  marks.partition_point(located => located.mark.at < at)
}

fn encloses_only_marks(first: Located, second: Located, kinds: [Kind]) -> Bool {
  between = kinds.slice(first.mark.at, second.mark.at) else panic("the marks are in order")
  between.all(kind => kind is :quote | :opening | :closing)
}
