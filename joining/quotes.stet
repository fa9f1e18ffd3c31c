// Works out which quotation marks open and which close. Of these rules, the first that has an
// answer for a mark decides it:
//
// 1. A mark that was moved faces as it did.
// 2. A mark that has an original's slot faces the way that the original's spacing shows.
// 3. A curly mark goes by its shape.
// 4. A new mark that makes a whole pair within a paragraph faces as that pair does.
// 5. One of several new marks in a paragraph goes by its neighbors there, or takes its turn there.
// 6. Any other goes by its neighbors in the whole text, or takes its turn there.

import unicode
import ./draft { Draft }
import ./marks { Cling, Kind, Side, first_char, is_closing_quote, is_opening_quote }
import ./new_pairs { whole_pairs }
import ./original_sides { side_from_original }
import ./paragraphs { ParagraphRange, paragraph_ranges }
import ./quote_marks { Family, Mark, family_of, marks_of }
import ./quote_rules { follow_shapes, shape_cling }
import ./turns { turns_in_text, turns_of_several_new }

// Gives the quotation marks their clings. The other tokens have theirs already.
pub fn face_quotes(edit clings: [Cling?], draft: Draft) {
  require clings.size == draft.entries.size
  claim follow_shapes(clings, draft)
  claim every at, cling in old clings { draft.kinds[at] == :quote or clings[at] == cling }

  var undecided = List<Family>()
  for at, entry in draft.entries {
    if draft.kinds[at] != :quote { continue }
    clings[at] = entry.facing else own_side(draft, at)?.cling
    if clings[at] is none and family_of(entry.token) is some(family) {
      undecided.push_unique(family)
    }
  }

  // The paragraphs are found before any mark is paired, so that no family affects another.
  families = undecided.map(family => marks_of(draft, clings, family))
  ranges: List<ParagraphRange> = if families.any(has_several_new) {
    paragraph_ranges(draft, clings)
  } else {
    []
  }

  for marks in families {
    for index, side in paired_sides(marks, draft.kinds, ranges) {
      at = marks[index].at
      if clings[at] is none { clings[at] = side.cling }
    }
  }
}

// Applies rules 2 and 3.
fn own_side(draft: Draft, at: Size) -> Side? {
  require at < draft.entries.size
  proved require draft.kinds[at] == :quote
  claim if shape_cling(draft, draft.entries[at]) is some(cling) { result?.cling == cling }

  side_from_original(draft, at) else side_by_shape(draft.entries[at].token)
}

fn side_by_shape(token: Str) -> Side? {
  claim if is_opening_quote(token) { result == :right }
  claim if is_closing_quote(token) { result == :left }

  match unicode.category(first_char(token)) {
    :initial_punctuation => :right
    :final_punctuation => :left
    else => none
  }
}

// Applies rules 4 to 6 to the marks of one family.
fn paired_sides(marks: [Mark], kinds: [Kind], ranges: [ParagraphRange]) -> List<Side> {
  proved require if has_several_new(marks) {
    every mark in marks { mark.at < ranges.size }
  }

  claim result.size == marks.size

  in_text = turns_in_text(marks, kinds)
  if not has_several_new(marks) { return in_text }

  located = marks.map(mark => mark.in_its_paragraph(kinds, ranges))
  in_pair = whole_pairs(located, kinds)
  in_paragraph = turns_of_several_new(located)
  List.filled_by(marks.size, index => in_pair[index] else in_paragraph[index] else in_text[index])
}

fn has_several_new(marks: [Mark]) -> Bool { marks.count(mark => mark.is_new) > 1 }
