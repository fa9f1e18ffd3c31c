// Works out which quotation marks open and which close.
//
// Most are settled one by one: by how they faced when they were moved, by the original's spacing,
// by their shape or by their neighbors. The straight ones that are left take turns to open and to
// close. Where a paragraph has several new ones, no other paragraph has a say in those.

import unicode
import ../text/spaced { Piece }
import ./draft { Draft }
import ./entries { Entry }
import ./habits { Habit, evident_side }
import ./marks { Cling, Side, first_char, is_closing_quote, is_opening_quote }
import ./new_pairs { in_turns_by_paragraph, whole_pairs }
import ./paragraphs { paragraph_ranges }
import ./quote_marks { Mark, marks_of }
import ./turns { in_turns }

// Marks are paired only within their family.
const families: List<Text> = ["\"“”", "'‘’", "`"]

// Gives the quotation marks their clings. The other tokens have theirs already.
pub fn face_quotes(edit clings: [Cling?], draft: Draft) {
  require clings.size == draft.entries.size
  claim follow_shapes(clings, draft)
  claim every at, cling in old clings { draft.kinds[at] == :quote or clings[at] == cling }

  for at, entry in draft.entries {
    if draft.kinds[at] == :quote { clings[at] = entry.facing else own_side(draft, at)?.cling }
  }

  for at, side in paired(draft, clings) {
    if draft.kinds[at] == :quote and clings[at] is none { clings[at] = side?.cling }
  }
}

// Returns the side that pairing gives each mark.
fn paired(draft: Draft, clings: [Cling?]) -> List<Side?> {
  require clings.size == draft.entries.size
  claim result.size == draft.entries.size

  Draft { entries, kinds, .. } = draft
  var sides = List<Side?>.filled(entries.size, none)
  for family in families {
    marks = marks_of(draft, clings, family)
    across_text = in_turns(marks.map(mark => mark.in_the_text(kinds)))
    set_sides(edit sides, across_text)

    // Each of these overrules the one before, for the marks that it can settle.
    if marks.count(mark => mark.is_new) > 1 {
      ranges = paragraph_ranges(draft, clings)
      located = marks.map(mark => mark.in_its_paragraph(kinds, ranges))
      set_sides(edit sides, in_turns_by_paragraph(located))
      set_sides(edit sides, whole_pairs(located, kinds))
    }
  }

  sides
}

fn set_sides(edit sides: [Side?], marks: [Mark]) {
  for mark in marks {
    if mark.at >= sides.size { panic("a mark is one of the tokens") }
    sides[mark.at] = mark.side
  }
}

// Whether each mark faces as it did when it was moved, or else as its shape says.
pub spec fn follow_shapes(clings: [Cling?], draft: Draft) -> Bool {
  clings.size == draft.entries.size and every at, entry in draft.entries {
    if draft.kinds[at] == :quote and (entry.facing else shape_cling(draft, entry)) is some(cling) {
      clings[at] == cling
    }
  }
}

// The side that a curly mark's shape gives it, unless it may follow the original's mark
// there, and that may have faced the other way.
spec fn shape_cling(draft: Draft, entry: Entry) -> Cling? {
  Draft { original, habits, .. } = draft
  habit = if has_a_new_shape(original, entry) { none } else { habits.get(entry.slot else -1) }
  is_unedited = original.get(entry.slot else -1)?.token == entry.token
  faced_left = habit is some(Habit { kind: :quote, leans_left: true, leans_right: false, .. })
    or (is_unedited and habit?.tight_side == :left)
  faced_right = habit is some(Habit { kind: :quote, leans_left: false, leans_right: true, .. })
    or (is_unedited and habit?.tight_side == :right)
  if is_opening_quote(entry.token) and not faced_left { return :right }
  if is_closing_quote(entry.token) and not faced_right { :left } else { none }
}

// Returns none for a mark that only its neighbors or pairing can settle.
fn own_side(draft: Draft, at: Size) -> Side? {
  require at < draft.entries.size
  proved require draft.kinds[at] == :quote
  claim if shape_cling(draft, draft.entries[at]) is some(cling) { result?.cling == cling }

  Draft { original, entries, habits, .. } = draft

  // For an unedited mark the original comes before the shape, since “ closes a quotation in German.
  inherited = draft.inherited_habit(at)
  if inherited is some(habit)
      and habit.leans_left != habit.leans_right
      and not has_a_new_shape(original, entries[at]) {
    return if habit.leans_left { :left } else { :right }
  }

  if inherited is not none
      and entries[at].slot is some(slot)
      and original.get(slot)?.token == entries[at].token
      and evident_side(original, habits, slot) is some(side) {
    return side
  }

  match unicode.category(first_char(entries[at].token)) {
    :initial_punctuation => :right
    :final_punctuation => :left
    else => none
  }
}

// Whether an edit put in a mark whose shape says which way it faces. That of ’ doesn't, since it's
// also the apostrophe in ’cause.
fn has_a_new_shape(original: [Piece], entry: Entry) -> Bool {
  entry.token is "“" | "‘" | "«" | "‹" | "”" | "»" | "›"
    and original.get(entry.slot else -1)?.token != entry.token
}
