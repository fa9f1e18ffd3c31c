// Works out which quotation marks open and which close.
//
// Most are settled one by one: by how they faced when they were moved, by the original's spacing,
// by their shape or by their neighbors. The straight ones that are left take turns to open and to
// close.

import unicode
import ../text/spaced { Piece }
import ./entries { Entry }
import ./habits { Habit, evident_side, inherited_habit }
import ./marks { Cling, Kind, first_char, is_closing_quote, is_opening_quote, is_straight_quote }
import ./turns { Mark, in_turns }

// Marks are paired only within their family.
const families: List<Text> = ["\"“”", "'‘’", "`"]

// Returns a cling for each entry, which is :neither for those that aren't quotation marks.
pub fn quote_clings(
  original: [Piece],
  entries: [Entry],
  kinds: [Kind],
  habits: [Habit],
) -> List<Cling> {
  require kinds.size == entries.size and habits.size == original.size
  claim result.size == entries.size
  claim follow_shapes(result, original, entries, kinds, habits)

  var clings = List.filled_by(entries.size, at => if kinds[at] == :quote {
    entries[at].facing else settled_cling(original, entries, kinds, habits, at)
  } else {
    Cling.neither
  })

  for family in families {
    var marks = List<Mark>()
    for at, entry in entries {
      if kinds[at] != :quote or not family.chars.has(first_char(entry.token)) { continue }
      is_new =
        is_straight_quote(entry.token) and inherited_habit(habits, entries, kinds, at) is none
      marks.push(Mark {
        at,
        side: clings[at],
        is_new,
        may_be_possessive: may_be_possessive(entries, at),
      })
    }

    for Mark { at, side, .. } in in_turns(marks) {
      if clings.get(at) == :neither { clings[at] = side }
    }
  }

  clings
}

// Whether each mark faces as it did when it was moved, or else as its shape says.
pub spec fn follow_shapes(
  clings: [Cling],
  original: [Piece],
  entries: [Entry],
  kinds: [Kind],
  habits: [Habit],
) -> Bool {
  clings.size == entries.size == kinds.size and every at, entry in entries {
    if kinds[at] == :quote
        and (entry.facing else shape_cling(original, entry, habits)) is some(cling) {
      cling == :neither or clings[at] == cling
    }
  }
}

// The side that a curly mark's shape gives it, unless it may follow the original's mark
// there, and that may have faced the other way.
spec fn shape_cling(original: [Piece], entry: Entry, habits: [Habit]) -> Cling? {
  habit = if has_a_new_shape(original, entry) { none } else { habits.get(entry.slot else -1) }
  is_unedited = original.get(entry.slot else -1)?.token == entry.token
  faced_left = habit is some(Habit { kind: :quote, leans_left: true, leans_right: false, .. })
    or (is_unedited and habit?.tight_side == :left)
  faced_right = habit is some(Habit { kind: :quote, leans_left: false, leans_right: true, .. })
    or (is_unedited and habit?.tight_side == :right)
  if is_opening_quote(entry.token) and not faced_left { return :right }
  if is_closing_quote(entry.token) and not faced_right { :left } else { none }
}

// Returns :neither for a mark that only pairing can settle.
fn settled_cling(
  original: [Piece],
  entries: [Entry],
  kinds: [Kind],
  habits: [Habit],
  at: Size,
) -> Cling {
  require at < entries.size and kinds.size == entries.size
  proved require kinds[at] == :quote and habits.size == original.size
  claim if shape_cling(original, entries[at], habits) is some(cling) { result == cling }

  // For an unedited mark the original comes before the shape, since “ closes a quotation in German.
  inherited = inherited_habit(habits, entries, kinds, at)
  if inherited is some(habit)
      and habit.leans_left != habit.leans_right
      and not has_a_new_shape(original, entries[at]) {
    return if habit.leans_left { :left } else { :right }
  }

  if inherited is not none
      and entries[at].slot is some(slot)
      and original.get(slot)?.token == entries[at].token
      and evident_side(original, habits, slot) is some(side) {
    return side
  }

  match unicode.category(first_char(entries[at].token)) {
    :initial_punctuation => :right
    :final_punctuation => :left
    else => agreed(inherited?.tight_side else :neither, cling_by_neighbors(kinds, at))
  }
}

// Whether an edit put in a mark whose shape says which way it faces. That of ’ doesn't, since it's
// also the apostrophe in ’cause.
fn has_a_new_shape(original: [Piece], entry: Entry) -> Bool {
  entry.token is "“" | "‘" | "«" | "‹" | "”" | "»" | "›"
    and original.get(entry.slot else -1)?.token != entry.token
}

fn cling_by_neighbors(kinds: [Kind], at: Size) -> Cling {
  require at < kinds.size

  if at == 0 or kinds[at - 1] == :opening { return :right }
  if at + 1 == kinds.size or kinds[at + 1] == :closing { :left } else { :neither }
}

// The neighbors mislead in `type "?"`, and the spacing does in `say " hi ".`, so where the two
// disagree, it's left to pairing.
table agreed(by_spacing: Cling, by_neighbors: Cling) -> Cling {
  :left    | :right => :neither
  :right   | :left  => :neither
  :neither | _      => by_neighbors
  _        | _      => by_spacing
}

// Whether a mark could be the apostrophe in "the dogs' bowls".
fn may_be_possessive(entries: [Entry], at: Size) -> Bool {
  entries.get(at)?.token == "'" and entries.get(at - 1)?.token.bytes.last() is some('s' | 'S')
}
