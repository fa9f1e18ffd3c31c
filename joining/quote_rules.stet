// What the claims ask of the side that a quotation mark faces. None of this runs.

import ../text/spaced { Piece }
import ./draft { Draft }
import ./entries { Entry }
import ./habits { Habit }
import ./line_breaks { has_blank_line }
import ./marks { Cling, is_closing_quote, is_opening_quote, kind_of }
import ./rules { touches }

// Whether each mark faces as it did when it was moved, or else as its shape says.
pub spec fn follow_shapes(clings: [Cling?], draft: Draft) -> Bool {
  clings.size == draft.entries.size and every at, entry in draft.entries {
    if draft.kinds[at] == :quote and (entry.facing else shape_cling(draft, entry)) is some(cling) {
      clings[at] == cling
    }
  }
}

// The side that a curly mark's shape gives it, unless it may follow the original's mark there, and
// that faced the other way.
pub spec fn shape_cling(draft: Draft, entry: Entry) -> Cling? {
  Draft { original, habits, .. } = draft
  slot = entry.slot else -1
  habit = if has_a_new_shape(original, entry) { none } else { habits.get(slot) }
  is_unedited = original.get(slot)?.token == entry.token
  faced_left = habit is some(Habit { kind: :quote, leans_left: true, leans_right: false, .. })
    or (is_unedited and closed_on_what_it_touched(original, slot))
  faced_right = habit is some(Habit { kind: :quote, leans_left: false, leans_right: true, .. })
    or (is_unedited and opened_on_what_it_touched(original, slot))
  if is_opening_quote(entry.token) and not faced_left { return :right }
  if is_closing_quote(entry.token) and not faced_right { :left } else { none }
}

// The exceptions above don't reach the marks of (« oui »), unless a blank line is beside them.
pub proof fn marks_inside_brackets_keep_their_shapes(draft: Draft, entry: Entry, slot: Size) {
  require entry.slot == slot and 0 < slot < draft.original.size - 1
  require not follows_a_blank_line(draft.original, slot)
    and not follows_a_blank_line(draft.original, slot + 1)
  claim if entry.token == "«" and draft.original[slot - 1].token == "(" {
    shape_cling(draft, entry) == :right
  }

  claim if entry.token == "»" and draft.original[slot + 1].token == ")" {
    shape_cling(draft, entry) == :left
  }
}

// Whether a mark touched only the token before it, and had a blank line after it, or a dash or a
// sign before it. The marks of (« oui ») have neither, so they go by their shapes.
pub spec fn closed_on_what_it_touched(original: [Piece], slot: Int) -> Bool {
  touches(original, slot)
    and not touches(original, slot + 1)
    and (follows_a_blank_line(original, slot + 1) or follows_a_dash_or_sign(original, slot))
}

// The same, the other way around.
pub spec fn opened_on_what_it_touched(original: [Piece], slot: Int) -> Bool {
  touches(original, slot + 1)
    and not touches(original, slot)
    and (follows_a_blank_line(original, slot) or precedes_a_dash_or_sign(original, slot))
}

// In these two, other quotation marks may lie between.
pub spec fn follows_a_dash_or_sign(original: [Piece], slot: Int) -> Bool {
  any at in 0..slot {
    is_dash_or_sign(original, at, beyond: at - 1) and are_quotes(original, at + 1, slot)
  }
}

pub spec fn precedes_a_dash_or_sign(original: [Piece], slot: Int) -> Bool {
  any at in slot + 1..original.size {
    is_dash_or_sign(original, at, beyond: at + 1) and are_quotes(original, slot + 1, at)
  }
}

spec fn follows_a_blank_line(original: [Piece], slot: Int) -> Bool {
  original.get(slot) is some(piece) and has_blank_line(piece.space)
}

// An ellipsis counts, even if it's written as . . . and so goes on at `beyond`. A slash doesn't.
spec fn is_dash_or_sign(original: [Piece], at: Int, beyond: Int) -> Bool {
  token = original.get(at)?.token else return false
  kind_of(token) is :trailing | :currency
    or (kind_of(token) == :dash and token != "/" and token != "\\")
    or (token == "." and original.get(beyond)?.token == ".")
}

pub spec fn are_quotes(original: [Piece], start: Int, end: Int) -> Bool {
  every at in start..end {
    original.get(at) is some(piece) and kind_of(piece.token) == :quote
  }
}

// Whether an edit put in a mark whose shape says which way it faces. That of ’ doesn't, since it's
// also the apostrophe in ’cause.
spec fn has_a_new_shape(original: [Piece], entry: Entry) -> Bool {
  entry.token is "“" | "‘" | "«" | "‹" | "”" | "»" | "›"
    and original.get(entry.slot else -1)?.token != entry.token
}
