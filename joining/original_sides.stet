// Reads from the original's spacing which way a quotation mark faced. That comes before its shape,
// since “ closes a quotation in German.

import ../text/spaced { Piece }
import ./draft { Draft }
import ./habits { Habit }
import ./line_breaks { has_blank_line }
import ./marks { Side, kind_of }
import ./quote_rules {
  are_quotes, closed_on_what_it_touched, follows_a_dash_or_sign, opened_on_what_it_touched,
  precedes_a_dash_or_sign,
}

// Returns the side that the mark at `at` gets from the original's mark in its slot. A replacement
// needs stronger evidence than an unedited mark does, and none is enough against a telling shape.
pub fn side_from_original(draft: Draft, at: Size) -> Side? {
  require at < draft.entries.size

  (habit, token) = (try draft.inherited_habit(at), draft.entries[at].token)
  slot = try draft.entries[at].slot
  if token == draft.original[slot].token {
    return leaning_side(habit) else touched_side(draft, slot)
  }

  if has_a_telling_shape(token) { none } else { leaning_side(habit) }
}

// That of ’ isn't telling, since it's also the apostrophe in ’cause.
fn has_a_telling_shape(token: Str) -> Bool { token is "“" | "‘" | "«" | "‹" | "”" | "»" | "›" }

// The side on which a mark leaned on a word, if it did on only one.
fn leaning_side(habit: Habit) -> Side? {
  if habit.leans_left == habit.leans_right { return none }
  if habit.leans_left { :left } else { :right }
}

// The one side on which a mark touched a token, if something shows that it faced that way. Nothing
// does in (« oui »), whose marks touch what's outside them.
fn touched_side(draft: Draft, slot: Size) -> Side? {
  require slot < draft.original.size
  claim (result == :left) == closed_on_what_it_touched(draft.original, slot)
  claim (result == :right) == opened_on_what_it_touched(draft.original, slot)

  side = try draft.habits[slot].tight_side
  is_shown =
    backs_on_a_blank_line(draft.original, slot, side) or faces_a_dash_or_sign(draft, slot, side)
  if is_shown { side } else { none }
}

// A mark at a paragraph's edge belongs to that paragraph, whatever it touches.
fn backs_on_a_blank_line(original: [Piece], slot: Size, side: Side) -> Bool {
  behind = if side == :left { slot + 1 } else { slot }
  original.get(behind) is some(piece) and has_blank_line(piece.space)
}

// These stand at the inner edge of a quotation, as in „Warte …“, and seldom against its outside.
fn faces_a_dash_or_sign(draft: Draft, slot: Size, side: Side) -> Bool {
  require slot < draft.original.size
  claim result == match side {
    :left => follows_a_dash_or_sign(draft.original, slot)
    :right => precedes_a_dash_or_sign(draft.original, slot)
  }

  at = past_nested_marks(draft.habits, slot, side) else return false
  prove if side == :left {
    are_quotes(draft.original, at + 1, slot)
  } else {
    are_quotes(draft.original, slot + 1, at)
  }

  match draft.habits[at].kind {
    :trailing | :currency => true
    :dash => not is_slash(draft.original[at].token)
    else => is_spaced_ellipsis(draft.original, at, side)
  }
}

// Returns the nearest position on one side of `slot` that has no quotation mark.
fn past_nested_marks(habits: [Habit], slot: Size, side: Side) -> Size? {
  require slot < habits.size

  match side {
    :left => habits[..slot].find_last_where(habit => habit.kind != :quote)
    :right => slot + 1 + try habits[slot + 1..].find_where(habit => habit.kind != :quote)
  }
}

// A slash is of the same kind as a dash, but stands between quotations, as in « oui »/« non ».
fn is_slash(token: Str) -> Bool { token is "/" | "\\" }

// Whether . . . runs from `at` toward `side`. Each of its periods is a token.
fn is_spaced_ellipsis(original: [Piece], at: Size, side: Side) -> Bool {
  next = if side == :left { at - 1 } else { at + 1 }
  original.get(at)?.token == "." and original.get(next)?.token == "."
}
