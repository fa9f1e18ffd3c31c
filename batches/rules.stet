// What the claims ask of a batch. None of this runs, and it uses none of the code's helpers.

import ../text/spaced { is_token }
import ./edits { Edit }

pub spec fn start_of(change: Edit) -> Int {
  match change {
    :splice(start, _, _) | :move_before(start, _, _) | :move_after(start, _, _) => start
  }
}

pub spec fn end_of(change: Edit) -> Int {
  match change {
    :splice(_, end, _) | :move_before(_, end, _) | :move_after(_, end, _) => end
  }
}

// Whether an edit has no bad position among `size` tokens, and no bad token.
pub spec fn is_good(change: Edit, size: Int) -> Bool {
  0 <= start_of(change) <= end_of(change) <= size and match change {
    :splice(_, _, tokens) => every token in tokens { is_token(token) }
    :move_before(_, _, token) | :move_after(_, _, token) => 0 <= token < size
  }
}
