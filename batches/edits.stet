// The edits of a batch, and which positions each one concerns.
//
// A gap is a position between tokens. Gap 0 is before the first token, and gap 1 is after it.

// Each edit takes the run of tokens from `start` up to, but not including, `end`.
pub type Edit =
  | splice(start: Int, end: Int, tokens: List<Text>)
  | move_before(start: Int, end: Int, token: Int)
  | move_after(start: Int, end: Int, token: Int)

pub data Run { start: Int, end: Int }
pub data Move { start: Int, end: Int, token: Int, is_after: Bool }

// What arrives at one gap does so in this order.
pub type Turn = after_token | before_token | in_place

pub data Destination { gap: Int, turn: Turn }

pub fn run_of(change: Edit) -> Run {
  match change {
    :splice(start, end, _) => Run { start, end }
    :move_before(start, end, _) | :move_after(start, end, _) => Run { start, end }
  }
}

pub fn move_of(change: Edit) -> Move? {
  match change {
    :splice(_, _, _) => none
    :move_before(start, end, token) => Move { start, end, token, is_after: false }
    :move_after(start, end, token) => Move { start, end, token, is_after: true }
  }
}

// Whether an edit's positions are all in a list of `size` tokens.
pub fn is_in_range(change: Edit, size: Int) -> Bool {
  Run { start, end } = run_of(change)
  0 <= start <= end <= size
    and if move_of(change) is some(move) { 0 <= move.token < size } else { true }
}

// Returns where an edit puts its tokens, or none if it does nothing.
pub fn destination_of(change: Edit) -> Destination? {
  // The edit has to fit some list, however long, so that `token + 1` can't overflow.
  proved require is_in_range(change, Size.largest())

  match change {
    :splice(start, end, _) if start < end => Destination { gap: start, turn: :in_place }
    :splice(_, _, []) => none
    :splice(gap, _, _) => Destination { gap, turn: :before_token }
    :move_before(start, end, _) | :move_after(start, end, _) if start == end => none
    :move_before(_, _, token) => Destination { gap: token, turn: :before_token }
    :move_after(_, _, token) => Destination { gap: token + 1, turn: :after_token }
  }
}
