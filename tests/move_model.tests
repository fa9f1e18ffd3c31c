// Checks the spacing of generated moves, from the outside.
import wordsplit { Edit, Prose }
import ./helpers/drawing { pick, prose_of }
import ./helpers/drawn_batches { DrawnEdit, batch_of, edited_prose, edits_of, run_among }

// A passage that isn't empty, and a gap outside it. `landing` is where the passage starts
// afterward.
data Trip { change: Edit, start: Int, end: Int, gap: Int, is_after: Bool, landing: Int }

data DrawnMove { position: u8, count: u8, target: u8, is_after: Bool }

fn trip_among(size: Int, draw: DrawnMove) -> Trip? {
  (start, end) = run_among(size, draw.position, draw.count)
  if start == end { return none }
  token = Int(draw.target) % size
  gap = token + Int(draw.is_after)
  if start < gap < end { return none }
  change: Edit = if draw.is_after {
    :move_after(start, end, token)
  } else {
    :move_before(start, end, token)
  }

  landing = if gap <= start { gap } else { gap - (end - start) }
  Trip { change, start, end, gap, is_after: draw.is_after, landing }
}

test "moving a passage back restores the text" (numbers: List<u8>, draw: DrawnMove) {
  var prose = wordsplit.split(prose_of(numbers))
  Trip { change, start, end, landing, .. } = trip_among(prose.size(), draw) else return
  prose.apply([change])

  (from, to) = (landing, landing + end - start)
  prose.apply([
    if start <= landing { :move_before(from, to, start) } else { :move_after(from, to, end - 1) },
  ])
  expect prose.join() == prose_of(numbers)
}

test "a moved passage keeps its inner spacing, however it was edited" (
  numbers: List<u8>,
  history: List<List<DrawnEdit>>,
  draw: DrawnMove,
) {
  var prose = edited_prose(numbers, history)
  Trip { change, start, end, landing, .. } = trip_among(prose.size(), draw) else return
  before = prose.spaces()
  prose.apply([change])
  after = prose.spaces()

  // A line break may move past a mark that clings at either edge.
  if after[landing] == "" or after[landing + end - start] == "" {
    for at in 1..end - start {
      expect after[landing + at] == before[start + at] or after[landing + at].contains("\n")
    }
  } else {
    expect after[landing + 1..landing + end - start] == before[start + 1..end]
  }
}

test "a move leaves its gap as a removal would" (numbers: List<u8>, draw: DrawnMove) {
  // The quotations keep a mark that's left behind from pairing with one that's moved to the start.
  opening = "\"a\" 'b'\nline "
  offset = wordsplit.split(opening).size()
  var moved = wordsplit.split(opening + prose_of(numbers)), removed = copy moved
  (start, end) = run_among(moved.size() - offset, draw.position, draw.count)
  moved.apply([:move_before(offset + start, offset + end, 0)])
  removed.splice(offset + start, offset + end, [])
  expect moved.spaces()[offset + end..] == removed.spaces()[offset + start..]
}

const spaces: List<Text> = [" ", " ", "  ", "\n", "\n", "\r\n", "\n  ", "\n\n", "\n\n\n"]

// Numbered words, with whitespace around each.
fn numbered_words(numbers: [u8]) -> Text {
  "\n" + List.filled_by(numbers.size, at => "w{at}" + pick(spaces, numbers[at])).join("")
}

fn breaks(space: Str) -> Int { space.count("\n") }

// The last of those with the most line breaks, or a plain space if none has any.
fn widest(choices: [Text]) -> Text {
  choices.reversed().filter(space => breaks(space) > 0).min_by(space => -breaks(space)) else " "
}

// What the rules give for the spaces of a text of words after one move.
fn spaces_after(before: [Text], trip: Trip) -> List<Text> {
  Trip { start, end, gap, is_after, landing, .. } = trip
  size = before.size - 1
  borders = [end, start].filter(at => 0 < at < size).map(at => before[at])
  is_whole =
    borders.all(space => breaks(space) > 0) and (gap == 0 or gap == size or breaks(before[gap]) > 0)
  parting = if is_whole { borders.min_by(space => breaks(space)) else " " } else { " " }

  var after = before[..start] + [widest(before[start..end + 1])] + before[end + 1..]
  (inner, other) = (before[start + 1..end], widest([after[landing]]))
  (first, last) = if is_after { (parting, other) } else { (other, parting) }
  after = after[..landing] + [first] + inner + [last] + after[landing + 1..]
  [before[0]] + after[1..size] + [before[size]]
}

test "each of a series of moves is spaced by the rules" (
  numbers: List<u8>,
  draws: List<DrawnMove>,
) {
  var prose = wordsplit.split(numbered_words(numbers))
  original = prose.spaces()
  for draw in draws {
    trip = trip_among(prose.size(), draw) else continue

    // See moves.tests.
    if trip.gap == if trip.is_after { trip.end } else { trip.start } { continue }
    var expected = spaces_after(prose.spaces(), trip)
    prose.apply([trip.change])

    origins = prose.tokens().map(token => token[1..].to_int() else panic("a word is numbered"))
    for at in 1..origins.size {
      if origins[at] == origins[at - 1] + 1 { expected[at] = original[origins[at]] }
    }

    expect prose.spaces() == expected
  }
}

test "edits after moves break lines as they would in the same text, freshly split" (
  numbers: List<u8>,
  moves: List<DrawnEdit>,
  splices: List<(u8, u8, u8)>,
) {
  var moved = wordsplit.split(numbered_words(numbers))
  moved.apply(edits_of(batch_of(moves.filter(drawn => drawn is :move(_, _, _, _)), moved.size())))
  var fresh = wordsplit.split(moved.join())
  for (position, count, added) in splices {
    (start, end) = run_among(moved.size(), position, count)
    tokens = List.filled(1 + Int(added) % 3, Text("new"))
    moved.splice(start, end, tokens)
    fresh.splice(start, end, tokens)
  }

  expect moved.join() == fresh.join()
}
