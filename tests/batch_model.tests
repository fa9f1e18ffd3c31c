// Checks generated batches from the outside, against the rules put as plainly as they can be.
import wordsplit { BatchError, Edit, Prose }
import ./model { gaps_of, new_tokens, pick, prose_of }

pub type Drawn = splice(u8, u8, List<u8>) | move(u8, u8, u8, Bool)

// An edit in the terms of the rules. It puts something at `gap`, unless it does nothing. Of those
// at one gap, a lower `rank` comes first.
pub data Modeled { change: Edit, start: Int, end: Int, gap: Int?, rank: Int }

fn modeled(drawn: Drawn, size: Int) -> Modeled {
  match drawn {
    :splice(position, count, what) => {
      (start, end) = run_among(size, position, count)
      tokens = what.first_items(3).map(number => pick(new_tokens, number))
      gap: Int? = if start == end and tokens.is_empty() { none } else { start }
      rank = if start == end { 1 } else { 2 }
      Modeled { change: :splice(start, end, tokens), start, end, gap, rank }
    }
    _ if size == 0 => modeled(:splice(0, 0, []), size)
    :move(position, count, target, is_after) => {
      (start, end) = run_among(size, position, count)
      token = Int(target) % size
      change: Edit = if is_after {
        :move_after(start, end, token)
      } else {
        :move_before(start, end, token)
      }

      gap: Int? = if start == end { none } else { token + Int(is_after) }
      Modeled { change, start, end, gap, rank: if is_after { 0 } else { 1 } }
    }
  }
}

pub fn run_among(size: Int, position: u8, count: u8) -> (Int, Int) {
  start = Int(position) % (size + 1)
  (start, min(start + Int(count) % 5, size))
}

fn lands_inside(a: Modeled, b: Modeled) -> Bool { a.gap is some(gap) and b.start < gap < b.end }

fn clashes(next: Modeled, earlier: [Modeled]) -> Bool {
  lands_inside(next, next) or earlier.any(other => {
    max(next.start, other.start) < min(next.end, other.end)
      or lands_inside(next, other)
      or lands_inside(other, next)
  })
}

// Leaves out each edit that would get the batch refused.
pub fn batch_of(draws: [Drawn], size: Int) -> List<Modeled> {
  var batch = List<Modeled>()
  for drawn in draws {
    next = modeled(drawn, size)
    if not clashes(next, batch) { batch.push(next) }
  }

  batch
}

pub fn edits_of(batch: [Modeled]) -> List<Edit> { batch.map(step => step.change) }

// Returns a text that has been through some batches already.
pub fn edited_prose(numbers: [u8], history: [List<Drawn>]) -> Prose {
  var prose = wordsplit.split(prose_of(numbers))
  for draws in history.first_items(3) {
    prose.apply(edits_of(batch_of(draws.first_items(3), prose.size())))
  }

  prose
}

test "a batch is refused at its first clash" (numbers: List<u8>, draws: List<Drawn>) {
  var prose = wordsplit.split(prose_of(numbers))
  batch = draws.map(drawn => modeled(drawn, prose.size()))
  refusal: BatchError? = {
    prose.apply(edits_of(batch))
    none
  } catch error {
    error
  }

  first = List.filled_by(batch.size, at => clashes(batch[at], batch[..at])).find(true)
  expect refusal == first.map(index => BatchError { index, reason: :clash })
  if first is not none { expect prose.join() == prose_of(numbers) }
}

test "splices give the same text as when made singly, from the end" (
  numbers: List<u8>,
  history: List<List<Drawn>>,
  draws: List<Drawn>,
) {
  var at_once = edited_prose(numbers, history), singly = copy at_once
  batch = batch_of(draws.filter(drawn => drawn is :splice(_, _, _)), at_once.size())
  at_once.apply(edits_of(batch))
  for step in reverse batch
      .filter(step => step.gap is not none)
      .sorted_by(step => (step.start, step.rank)) {
    if step.change is :splice(start, end, tokens) { singly.splice(start, end, tokens) }
  }

  expect at_once.join() == singly.join()
}

// `origin` is the token's position in the original text, until it's edited.
data Traced { token: Text, origin: Int? }

fn reordered(tokens: [Traced], batch: [Modeled]) -> List<Traced> {
  var reordered = List<Traced>()
  for gap in 0..=tokens.size {
    for step in batch.filter(step => step.gap == gap).sorted_by(step => step.rank) {
      if step.change is :splice(_, _, added) {
        reordered.append(added.map(token => Traced { token, origin: none }))
      } else {
        reordered.extend(tokens[step.start..step.end])
      }
    }

    is_taken = batch.any(step => step.start <= gap < step.end)
    if gap < tokens.size and not is_taken { reordered.push(tokens[gap]) }
  }

  reordered
}

test "batches do what they name, and unedited neighbors keep their spacing" (
  numbers: List<u8>,
  batches: List<List<Drawn>>,
) {
  var prose = wordsplit.split(prose_of(numbers))
  (original, original_spaces) = (prose.tokens(), prose.spaces())
  var model = List.filled_by(original.size, origin => Traced { token: original[origin], origin })
  for draws in batches.first_items(6) {
    batch = batch_of(draws.first_items(6), prose.size())
    prose.apply(edits_of(batch))
    model = reordered(model, batch)
    expect prose.tokens() == model.map(traced => traced.token)

    spaces = gaps_of(prose.join(), prose.tokens())
    for at in 1..model.size {
      if model[at - 1].origin is some(origin) and model[at].origin == origin + 1 {
        expect spaces[at] == original_spaces[origin + 1]
      }
    }
  }
}
