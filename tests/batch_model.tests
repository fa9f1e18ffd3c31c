// Checks generated batches from the outside, against the rules put as plainly as they can be.
import wordsplit { BatchError, Edit, Prose }
import ./model { new_tokens, pick, prose_of }

type Drawn = splice(u8, u8, List<u8>)

// An edit in the terms of the rules. It puts something at `gap`, unless it does nothing. Of those
// at one gap, a lower `rank` comes first.
data Modeled { change: Edit, start: Int, end: Int, gap: Int?, rank: Int }

fn modeled(drawn: Drawn, size: Int) -> Modeled {
  match drawn {
    :splice(position, count, what) => {
      (start, end) = run_among(size, position, count)
      tokens = what.first_items(3).map(number => pick(new_tokens, number))
      gap: Int? = if start == end and tokens.is_empty() { none } else { start }
      rank = if start == end { 1 } else { 2 }
      Modeled { change: :splice(start, end, tokens), start, end, gap, rank }
    }
  }
}

fn run_among(size: Int, position: u8, count: u8) -> (Int, Int) {
  start = Int(position) % (size + 1)
  (start, min(start + Int(count) % 5, size))
}

fn lands_inside(a: Modeled, b: Modeled) -> Bool { a.gap is some(gap) and b.start < gap < b.end }

fn clashes(next: Modeled, earlier: [Modeled]) -> Bool {
  lands_inside(next, next) or earlier.any(other => {
    max(next.start, other.start) < min(next.end, other.end)
      or lands_inside(next, other)
      or lands_inside(other, next)
  })
}

// Leaves out each edit that would get the batch refused.
fn batch_of(draws: [Drawn], size: Int) -> List<Modeled> {
  var batch = List<Modeled>()
  for drawn in draws {
    next = modeled(drawn, size)
    if not clashes(next, batch) { batch.push(next) }
  }

  batch
}

fn Prose.take_batch(edit self, batch: [Modeled]) { @apply(batch.map(step => step.change)) }

// Returns a text that has been through some batches already.
fn edited_prose(numbers: [u8], history: [List<Drawn>]) -> Prose {
  var prose = wordsplit.split(prose_of(numbers))
  for draws in history.first_items(3) {
    prose.take_batch(batch_of(draws.first_items(3), prose.size()))
  }

  prose
}

test "a batch is refused at its first clash" (numbers: List<u8>, draws: List<Drawn>) {
  var prose = wordsplit.split(prose_of(numbers))
  batch = draws.map(drawn => modeled(drawn, prose.size()))
  refusal: BatchError? = {
    prose.take_batch(batch)
    none
  } catch error {
    error
  }

  first = List.filled_by(batch.size, at => clashes(batch[at], batch[..at])).find(true)
  expect refusal == first.map(index => BatchError { index, reason: :clash })
  if first is not none { expect prose.join() == prose_of(numbers) }
}

test "splices give the same text as when made singly, from the end" (
  numbers: List<u8>,
  history: List<List<Drawn>>,
  draws: List<Drawn>,
) {
  var at_once = edited_prose(numbers, history), singly = copy at_once
  batch = batch_of(draws, at_once.size())
  at_once.take_batch(batch)
  for step in reverse batch
      .filter(step => step.gap is not none)
      .sorted_by(step => (step.start, step.rank)) {
    if step.change is :splice(start, end, tokens) { singly.splice(start, end, tokens) }
  }

  expect at_once.join() == singly.join()
}
