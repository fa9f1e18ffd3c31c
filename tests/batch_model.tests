// Checks generated batches from the outside, against the rules put as plainly as they can be.
import wordsplit { BatchError }
import ./helpers/drawing { prose_of }
import ./helpers/drawn_batches {
  DrawnEdit, ModeledEdit, batch_of, clashes, edited_prose, edits_of, modeled_edit,
}
import ./helpers/tracing { Traced, gaps_of }

test "a batch is refused at its first clash" (numbers: List<u8>, draws: List<DrawnEdit>) {
  var prose = wordsplit.split(prose_of(numbers))
  batch = draws.map(drawn => modeled_edit(drawn, prose.size()))
  refusal: BatchError? = {
    prose.apply(edits_of(batch))
    none
  } catch error {
    error
  }

  first = List.filled_by(batch.size, at => clashes(batch[at], batch[..at])).find(true)
  expect refusal == first.map(index => BatchError { index, reason: :clash })
  if first is not none { expect prose.join() == prose_of(numbers) }
}

test "a batch of splices gives the same text as making them singly, from the end" (
  numbers: List<u8>,
  history: List<List<DrawnEdit>>,
  draws: List<DrawnEdit>,
) {
  var at_once = edited_prose(numbers, history), singly = copy at_once
  batch = batch_of(draws.filter(drawn => drawn is :splice(_, _, _)), at_once.size())
  at_once.apply(edits_of(batch))
  for step in reverse batch
      .filter(step => step.gap is not none)
      .sorted_by(step => (step.start, step.rank)) {
    if step.change is :splice(start, end, tokens) { singly.splice(start, end, tokens) }
  }

  expect at_once.join() == singly.join()
}

fn reordered(tokens: [Traced], batch: [ModeledEdit]) -> List<Traced> {
  var reordered = List<Traced>()
  for gap in 0..=tokens.size {
    for step in batch.filter(step => step.gap == gap).sorted_by(step => step.rank) {
      if step.change is :splice(_, _, added) {
        reordered.append(added.map(token => Traced { token, origin: none }))
      } else {
        reordered.extend(tokens[step.start..step.end])
      }
    }

    is_taken = batch.any(step => step.start <= gap < step.end)
    if gap < tokens.size and not is_taken { reordered.push(tokens[gap]) }
  }

  reordered
}

test "batches do what they name, and unedited neighbors keep their spacing" (
  numbers: List<u8>,
  batches: List<List<DrawnEdit>>,
) {
  var prose = wordsplit.split(prose_of(numbers))
  (original, original_spaces) = (prose.tokens(), prose.spaces())
  var model = List.filled_by(original.size, origin => Traced { token: original[origin], origin })
  for draws in batches.first_items(6) {
    batch = batch_of(draws.first_items(6), prose.size())
    prose.apply(edits_of(batch))
    model = reordered(model, batch)
    expect prose.tokens() == model.map(traced => traced.token)

    spaces = gaps_of(prose.join(), prose.tokens())
    for at in 1..model.size {
      if model[at - 1].origin is some(origin) and model[at].origin == origin + 1 {
        expect spaces[at] == original_spaces[origin + 1]
      }
    }
  }
}
