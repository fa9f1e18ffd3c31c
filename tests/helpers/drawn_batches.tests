// Helpers that turn generated numbers into batches, with a plain model of which edits clash.
import wordsplit { Edit, Prose }
import ./drawing { new_tokens, pick, prose_of }

pub type DrawnEdit = splice(u8, u8, List<u8>) | move(u8, u8, u8, Bool)

// An edit in the terms of the rules. It puts something at `gap`, unless it does nothing. Of those
// at one gap, a lower `rank` comes first.
pub data ModeledEdit { change: Edit, start: Int, end: Int, gap: Int?, rank: Int }

pub fn modeled_edit(drawn: DrawnEdit, size: Int) -> ModeledEdit {
  match drawn {
    :splice(position, count, what) => {
      (start, end) = run_among(size, position, count)
      tokens = what.first_items(3).map(number => pick(new_tokens, number))
      gap: Int? = if start == end and tokens.is_empty() { none } else { start }
      rank = if start == end { 1 } else { 2 }
      ModeledEdit { change: :splice(start, end, tokens), start, end, gap, rank }
    }
    _ if size == 0 => modeled_edit(:splice(0, 0, []), size)
    :move(position, count, target, is_after) => {
      (start, end) = run_among(size, position, count)
      token = Int(target) % size
      change: Edit = if is_after {
        :move_after(start, end, token)
      } else {
        :move_before(start, end, token)
      }

      gap: Int? = if start == end { none } else { token + Int(is_after) }
      ModeledEdit { change, start, end, gap, rank: if is_after { 0 } else { 1 } }
    }
  }
}

pub fn run_among(size: Int, position: u8, count: u8) -> (Int, Int) {
  start = Int(position) % (size + 1)
  (start, min(start + Int(count) % 5, size))
}

fn lands_inside(a: ModeledEdit, b: ModeledEdit) -> Bool {
  a.gap is some(gap) and b.start < gap < b.end
}

pub fn clashes(next: ModeledEdit, earlier: [ModeledEdit]) -> Bool {
  lands_inside(next, next) or earlier.any(other => {
    max(next.start, other.start) < min(next.end, other.end)
      or lands_inside(next, other)
      or lands_inside(other, next)
  })
}

// Leaves out each edit that would get the batch refused.
pub fn batch_of(draws: [DrawnEdit], size: Int) -> List<ModeledEdit> {
  var batch = List<ModeledEdit>()
  for drawn in draws {
    next = modeled_edit(drawn, size)
    if not clashes(next, batch) { batch.push(next) }
  }

  batch
}

pub fn edits_of(batch: [ModeledEdit]) -> List<Edit> { batch.map(step => step.change) }

// Returns a text that has been through some batches already.
pub fn edited_prose(numbers: [u8], history: [List<DrawnEdit>]) -> Prose {
  var prose = wordsplit.split(prose_of(numbers))
  for draws in history.first_items(3) {
    prose.apply(edits_of(batch_of(draws.first_items(3), prose.size())))
  }

  prose
}
