// Makes large batches in large texts, in shapes that would take a careless method quadratic time.
import wordsplit { Edit, Prose }
import ./helpers/checks { Failed, check_time }

const copies = 50_000
const cat = "The cat sat.\n\n"
const dog = "The dog ran.\n\n"
const time_limit = 10s

// Each copy of the two paragraphs has eight tokens. `edits_at` is given the position of the first.
fn check(name: Str, expected: Str, edits_at: fn(Int) -> List<Edit>) {
  started = Clock.monotonic()
  var prose = wordsplit.split((cat + dog).repeat(copies)), edits = List<Edit>()
  for index in 0..copies { edits.append(edits_at(8 * index)) }
  prose.apply(edits)
  finish(name, prose, expected, started)
}

// Each batch has to leave no more behind than the last, or they'd get slower and slower.
fn check_many_batches() {
  started = Clock.monotonic()
  text = (cat + dog).repeat(50)
  var prose = wordsplit.split(text)
  for _ in 0..2_000 { prose.apply([:move_before(4, 400, 0)]) }
  finish("many batches", prose, text, started)
}

fn finish(name: Str, prose: Prose, expected: Str, started: MonotonicTime) {
  if prose.join() != expected { fail Failed { name, check: "text" } }
  check_time(name, started, time_limit)
}

fn main() {
  check("splices", "The fox ran.\n\n".repeat(copies), at => {
    [:splice(at, at + 4, []), :splice(at + 5, at + 6, ["fox"])]
  })

  check("moves", (dog + cat).repeat(copies), at => [:move_after(at, at + 4, at + 7)])
  check("moves to one place", cat.repeat(copies) + dog.repeat(copies), at => {
    [:move_before(at, at + 4, 0)]
  })

  check("insertions at one place", "So ".repeat(copies) + (cat + dog).repeat(copies), _ => {
    [:splice(0, 0, ["So"])]
  })

  check_many_batches()
}
