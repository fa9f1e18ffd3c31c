// Checks the rules on generated prose and edits, from the outside, against a plain list.
import wordsplit
import ./helpers/drawing { closing, new_tokens, opening, pick, prose_of, words }
import ./helpers/tracing { Traced, gaps_of }

type Step = insert(u8, u8) | remove(u8) | replace(u8, u8) | splice(u8, u8, List<u8>)

fn take_step(edit prose: wordsplit.Prose, edit model: List<Traced>, step: Step) {
  match step {
    :insert(position, what) => {
      at = Int(position) % (model.size + 1)
      prose.insert(at, pick(new_tokens, what))
      model.insert(at, Traced { token: pick(new_tokens, what), origin: none })
    }
    :remove(position) => if not model.is_empty() {
      at = Int(position) % model.size
      prose.remove(at)
      _ = model.remove(at)
    }
    :replace(position, what) => if not model.is_empty() {
      at = Int(position) % model.size
      prose.replace(at, pick(new_tokens, what))
      model[at] = Traced { token: pick(new_tokens, what), origin: none }
    }
    :splice(position, count, what) => {
      start = Int(position) % (model.size + 1)
      end = min(start + Int(count) % 4, model.size)
      tokens = what.first_items(4).map(number => pick(new_tokens, number))
      prose.splice(start, end, tokens)
      model.replace_range(start, end, tokens.map(token => Traced { token, origin: none }))
    }
  }
}

test "generated edits keep unedited spacing, and make marks cling beside an edit" (
  numbers: List<u8>,
  steps: List<Step>,
) {
  text = prose_of(numbers)
  var prose = wordsplit.split(text), model = List<Traced>()
  expect prose.join() == text
  original_tokens = prose.tokens()
  original_gaps = gaps_of(text, original_tokens)
  for origin, token in original_tokens { model.push(Traced { token, origin }) }

  for step in steps {
    take_step(edit prose, edit model, step)
    expect prose.tokens() == model.map(traced => traced.token)
    joined = prose.join()
    gaps = gaps_of(joined, prose.tokens())
    expect prose.spaces() == gaps
    expect joined.count("\n") <= text.count("\n")

    for at in 1..model.size {
      (left, right) = (model[at - 1], model[at])
      if left.origin is some(origin) and right.origin == origin + 1 {
        expect gaps[at] == original_gaps[origin + 1]
      } else if not was_pair(original_tokens, left.token, right.token) {
        if opening.has(left.token) or closing.has(right.token) { expect gaps[at] == "" }
        if words.has(left.token) and words.has(right.token) { expect gaps[at] != "" }
      }
    }
  }
}

// An edit may put back a pair of the original's, and that pair then has its old spacing.
fn was_pair(tokens: [Text], left: Str, right: Str) -> Bool {
  for at in 1..tokens.size {
    if tokens[at - 1] == left and tokens[at] == right { return true }
  }

  false
}

test "a whole new list is written out, with no new lines" (numbers: List<u8>, edited: List<u8>) {
  text = prose_of(numbers)
  tokens = wordsplit.split(prose_of(edited)).tokens()
  var prose = wordsplit.split(text)
  prose.set_tokens(tokens)
  expect gaps_of(prose.join(), tokens).sum(gap => gap.count("\n")) <= text.count("\n")
}

test "editing only words never merges two paragraphs" (sizes: List<u8>, steps: List<(u8, u8)>) {
  text = sizes.map(size => "old ".repeat(Int(size) % 4) + "end.").join("\n\n")
  var prose = wordsplit.split(text)
  for (position, what) in steps {
    at = Int(position) % (prose.size() + 1)
    if prose.get(at) == "old" and what % 2 == 0 {
      prose.remove(at)
    } else if prose.get(at) == "end" and what % 2 == 0 {
      prose.replace(at, "stop")
    } else {
      prose.insert(at, pick(words, what / 2))
    }
  }

  expect prose.join().count(".\n\n") == max(sizes.size - 1, 0)
}
