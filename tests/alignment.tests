// Checks that a whole list gives the same text as making its edits by position.
import wordsplit
import ./helpers/drawing { pick }

// There are few of these, so that an edited token often has its like nearby.
const vocabulary: List<Text> = ["\"", "\"", "'", "“", ".", "(", "*", "a", "A"]
const spaces: List<Text> = ["", " ", "  ", "\n", "\n\n"]

type SingleEdit = insert(u8, u8) | remove(u8) | replace(u8, u8)
data Splice { start: Int, end: Int, tokens: List<Text> }

fn text_of(numbers: [u8]) -> Text {
  numbers.map(number => pick(vocabulary, number) + pick(spaces, number)).join("")
}

// Places an edit among `tokens`. Where it adds or drops one of equal neighbors, that's the last.
fn splice_for(change: SingleEdit, tokens: [Text]) -> Splice {
  match change {
    :insert(position, what) => {
      token = pick(vocabulary, what)
      var at = Int(position) % (tokens.size + 1)
      while tokens.get(at) == token { at += 1 }
      Splice { start: at, end: at, tokens: [token] }
    }
    _ if tokens.is_empty() => Splice { start: 0, end: 0, tokens: [] }
    :remove(position) => {
      var at = Int(position) % tokens.size
      while tokens.get(at + 1) == tokens[at] { at += 1 }
      Splice { start: at, end: at + 1, tokens: [] }
    }
    :replace(position, what) => {
      at = Int(position) % tokens.size
      Splice { start: at, end: at + 1, tokens: [pick(vocabulary, what)] }
    }
  }
}

test "a single edit gives the same text by position as by a whole list" (
  numbers: List<u8>,
  changes: List<SingleEdit>,
) {
  var by_position = wordsplit.split(text_of(numbers)), by_list = wordsplit.split(text_of(numbers))
  for change in changes {
    splice = splice_for(change, by_position.tokens())
    by_position.splice(splice.start, splice.end, splice.tokens)
    by_list.set_tokens(by_position.tokens())
    expect by_list.join() == by_position.join()
  }
}

test "an edit in each passage gives the same text by position as by a list" (
  passages: List<(List<u8>, SingleEdit)>,
) {
  var text = "", size = 0, splices = List<Splice>()
  for index, (numbers, change) in passages {
    splice = splice_for(change, wordsplit.split(text_of(numbers)).tokens())
    splices.push(Splice { ..splice, start: size + splice.start, end: size + splice.end })

    // The numbered words keep the edits apart, so that the lists show where each one was.
    passage = "{text_of(numbers)} from{index}  \"'Yes.'\"\n\"'No.'\"\tto{index} "
    text.add(passage)
    size += wordsplit.split(passage).size()
  }

  var by_position = wordsplit.split(text), by_list = wordsplit.split(text)
  for splice in reverse splices { by_position.splice(splice.start, splice.end, splice.tokens) }
  by_list.set_tokens(by_position.tokens())
  expect by_list.join() == by_position.join()
}

test "case shows which tokens a whole list dropped" (numbers: List<u8>) {
  words: List<Text> = ["the", "The", "THE", "big", "BIG", "é", "É"]
  middle = numbers.map(number => pick(words, number) + pick(spaces[1..], number)).join("")
  var by_list = wordsplit.split("first {middle}and last"), by_position = copy by_list
  for at, token in reverse by_list.tokens() {
    if token is "the" | "THE" | "BIG" | "é" { by_position.remove(at) }
  }

  by_position.replace(by_position.size() - 1, each("last", "LAST", "final"))
  by_list.set_tokens(by_position.tokens())
  expect by_list.join() == by_position.join()
}
