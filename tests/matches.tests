// The proofs say that a whole list keeps as many tokens as the diff library finds. This checks that
// it finds all that there are, against the textbook method.
import random
import unicode
import ../matching/kept { matches_of }

const vocabulary: List<Text> = ["\"", "'", ".", "a", "A", "é", "É", "cat"]

// Two of these never differ in more than the 500 tokens up to which the library is exact.
type Numbers = List<u8> where it.size <= 250

fn drawn_tokens(numbers: [u8]) -> List<Text> {
  numbers.map(number => vocabulary[Int(number) % vocabulary.size])
}

// The length of the longest common subsequence.
fn most_in_common(before: [Text], after: [Text]) -> Int {
  var row = List.filled(after.size + 1, 0)
  for old_token in before {
    var next: List<Int> = [0]
    for at, token in after {
      next.push(if token == old_token { row[at] + 1 } else { max(row[at + 1], next[at]) })
    }

    row = next
  }

  row[after.size]
}

fn expect_most_are_kept(before: [Text], after: [Text]) {
  (old_words, new_words) = (before.map(t => unicode.lower(t)), after.map(t => unicode.lower(t)))
  matches = matches_of(before, after)
  expect matches.all(kept => old_words[kept.before] == new_words[kept.after])
  expect matches.size == most_in_common(old_words, new_words)
}

test "a whole list keeps as many tokens as can be kept" (before: Numbers, after: Numbers) {
  expect_most_are_kept(drawn_tokens(before), drawn_tokens(after))
}

test "a whole list of 250 tokens keeps as many as can be kept" (seed: u64) {
  var rng = random.new(seed)
  before = List.filled_by(250, _ => u8(rng.below(256)))
  after = List.filled_by(250, _ => u8(rng.below(256)))
  expect_most_are_kept(drawn_tokens(before), drawn_tokens(after))
}
