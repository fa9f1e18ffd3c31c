import wordsplit
import ./helpers/drawing { new_tokens, pick, prose_of }
import ./helpers/one_edit { spliced }

test "a token such as [...] stays apart from the next word" {
  mark = each("[...]", "[…]", "(?)", "(!)")
  expect spliced("He said a lot and left.", 2, 4, [mark]) == "He said {mark} and left."
  expect spliced("He said a lot\n\nThen he left.", 2, 4, [mark])
    == "He said {mark}\n\nThen he left."
  expect spliced("He said a lot.", 2, 4, [mark]) == "He said {mark}."
  expect wordsplit.join(["He", "said", mark, "and", "left", "."]) == "He said {mark} and left."
}

test "a listed token such as [...] stays apart from the next word, but touches its own" {
  var prose = wordsplit.split("Born 1820(?) in [...]\n\nThen he left.", ["[...]", "(?)"])
  prose.replace(1, "1821")
  prose.replace(5, "So")
  expect prose.join() == "Born 1821(?) in [...]\n\nSo he left."
}

test "a token such as [...] stays apart from the word that it's moved after" {
  var prose = wordsplit.split("He said a lot and left.")
  prose.splice(2, 4, ["[...]"])
  prose.apply([:move_after(2, 3, 4)])
  expect prose.join() == "He said and left [...]."
}

const bracketed: List<Text> = ["[...]", "[…]", "(?)", "(!?)", "()", "\{*}", "（？）", "(—]"]

// Expects the token at `at` to be spaced as its marks are in `apart`, where each is a token.
fn expect_as_apart(whole: wordsplit.Prose, apart: wordsplit.Prose, at: Int) {
  spaces = apart.spaces()
  expect whole.spaces() == spaces[..at + 1] + spaces[at + 1 + apart.size() - whole.size()..]
}

test "a new token such as [...] is spaced as its brackets would be, wherever it's put" (
  numbers: List<u8>,
  position: u8,
) {
  mark = each(bracketed)
  var whole = wordsplit.split(prose_of(numbers).replace("\n", " ")), apart = copy whole
  at = Int(position) % (whole.size() + 1)
  whole.insert(at, mark)
  apart.splice(at, at, wordsplit.split(mark).tokens())
  expect_as_apart(whole, apart, at)

  // With no original, the quotation marks are new and get paired. What's inside the token has no
  // say in that, so here it's compared with its brackets around a word.
  chars = mark.char_list()
  (opening, closing) = ("{chars[0]}", "{chars[chars.size - 1]}")
  var around_a_word = whole.tokens()
  around_a_word.replace_range(at, at + 1, [opening, "inside", closing])
  expect wordsplit.join(whole.tokens())
    == wordsplit.join(around_a_word).replace("{opening}inside{closing}", mark)
}

// The README gives this as a limit.
test "a token such as (?) doesn't count as bare punctuation between two new marks" {
  start: List<Text> = [",", "cats", "cats", "\"", "n't"]
  expect wordsplit.join(start + ["(?)", "\""]) == `, cats cats"n't (?)"`
  expect wordsplit.join(start + ["(", "?", ")", "\""]) == `, cats cats "n't (?)"`
  expect wordsplit.join(["say", "\"", "?", "(?)", "\"", "now"]) == `say"? (?) "now`
}

test "a listed token such as [...] is spaced as its brackets would be, beside any edit" (
  draws: [u8; 7],
) {
  mark = pick(bracketed, draws[0])
  spaces: List<Text> = ["", " ", "\n\n"]
  before = "so " + pick(new_tokens, draws[1]) + pick(spaces, draws[2])
  text = before + mark + pick(spaces, draws[3]) + pick(new_tokens, draws[4]) + " on"
  var whole = wordsplit.split(text, [mark]), apart = wordsplit.split(text)
  at = wordsplit.split(before).size()
  (left, right) = (pick(new_tokens, draws[5]), pick(new_tokens, draws[6]))
  if each(false, true) {
    whole.replace(at - 1, left)
    apart.replace(at - 1, left)
  } else {
    whole.replace(at + 1, right)
    apart.replace(at + wordsplit.split(mark).size(), right)
  }

  expect_as_apart(whole, apart, at)
}

test "a token such as (?) and an opening bracket take over each other's touch on a word" {
  expect spliced("the author(s) book", 2, 5, ["(?)"]) == "the author(?) book"

  var prose = wordsplit.split("in 1820(?) or so", ["(?)"])
  prose.splice(2, 3, ["(", "ish", ")"])
  expect prose.join() == "in 1820(ish) or so"
}
