import unicode
import wordsplit
import ./helpers/one_edit { inserted, removed, replaced, spliced }

test "a word beside an edit gets a space on each side" {
  expect inserted("Don't stop.", 2, "ever") == "Don't ever stop."
  expect removed("a big dog", 1) == "a dog"
  expect replaced("Don't stop.", 1, "not") == "Do not stop."
  expect removed("one,two", 1) == "one two"
}

test "a closing mark clings to the left" {
  mark = each(
    ".",
    ",",
    ";",
    ":",
    "!",
    "?",
    "?!",
    "‼",
    ")",
    "]",
    "}",
    "。",
    "）",
    "n't",
    "N’T",
    "'s",
    "’ll",
  )
  expect inserted("one two", 1, mark) == "one{mark} two"
  expect replaced("one {mark} two", 0, "six").starts_with("six{mark.first_chars(1)}")
}

test "an opening mark clings to the right" {
  mark = each("(", "[", "\{", "¿", "¡", "「")
  expect inserted("one two", 1, mark) == "one {mark}two"
  expect replaced("one {mark} two", 2, "six") == "one {mark}six"
}

test "spacing changes only next to an edit" {
  expect replaced("a  b ,c  d\te ( f", 4, "x") == "a  b ,c x e ( f"
  expect spliced("a  b  c", 1, 2, ["b", "x"]) == "a  b x c"
}

test "an edit that's undone, or changes nothing, leaves the spacing alone" {
  var prose = wordsplit.split("a  b ,c")
  prose.replace(1, "b")
  prose.replace(2, ";")
  prose.replace(2, ",")
  prose.insert(1, "x")
  prose.remove(1)
  expect prose.join() == "a  b ,c"
}

test "the whitespace at the ends of the text stays" {
  expect inserted("  b\n", 0, "a") == "  a b\n"
  expect inserted("  a\n", 1, ".") == "  a.\n"
  expect removed("  a b\n", 0) == "  b\n"
  expect removed("  a\n", 0) == "  \n"
  expect inserted("\n", 0, "a") == "a\n"
}

test "a refused edit changes nothing" {
  var prose = wordsplit.split("a  b")
  outside = each(-1, 3, Int.min_value(), Int.max_value())
  expect prose.insert(outside, "x") fails :out_of_range
  expect prose.replace(outside, "x") fails :out_of_range
  expect prose.remove(outside) fails :out_of_range
  expect prose.remove(2) fails :out_of_range
  expect prose.splice(1, 0, []) fails :out_of_range
  expect prose.insert(0, "") fails :empty_token
  expect prose.replace(0, "x\u{a0}y") fails :whitespace_in_token("x\u{a0}y")
  expect prose.splice(0, 1, ["x", "\n"]) fails :whitespace_in_token("\n")
  expect prose.join() == "a  b" and prose.size() == 2
  expect prose.get(1) == "b" and prose.get(outside) is none
}

fn refusal_of(change: fn() fails wordsplit.EditError) -> Text {
  change() catch error { return "{error}" }
  "no refusal"
}

test "a refused edit says what was wrong with it" {
  var prose = wordsplit.split("a b")
  expect refusal_of(() => prose.remove(2)) == "the position is outside the tokens"
  expect refusal_of(() => prose.replace(0, "")) == "a token can't be empty"
  expect refusal_of(() => prose.insert(0, "x y")) == `the token "x y" contains whitespace`
}

test "a bracket that was written against a word stays against its replacement" {
  expect replaced("the author(s)", 1, "writer") == "the writer(s)"
  expect replaced("the author (s)", 1, "writer") == "the writer (s)"
  expect replaced("the author(s)", 2, "[") == "the author[s)"
  expect replaced("a+(b)", 1, "plus") == "a plus (b)"
  expect removed("the author(s)", 1) == "the (s)"
  expect inserted("the author(s)", 2, "list") == "the author list (s)"
}

test "every variant of an ASCII closing mark clings to the left too" {
  for code in 0..0x10000 {
    c = Char.of(u32(code)) else continue
    if unicode.nfkc("{c}") is "." | "," | ";" | ":" | "!" | "?" | "!!" | "??" | "?!" | "!?" {
      expect inserted("one two", 1, "{c}") == "one{c} two"
    }
  }
}
