// The examples under "Limits" in README.md that no other test has. These are today's answers, and
// not the right ones, so whoever mends one should take it out of both places.
import wordsplit
import ./helpers/one_edit { applied, removed, replaced }

fn with_bars(text: Str, abbreviations: [Text] = []) -> Text {
  wordsplit.split(text, abbreviations).tokens().join("|")
}

fn joined_afresh(text: Str) -> Text { wordsplit.join(wordsplit.split(text).tokens()) }

// Hands back the tokens of `edited` as a whole list.
fn by_whole_list(text: Str, edited: Str) -> Text {
  var prose = wordsplit.split(text)
  prose.set_tokens(wordsplit.split(edited).tokens())
  prose.join()
}

test "limit: some addresses take in too much, and some are cut" {
  expect with_bars("www.example.com's") == "www.example.com's"
  expect with_bars("www.a.com,www.b.com") == "www.a.com,www.b.com"
  expect with_bars("_www.a.com_") == "_|www.a.com_"
  expect with_bars("https://shop.com/men’s-shoes") == "https://shop.com/men|’|s-shoes"
  expect with_bars("7,123456@qq.com") == "7,123456|@|qq.com"
}

test "limit: a listed abbreviation can lose its period, or take a full stop" {
  expect with_bars("Calif.. .5min. l'éd.", ["Calif.", "min.", "éd."]) == "Calif|..|.5min|.|l'éd|."
  expect with_bars("check-in. 1990s.", ["in.", "s."]) == "check-in.|1990s."
}

test "limit: a listed abbreviation that ends in a symbol is spaced as a word" {
  var prose = wordsplit.split("US$5", ["US$"])
  prose.replace(1, "6")
  expect prose.join() == "US$ 6"
}

test "limit: whatever looks like an opening or closing mark clings, even across paragraphs" {
  expect removed("One.\n\nHowever, it is.", 2) == "One., it is."
  expect replaced("Sad :(\n\nHe left.", 3, "She") == "Sad :(She left."
  expect replaced("Run ./configure", 0, "Try") == "Try./configure"
}

test "limit: an edit can lose a tab or an indentation" {
  expect replaced("1\t2\t3", 1, "5") == "1 5 3"
  expect applied("Shop:\n  eggs\n  milk\n  tea\nDone", [:move_before(4, 5, 2)])
    == "Shop:\n  tea\neggs\n  milk\nDone"
}

test "limit: a dash or a sign can be spaced wrongly beside an edit" {
  expect replaced("**wait--**", 2, "—") == "**wait— **"
  expect removed("It costs $5 now", 3) == "It costs $now"
}

test "limit: a quotation of punctuation turns another new pair in its paragraph" {
  edits: List<wordsplit.Edit> = [
    :splice(1, 2, ["\"", "?", "\""]),
    :splice(6, 7, ["\"", "quit", "\""]),
  ]
  expect applied("Type ? for help, or quit to stop.", edits)
    == `Type"? "for help, or" quit "to stop.`
}

test "limit: a German closing mark after an emoji turns around within a line" {
  expect replaced("„Hallo 😀“ sagte", 4, "rief") == "„Hallo 😀“rief"
}

test "limit: tokens with no original lose what only the spacing showed" {
  expect joined_afresh("The dogs' bowls and the cats' toys") == "The dogs 'bowls and the cats' toys"
  expect joined_afresh(`A 12" pipe is "big" here.`) == `A 12 "pipe is" big "here.`
  expect joined_afresh("It was ’99") == "It was’ 99"
  expect joined_afresh("U.S.-based") == "U.S. - based"
}

test "limit: a whole list can move a line break or turn a mark" {
  expect by_whole_list("Chapter 1\n\n2 men came.", "Chapter 2 3 men came.")
    == "Chapter\n\n2 3 men came."
  expect by_whole_list(`A "big" dog.`, `A big "dog".`) == `A big" dog".`
  expect by_whole_list("`a` `b` `c`", "`a` b `c`") == "`a` b` c`"
}
