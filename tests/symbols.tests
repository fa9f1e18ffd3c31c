import wordsplit
import ./helpers/one_edit { inserted, removed, replaced, spliced }

test "a dash keeps the spacing that its author gave it" {
  dash = each("—", " — ", "--", " -- ", " - ", " – ", "/", " / ")
  expect replaced("cats{dash}dogs", 0, "mice") == "mice{dash}dogs"
  expect replaced("cats{dash}dogs", 2, "mice") == "cats{dash}mice"
  expect replaced("pre- and post-war", 2, "or") == "pre- or post-war"
}

test "a symbol keeps the side that its author put it on" {
  expect replaced("so **very** good", 2, "truly") == "so **truly** good"
  expect inserted("so **very** good", 1, "truly") == "so truly **very** good"
  expect replaced("2 * 3", 2, "4") == "2 * 4"
  expect replaced("costs $5 now", 2, "6") == "costs $6 now"
  expect replaced("costs 5 € now", 1, "6") == "costs 6 € now"
  expect replaced("at 5°C", 3, "F") == "at 5°F"
  expect replaced("Wait... ...what", 3, "who") == "Wait... ...who"
}

test "a symbol doesn't take a neighbor's clinging for its own" {
  expect removed("costs ($5", 1) == "costs $5"
  expect removed("costs—$5", 1) == "costs $5"
  expect replaced("5%, then", 2, "and") == "5% and then"
}

test "a mark takes over the spacing of one of its kind" {
  expect replaced("cats - dogs", 1, "—") == "cats — dogs"
  expect replaced("costs 5 € now", 2, "$") == "costs 5 $ now"
  expect replaced("cats, dogs", 1, "—") == "cats—dogs"
  expect spliced("5% 6", 1, 2, ["%", "&"]) == "5% & 6"
}

test "a new dash or symbol gets its usual spacing" {
  tight = each("—", "--", "/")
  expect inserted("a b", 1, tight) == "a{tight}b"
  loose = each("-", "–", "&", "+", "#", "$", "😀")
  expect inserted("a b", 1, loose) == "a {loose} b"
  trailing = each("...", "…", "%", "™")
  expect inserted("a b", 1, trailing) == "a{trailing} b"
}

test "a new sign clings to its number" {
  expect inserted("pay 5 now", 1, "$") == "pay $5 now"
  expect inserted("in 1999 .50", 2, "$") == "in 1999 $.50"
  expect inserted("pay 5 now", 2, "€") == "pay 5€ now"
  expect inserted("the 1 hit", 1, "#") == "the #1 hit"
  expect inserted("pages 5 9", 2, "–") == "pages 5–9"
}

test "a dash or a symbol doesn't pull two lines together" {
  expect inserted("Wait\n\nNext", 1, "—") == "Wait—\n\nNext"
  expect removed("a\nb😀 c", 1) == "a\n😀 c"
  expect replaced("- one\n- two", 1, "six") == "- six\n- two"
}

test "marks that look like closing ones in technical prose don't cling" {
  expect replaced("use .NET now", 0, "try") == "try .NET now"
  expect replaced("Run:\n```\nmake\n```\n", 3, "test") == "Run:\n```\ntest\n```\n"
}

test "a symbol doesn't take its side from a different sort of symbol" {
  expect spliced("up 5% now", 1, 3, ["by", "$", "6"]) == "up by $6 now"
  expect spliced("up by $5 now", 1, 4, ["10", "%"]) == "up 10% now"
}

test "a symbol keeps its side when tokens are spliced in before it" {
  expect spliced("so *very* good", 3, 4, ["!", "*"]) == "so *very!* good"
}

const phrases: List<Text> = ["$5", "by €6", "5%", "by 90°", "so...", "you & me", "2 + 2", "a—b"]

test "a phrase that's spliced over another keeps its symbol's usual spacing" {
  (before, after) = (each(phrases), each(phrases))
  end = 1 + wordsplit.split(before).size()
  expect spliced("up {before} now", 1, end, wordsplit.split(after).tokens()) == "up {after} now"
}

test "splicing a token in beside a mark is like inserting it" {
  (mark, added) = (each("*", "$", "%", "...", "-", "—"), each("x", "5", "!", "("))
  text = "a" + each("", " ") + mark + each(" b", "(b)")
  expect spliced(text, 1, 2, [added, mark]) == inserted(text, 1, added)
  expect spliced(text, 1, 2, [mark, added]) == inserted(text, 2, added)
}
