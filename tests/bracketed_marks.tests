import wordsplit
import ./edits { spliced }

test "a token such as [...] stays apart from the next word" {
  mark = each("[...]", "[…]", "(?)", "(!)")
  expect spliced("He said a lot and left.", 2, 4, [mark]) == "He said {mark} and left."
  expect spliced("He said a lot\n\nThen he left.", 2, 4, [mark])
    == "He said {mark}\n\nThen he left."
  expect spliced("He said a lot.", 2, 4, [mark]) == "He said {mark}."
  expect wordsplit.join(["He", "said", mark, "and", "left", "."]) == "He said {mark} and left."
}

test "so does one from my list of abbreviations, which goes on touching its own word" {
  var prose = wordsplit.split("Born 1820(?) in [...]\n\nThen he left.", ["[...]", "(?)"])
  prose.replace(1, "1821")
  prose.replace(5, "So")
  expect prose.join() == "Born 1821(?) in [...]\n\nSo he left."
}
