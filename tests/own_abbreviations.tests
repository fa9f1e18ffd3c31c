import wordsplit

fn cut(text: Str, abbreviations: [Text]) -> Text {
  prose = wordsplit.split(text, abbreviations)
  expect prose.join() == text
  prose.tokens().join("|")
}

test "my abbreviations keep their periods, for that split alone" {
  text = "Ship to Apt. 4, Fresno, Calif. by noon."
  expect cut(text, ["Apt.", "Calif."]) == "Ship|to|Apt.|4|,|Fresno|,|Calif.|by|noon|."

  usual = "Ship|to|Apt|.|4|,|Fresno|,|Calif|.|by|noon|."
  expect cut(text, []) == usual
  expect wordsplit.split(text).tokens().join("|") == usual
}

test "split can still be passed as a function of the text alone" {
  texts: List<Text> = ["Apt. 4", "Dr. Lee"]
  expect texts.map(wordsplit.split).map(prose => prose.size()) == [3, 2]
}

test "an abbreviation has to match exactly, from a token's start to a token's end" {
  expect cut("min. Min. admin. min... min.... min.5", ["min."])
    == "min.|Min|.|admin|.|min|...|min|....|min.5"
  expect cut("int'l. int’l. éd. e\u{301}d. éd.\u{301}", ["int'l.", "éd."])
    == "int'l.|int’l|.|éd.|e\u{301}d|.|éd|.\u{301}"
}

test "the longer wins, whatever the list's order and repeats" {
  var list: List<Text> = ["Dipl."]
  list.insert(each(0..2), "Ing.")
  list.insert(each(0..3), "Dipl.-Ing.")
  expect cut("Dipl.-Ing. Ott met Ing. Roth.", each(list, list + list))
    == "Dipl.-Ing.|Ott|met|Ing.|Roth|."
}

test "the first wins, and it needn't have a period or be English" {
  expect cut("Send the 2e éd. c/o Ann, not c/o/s or c/on.", ["c/o", "o/s", "éd."])
    == "Send|the|2e|éd.|c/o|Ann|,|not|c/o|/|s|or|c|/|on|."
}

test "one that loses, or that ends inside a token, hides no other" {
  expect cut("a/b/c/d", ["a/b", "b/c/d", "c/d"]) == "a/b|/|c/d"
  expect cut("Dipl.-Ingenieur", ["Dipl.-Ing", "Dipl."]) == "Dipl.|-|Ingenieur"
}

test "my list cuts no decimal, address or built-in abbreviation" {
  expect cut("3.14 U.S.A. etc. example.com/c/o/s", ["3.", "U.S.", "etc", "c/o"])
    == "3.14|U.S.A.|etc.|example.com/c/o/s"
}

// That no token is empty or contains whitespace is a rule that must always hold.
test "one with a space in it is cut only there" {
  expect cut("8 fl. dr. or fl.\ndr.", ["fl. dr."]) == "8|fl.|dr.|or|fl|.|dr|."
  expect cut("an Apt. here", ["", " ", " Apt.", "Apt. "]) == "an|Apt|.|here"
}

test "the result is edited and joined like any other" {
  var prose = wordsplit.split("See (Apt. 4)\nin Calif. today.", ["Apt.", "Calif."])
  prose.apply([:splice(2, 3, ["Apartment"]), :splice(6, 7, ["California"])])
  expect prose.join() == "See (Apartment 4)\nin California today."
}
