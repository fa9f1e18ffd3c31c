import wordsplit

// The tokens of `text` with a list of abbreviations, and a | between each two.
fn tokens_with(text: Str, abbreviations: [Text]) -> Text {
  prose = wordsplit.split(text, abbreviations)
  expect prose.join() == text
  prose.tokens().join("|")
}

test "my abbreviations keep their periods, for that split alone" {
  text = "Ship to Apt. 4, Fresno, Calif. by noon."
  expect tokens_with(text, ["Apt.", "Calif."]) == "Ship|to|Apt.|4|,|Fresno|,|Calif.|by|noon|."

  usual = "Ship|to|Apt|.|4|,|Fresno|,|Calif|.|by|noon|."
  expect tokens_with(text, []) == usual
  expect wordsplit.split(text).tokens().join("|") == usual
}

test "split can still be passed as a function of the text alone" {
  texts: List<Text> = ["Apt. 4", "Dr. Lee"]
  expect texts.map(wordsplit.split).map(prose => prose.size()) == [3, 2]
}

test "an abbreviation has to match exactly, from a token's start to a token's end" {
  expect tokens_with("min. Min. admin. min... min.... min.5", ["min."])
    == "min.|Min|.|admin|.|min|...|min|....|min.5"
  expect tokens_with("int'l. int’l. éd. e\u{301}d. éd.\u{301}", ["int'l.", "éd."])
    == "int'l.|int’l|.|éd.|e\u{301}d|.|éd|.\u{301}"
}

test "a number may come before one of my abbreviations" {
  expect tokens_with("Bake 20 min. or 5min. more. Ask Min. Ask the admin. One min... Go", ["min."])
    == "Bake|20|min.|or|5min.|more|.|Ask|Min|.|Ask|the|admin|.|One|min|...|Go"
  expect tokens_with("1. 21. A5min. 5°C.", ["1.", "min.", "°C."]) == "1.|21|.|A5min|.|5|°C."
}

test "a hyphenated prefix may come before one of my abbreviations" {
  expect tokens_with("Dr. Lee (ex-Calif.) likes Calif.'s coast and left Calif.", ["Calif."])
    == "Dr.|Lee|(|ex-Calif.|)|likes|Calif.|'s|coast|and|left|Calif."
  expect tokens_with("an ex-Lt-Cdr. and ex-Dipl.-Ing.", ["Lt-Cdr.", "Dipl.-Ing."])
    == "an|ex-Lt-Cdr.|and|ex-Dipl.-Ing."
}

test "the same prefixes count for my abbreviations as for the built-in ones" {
  number = each("", "5", "2.5", "1/2", "1,000", "2–3", "5:30", "-5", ".5", "+5", "½", "x5", "5x")
  prefix = each("", "sub-", "a-b\u{2010}", "e\u{301}\u{2011}", "so--", "a_") + number
  expect tokens_with("{prefix}yd. on", ["yd."])
    == tokens_with("{prefix}ft. on", []).replace("ft", "yd")
}

test "a prefix doesn't count toward which of two abbreviations starts first" {
  expect tokens_with("ex-a/b/c", ["a/b/c", "ex-a/b"]) == "ex-a/b|/|c"
}

test "an abbreviation's prefix ends neither inside a dash, nor before a hyphen's accent" {
  expect tokens_with("so--x a-\u{301}b.", ["-x", "\u{301}b."]) == "so|--|x|a-\u{301}b|."
}

test "no part of an address is an abbreviation's prefix" {
  address = each("example.com/ex-Calif", "https://a.org/5Calif", "ann@ex-Calif", "#ex-Calif")
  expect tokens_with("See {address}.", ["Calif."]) == "See|{address}|."
}

test "the longer of two abbreviations wins, whatever the list's order and repeats" {
  var list: List<Text> = ["Dipl."]
  list.insert(each(0..2), "Ing.")
  list.insert(each(0..3), "Dipl.-Ing.")
  expect tokens_with("Dipl.-Ing. Ott met Ing. Roth.", each(list, list + list))
    == "Dipl.-Ing.|Ott|met|Ing.|Roth|."
}

test "the first of two abbreviations wins, and it needn't have a period or be English" {
  expect tokens_with("Send the 2e éd. c/o Ann, not c/o/s or c/on.", ["c/o", "o/s", "éd."])
    == "Send|the|2e|éd.|c/o|Ann|,|not|c/o|/|s|or|c|/|on|."
}

test "an abbreviation that loses, or that ends inside a token, hides no other" {
  expect tokens_with("a/b/c/d", ["a/b", "b/c/d", "c/d"]) == "a/b|/|c/d"
  expect tokens_with("Dipl.-Ingenieur", ["Dipl.-Ing", "Dipl."]) == "Dipl.|-|Ingenieur"
}

test "my list cuts no decimal, address or built-in abbreviation" {
  expect tokens_with("3.14 U.S.A. etc. example.com/c/o/s", ["3.", "U.S.", "etc", "c/o"])
    == "3.14|U.S.A.|etc.|example.com/c/o/s"
}

// That no token is empty or contains whitespace is a rule that must always hold.
test "an abbreviation with a space in it is cut only there" {
  expect tokens_with("8 fl. dr. or fl.\ndr.", ["fl. dr."]) == "8|fl.|dr.|or|fl|.|dr|."
  expect tokens_with("an Apt. here", ["", " ", " Apt.", "Apt. "]) == "an|Apt|.|here"
}

test "a text that's split with my abbreviations is edited and joined like any other" {
  var prose = wordsplit.split("See (Apt. 4)\nin Calif. today.", ["Apt.", "Calif."])
  prose.apply([:splice(2, 3, ["Apartment"]), :splice(6, 7, ["California"])])
  expect prose.join() == "See (Apartment 4)\nin California today."
}
