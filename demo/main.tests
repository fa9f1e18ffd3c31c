test "the demo spells out contractions and drops fillers" {
  expect formal("\"I'm really sorry,\" she said.\n\n(We can't, and you really don't.)\n")
    == "\"I am sorry,\" she said.\n\n(We can not, and you do not.)\n"
}

// The README gives this as a limit.
test "the demo gets ain't wrong, and leaves some contractions alone" {
  expect formal("I ain't.") == "I ai not."
  expect formal("He's sure I'd say can’t or CAN'T.") == "He's sure I'd say can’t or CAN'T."
}
