test "the demo spells out contractions and drops fillers" {
  expect formal("\"I'm really sorry,\" she said.\n\n(We can't, and you really don't.)\n")
    == "\"I am sorry,\" she said.\n\n(We can not, and you do not.)\n"
}
