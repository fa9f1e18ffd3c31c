import wordsplit

// The tokens of `text`, with a space between each two.
fn spaced_tokens(text: Str) -> Text { wordsplit.split(text).tokens().join(" ") }

test "every kind of whitespace separates tokens" {
  expect spaced_tokens(" one\ttwo\r\nthree\u{a0}four\u{2003}five\u{2028}six\n")
    == "one two three four five six"
}

test "a blank text has no tokens, and still comes back" {
  text = each("", " ", "\n\t\u{a0}")
  expect wordsplit.split(text).tokens().is_empty()
  expect wordsplit.split(text).join() == text
}

test "any text comes back exactly" (text: Text) { expect wordsplit.split(text).join() == text }

test "punctuation is split off" {
  expect spaced_tokens("Stop, please.") == "Stop , please ."
  expect spaced_tokens("(\"Why?!\") she asked; [sic]") == "( \" Why ? ! \" ) she asked ; [ sic ]"
  expect spaced_tokens("¿Qué? «Oui» a,b and/or") == "¿ Qué ? « Oui » a , b and / or"
  expect spaced_tokens("$5 is 10% of €50") == "$ 5 is 10 % of € 50"
}

test "a mark that's written by repeating a character is one token" {
  expect spaced_tokens("Wait...no--**yes**—ok") == "Wait ... no -- ** yes ** — ok"
}

test "a number stays whole" {
  number = each(
    "3.14",
    "1,000,000.50",
    "3,14",
    ".5",
    "-5",
    "+2.5",
    "-.5",
    "10:30",
    "1/2",
    "10–20",
    "1e-5",
    "1.5E+3",
    "1.5e−3",
    "0·05",
    "٣.٥e+3",
    "٣.١٤",
  )
  expect spaced_tokens("Say {number}.") == "Say {number} ."
  expect spaced_tokens("({number}), {number}, so") == "( {number} ) , {number} , so"
}

test "a number keeps its point and its sign after a mark that can't be closing anything" {
  expect spaced_tokens("*.5* '-5' so—.5 .25–.75 1/.5 a,-.5")
    == "* .5 * ' -5 ' so — .5 .25 – .75 1 / .5 a , -.5"
  expect spaced_tokens("*so*.5 dogs'-5") == "* so * . 5 dogs ' - 5"
}

test "a mark beside a number isn't always part of it" {
  expect spaced_tokens("In 1999, 5 left. 6 came") == "In 1999 , 5 left . 6 came"
  expect spaced_tokens("2+2 (a)-1 so...5 $.50") == "2 + 2 ( a ) - 1 so ... 5 $ .50"
}

test "a word keeps its inner marks" {
  word = each(
    "well-known",
    "o'clock",
    "O’Brien",
    "AT&T",
    "snake_case",
    "notes.txt",
    "v1.2.3",
    "co\u{ad}op",
  )
  expect spaced_tokens("'{word}'!") == "' {word} ' !"
}

test "a name keeps its leading period inside brackets or quotation marks" {
  expect spaced_tokens(`(.NET) a ".txt" file`) == `( .NET ) a " .txt " file`
  expect spaced_tokens(`"Stop".Then (go).Now`) == `" Stop " . Then ( go ) . Now`
}

test "a missing space doesn't make two sentences one word" {
  expect spaced_tokens("Stop.Then go") == "Stop . Then go"
}

test "what a person sees as one character isn't cut" {
  family = "👨\u{200d}👩\u{200d}👧"
  expect spaced_tokens("cafe\u{301}, {family}🇫🇷🇩🇪👍🏽!") == "cafe\u{301} , {family} 🇫🇷 🇩🇪 👍🏽 !"
}

test "an accent on a space is a token of its own" {
  expect wordsplit.split("a \u{301}b").tokens() == ["a", "\u{301}", "b"]
}

test "a contraction is split off" {
  expect spaced_tokens("Don't stop, please.") == "Do n't stop , please ."
  expect spaced_tokens("I'm, you're, he'd, we'll, they've, Ann's")
    == "I 'm , you 're , he 'd , we 'll , they 've , Ann 's"
  expect spaced_tokens("can't won’t ISN'T IT’S") == "ca n't wo n’t IS N'T IT ’S"
  expect spaced_tokens("shouldn't've mother-in-law's 1990's")
    == "should n't 've mother-in-law 's 1990 's"
}

test "a contraction that's already apart stays one token" {
  expect spaced_tokens("do n't , John 's , I 'd've") == "do n't , John 's , I 'd 've"
  expect spaced_tokens("Yahoo!'s") == "Yahoo ! 's"
}

test "a clipped word keeps its apostrophe" {
  expect spaced_tokens("'Tis the '90s, get ’em") == "'Tis the '90s , get ’em"
}

test "a quotation mark isn't taken for a contraction" {
  expect spaced_tokens("'so' 's' 'D major' 're-entry now' the dogs' bowls")
    == "' so ' ' s ' ' D major ' ' re-entry now ' the dogs ' bowls"
}

test "an abbreviation keeps its period" {
  abbreviation =
    each("Mr.", "DR.", "etc.", "Inc.", "e.g.", "U.S.A.", "5p.m.", "Ph.D.", "non-U.S.", "et al.")
  expect spaced_tokens("See {abbreviation} now") == "See {abbreviation} now"
  expect spaced_tokens("({abbreviation}), {abbreviation}, {abbreviation}")
    == "( {abbreviation} ) , {abbreviation} , {abbreviation}"
}

test "an abbreviation keeps its period after a time, any hyphen or a line break" {
  expect spaced_tokens("5:30p.m. non\u{2011}U.S. Lee et\nal. said")
    == "5:30p.m. non\u{2011}U.S. Lee et al. said"
}

test "an initial keeps its period" {
  expect spaced_tokens("J. R. R. Tolkien met É. Zola.") == "J. R. R. Tolkien met É. Zola ."
}

test "an abbreviation keeps its period after a number, in a citation and before a comma" {
  expect spaced_tokens("5ft. tall, Roe v. Wade, an LL.B. from")
    == "5ft. tall , Roe v. Wade , an LL.B. from"
  expect spaced_tokens("I. M. Pei, J.-P. Sartre, Lee, K., Calif., so")
    == "I. M. Pei , J. - P. Sartre , Lee , K. , Calif. , so"
}

test "a word with an inner period, an apostrophe or a number keeps a period before a comma" {
  expect spaced_tokens("the '90s., op.cit.; so") == "the '90s. , op.cit. ; so"
  expect spaced_tokens("Ann Lee, Psy.D., spoke.") == "Ann Lee , Psy.D. , spoke ."
  expect spaced_tokens("Lee, Psy.D., M.Eng.; of Acme Int'l., spoke 5min., on 5Dec. at noon.")
    == "Lee , Psy.D. , M.Eng. ; of Acme Int'l. , spoke 5min. , on 5Dec. at noon ."
}

test "a bare number, an address and an ending don't take a period before a comma" {
  expect spaced_tokens("See 3.5., www.a.com., ann@a.com.; or don't., in 5ms. Go")
    == "See 3.5 . , www.a.com . , ann@a.com . ; or do n't . , in 5ms . Go"
  expect spaced_tokens("a.com., example.net.; bbc.co.uk.,")
    == "a.com . , example.net . ; bbc.co.uk . ,"
}

test "an ordinal in capitals isn't a number before St. or Rd." {
  expect spaced_tokens("MAY 21ST. JUNE 3RD. 21St. 5RD.") == "MAY 21ST . JUNE 3RD . 21St. 5RD."
}

test "a word that ends like et doesn't make an abbreviation of Al" {
  expect spaced_tokens("I met Al.") == "I met Al ."
}

test "some words are abbreviations only before a number" {
  expect spaced_tokens("See No. 5, fig. 2, Jan. 7. No. Ask Jan.")
    == "See No. 5 , fig. 2 , Jan. 7 . No . Ask Jan ."
}

test "an ordinary word doesn't keep a period" {
  word = each("I", "1st", "ms", "Al", "3.5", "example.com", "a")
  expect spaced_tokens("{word}. Next") == "{word} . Next"
  expect spaced_tokens("Try plan B.") == "Try plan B ."
}

test "a capital letter between two sentences is taken for an initial" {
  expect spaced_tokens("Try plan B. Then go.") == "Try plan B. Then go ."
}

test "an abbreviation is parted from what follows it" {
  expect spaced_tokens("the U.S.'s, Mr.Smith, etc... etc....")
    == "the U.S. 's , Mr. Smith , etc ... etc. ..."
}

test "an address stays whole" {
  address = each(
    "ann@example.com",
    "Ann.O'Neil+news@mail.Example.co.uk",
    "o’neil@example.com",
    "em@example.com",
    "zoë_@xn--bcher-kva.example",
    "mailto:ann@example.com?subject=Hi",
    "https://example.com/a,b/?q=1&r=%20#top",
    "https://example.org/wiki/Mercury_(planet)",
    "https://example.org/wiki/McDonald's",
    "git+ssh://git@example.com:22/repo.git",
    "http://[::1]:80/",
    "www.Example.com",
    "example.com",
    "example.com/about?x=1",
    "example.com:8080",
    "192.0.2.1:80/status",
    "a@my--host.com",
    "R&D@example.com",
    "+15550100@example.com",
    "https://example.org/wiki/Michelson–Morley_experiment",
    "https://example.org/wiki/People’s_Park",
    "my_site.example.com/a?b=1",
    "example.com#/about",
    "example.Com",
    "EXAMPLE.COM/ABOUT",
    "xn--bcher-kva.example",
    "@ann-lee",
    "@ann@social.example",
    "@ann_lee",
    "#news",
  )

  expect spaced_tokens("See {address}.") == "See {address} ."
  expect spaced_tokens("({address}), \"{address}\" <{address}> '{address}'?!")
    == "( {address} ) , \" {address} \" < {address} > ' {address} ' ? !"
  expect spaced_tokens("so...{address}—yes") == "so ... {address} — yes"
}

test "a host with no scheme isn't an address if its domain has a capital, or is rare" {
  expect spaced_tokens("ASP.NET/Java, example.Net or shop.xyz., too")
    == "ASP.NET / Java , example . Net or shop.xyz. , too"
}

test "a mailbox has at most 64 characters" {
  (longest, too_long) = ("a".repeat(64), "a".repeat(65))
  expect spaced_tokens("{longest}@example.com") == "{longest}@example.com"
  expect spaced_tokens("{too_long}@example.com") == "{too_long} @ example.com"
}

test "what follows an e-mail address is split off" {
  expect spaced_tokens("ann@example.com's ann@example.com--yes")
    == "ann@example.com 's ann@example.com -- yes"
}

test "prose that's a little like an address is still split" {
  expect spaced_tokens("meet @ 5, #1, C# a.m./p.m. 1.5/day note:this")
    == "meet @ 5 , # 1 , C # a.m. / p.m. 1.5 / day note : this"
}
