// Draws decimals, abbreviations and addresses, puts them among drawn marks and words, and checks
// that each is one token. The lists here are written out, so that they don't follow the code's.
import random { Rng }
import unicode
import wordsplit

const tries = 20

// Draws one of the choices that `|` separates.
fn one_of(edit rng: Rng, choices: Str) -> Text {
  rng.choice(choices.split('|').map(choice => copy choice)) else panic("a split is never empty")
}

// Draws from `fewest` to `most` of the choices, and runs them together.
fn run_of(edit rng: Rng, fewest: Size, most: Size, choices: Str) -> Text {
  List.filled_by(fewest + rng.below(most - fewest + 1), _ => one_of(edit rng, choices)).join("")
}

const words = "see|I|Then|café|don't|well-known"
const spaces = " | |  |\n|\t|\u{a0}"
const opening_marks = "(|[|\{|<|\"|'|“|‘|«|¿|*|**|_|`"
const closing_marks = ")|]|}|>|\"|'|”|’|»|*|`|,|;|:|!|?|…"

// These marks may stand between two words with no space.
const dividers = "—|–|--|…|/|,|;|:|(|[|\""

fn prose(edit rng: Rng) -> Text {
  run_of(edit rng, 0, 4, "{words}|{spaces}|{opening_marks}|{closing_marks}|.|-|5")
}

fn text_before(edit rng: Rng) -> Text {
  start = if rng.chance(0.2) { "" } else { prose(edit rng) + one_of(edit rng, spaces) }
  word = if rng.chance(0.5) { "" } else { one_of(edit rng, words) + one_of(edit rng, dividers) }
  start + word + run_of(edit rng, 0, 2, opening_marks)
}

// `endings` are what may come first, besides the marks that can follow anything.
fn text_after(edit rng: Rng, endings: Str) -> Text {
  marks = if rng.chance(0.5) { one_of(edit rng, endings) } else { "" }
  rest = if rng.chance(0.2) { "" } else { one_of(edit rng, spaces) + prose(edit rng) }
  marks + run_of(edit rng, 0, 2, closing_marks) + rest
}

fn tokens_of(text: Str) -> List<Text> { wordsplit.split(text).tokens() }

// Expects `token` to be one token, and not to change how the text before it is cut.
fn expect_whole(before: Str, token: Str, after: Str) {
  expected = tokens_of(before) + [token]
  expect tokens_of(before + token + after).first_items(expected.size) == expected
}

fn decimal(edit rng: Rng) -> Text {
  digits = if rng.chance(0.9) { "0|1|5|9" } else { "٠|٣|५" }
  whole = if rng.chance(0.3) {
    ""
  } else {
    run_of(edit rng, 1, 3, digits) + run_of(edit rng, 0, 2, ",000|,250")
  }

  point = if whole == "" { "." } else { one_of(edit rng, ".|.|,|·|٫|．") }
  whole + point + run_of(edit rng, 1, 4, digits) + one_of(edit rng, "|||e5|e-10|e−3|E+3|kg")
}

// Whether a unit follows one of the kinds of number that may come before an abbreviation.
fn is_number_and_unit(text: Str) -> Bool {
  number = text.trim_prefix("-").strip_suffix("kg") else return false
  number[0].is_digit() and number.bytes.all(byte => byte is '0'..='9' | '.' | ',')
}

test "a decimal stays whole" (seed: u64) {
  var rng = random.new(seed)
  for _ in 0..tries {
    before = text_before(edit rng) + one_of(edit rng, "|||$|€|=|~")
    sign = if before.ends_with("-") { "" } else { one_of(edit rng, "|||-|+|−") }
    after = text_after(edit rng, ".|...|%|°C|_|'s|—so|--so|/day|,so|.Then")
    number = sign + decimal(edit rng)
    if is_number_and_unit(number) and (after.starts_with(".,") or after.starts_with(".;")) {
      expect_whole(before, number + ".", after[1..])
    } else {
      expect_whole(before, number, after)
    }
  }
}

const in_any_case = "approx|assn|ave|blvd|bros|cf|corp|dept|esp|etc|ft|govt|ibid|inc|lb|lbs|ltd"
  + "|misc|oz|tbsp|tsp|univ|viz|vs|B.Sc|M.Sc|Ph.D|B.Ed|M.Ed|Ed.D|LL.B|LL.M|LL.D|M.Phil|D.Phil"

const with_a_capital = "Adm|Capt|Cmdr|Co|Col|Cpl|Dr|Esq|Fr|Gen|Gov|Hon|Jr|Lt|Maj|Messrs|Mme|Mr|Mrs"
  + "|Ms|Mt|Mx|Pres|Prof|Rd|Rep|Rev|Sen|Sgt|Sr|St|Feb|Apr|Aug|Sep|Sept|Oct|Nov|Dec|Mon|Tue|Tues"
  + "|Thu|Thur|Thurs|Fri"

const before_a_number =
  "art|ca|Ch|chap|ed|eq|ext|Fig|figs|No|nos|op|p|para|pp|sec|tel|Vol|vols" + "|Jan|Mar|Jun|Jul"

const leading_numbers = "5|20|2.5|1/2|1,000|2–3|5:30"

fn abbreviation(edit rng: Rng) -> Text {
  word = match rng.below(5) {
    0 => one_of(edit rng, "|||{leading_numbers}") + one_of(edit rng, in_any_case) + "."
    1 => one_of(edit rng, "|||{leading_numbers}") + one_of(edit rng, with_a_capital) + "."
    2 => run_of(edit rng, 2, 4, "a.|d.|e.|m.|s.|é.")
    3 => one_of(edit rng, "5|2.5|1/2|1,000|2–3") + one_of(edit rng, "ft.|lb.|lbs.|oz.|tbsp.|tsp.")
    else => one_of(edit rng, "5|11|5:30|5.30|9–5") + one_of(edit rng, "a.m.|p.m.")
  }

  prefix = one_of(edit rng, "|||non-|ex\u{2010}|pro\u{2011}")
  prefix + if rng.chance(0.3) { unicode.upper(word) } else { word }
}

test "an abbreviation stays whole" (seed: u64) {
  var rng = random.new(seed)
  for _ in 0..tries {
    after = text_after(edit rng, ".|...|_|'s|’s|—so|--so|-led|/so|,so")
    expect_whole(text_before(edit rng), abbreviation(edit rng), after)
  }
}

// An initial does change how an "I." just before it is cut, as in "I. M. Pei".
fn expect_initial(before: Str, initial: Str, after: Str) {
  var expected = tokens_of(before)
  if expected.last_items(2) == ["I", "."]
      and unicode.trim(before).ends_with("I.")
      and not after.starts_with("-") {
    expected.replace_range(expected.size - 2, expected.size, ["I."])
  }

  expected.push(initial)
  expect tokens_of(before + initial + after).first_items(expected.size) == expected
}

test "an abbreviation that depends on its neighbor stays whole" (seed: u64) {
  var rng = random.new(seed)
  for _ in 0..tries {
    (before, after) = (text_before(edit rng), text_after(edit rng, "|'s"))
    space = one_of(edit rng, spaces)
    expect_whole(before, one_of(edit rng, before_a_number) + ".", "{space}12{after}")
    expect_initial(before, one_of(edit rng, "A.|D.|J.|M.|S.|É."), "{space}Lee{after}")
    expect_whole("{before}et{space}", "al.", after)
    expect_whole(before, "v.", "{space}Lee{after}")
    expect_initial(before, one_of(edit rng, "I.|J.|É."), one_of(edit rng, "{space}|-") + "M. Lee")
    unlisted = run_of(edit rng, 1, 6, "a|C|I|é|n") + "."
    expect_whole(before, unlisted, one_of(edit rng, ",|;") + after)
  }
}

test "any word keeps a period before a comma or a semicolon" (seed: u64) {
  var rng = random.new(seed)
  for _ in 0..tries {
    word = one_of(edit rng, "|||non-|ex\u{2010}")
      + one_of(edit rng, "|||{leading_numbers}")
      + one_of(edit rng, "M|Psy|Int|op|sq|é")
      + run_of(edit rng, 0, 2, ".D|.D.Sc|.cit|.ft|.é|'l|’l|'n")
    after = one_of(edit rng, ",|;") + text_after(edit rng, "|so")
    expect_whole(text_before(edit rng), word + ".", after)
  }
}

test "a number, an address or a contraction takes no period before a comma" (seed: u64) {
  var rng = random.new(seed)
  for _ in 0..tries {
    text = text_before(edit rng) + match rng.below(5) {
      0 => one_of(edit rng, "{leading_numbers}|-5|.5|1e5|1.5E+3|192.0.2.1|5'10|٣.٥")
      1 => link(edit rng)
      2 => unicode.lower(name(edit rng, "|.|-")) + one_of(edit rng, ".com|.COM|.net|.gov|.io|.de")
      3 => one_of(edit rng, "ann@{host(edit rng)}|@ann.lee|#news")
      else => one_of(edit rng, "do|Int'l|Psy.D|U.S.|5min") + one_of(edit rng, "n't|'s|’LL|'d've")
    }

    mark = one_of(edit rng, ",|;")
    expect tokens_of("{text}.{mark} so") == tokens_of(text) + [".", mark, "so"]
  }
}

test "a plain word's period is a token, whatever word comes before" (seed: u64) {
  var rng = random.new(seed)
  for _ in 0..tries {
    before = text_before(edit rng) + "q" + run_of(edit rng, 0, 3, "e|t|et|v") + " "
    word = one_of(edit rng, "Al|al|I|1st|5V|so{one_of(edit rng, with_a_capital)}|left|so")
    expect_whole(before + word, ".", one_of(edit rng, "| Then| U.S. law|)|\""))
  }
}

// Several of these are also endings, clipped words or abbreviations.
const name_parts = "ann|Lee|zoë|7|s|d|re|em|tis|90s|dr|etc"

fn name(edit rng: Rng, separators: Str) -> Text {
  var text = one_of(edit rng, name_parts)
  for _ in 0..rng.below(3) {
    text += one_of(edit rng, separators) + one_of(edit rng, name_parts)
  }

  text
}

fn host(edit rng: Rng) -> Text {
  name(edit rng, "|.|-|_|.xn--") + one_of(edit rng, ".com|.org|.co.uk|.example")
}

fn path(edit rng: Rng) -> Text {
  parts =
    "{name_parts}|/|/|.|,|;|:|!|?|'|-|--|_|=|&|%20|#|~|+|@|(a)|[0]" + "|a–b|l·l|ン・レ|O’Neil|e’s_"
  one_of(edit rng, "/|:8080/|?q=|#a|#/")
    + run_of(edit rng, 0, 6, parts)
    + one_of(edit rng, "a|5|/|=|(b)")
}

fn link(edit rng: Rng) -> Text {
  start = one_of(edit rng, "http://|https://|HTTPS://|git+ssh://ann@|www.|WWW.|mailto:ann@|")
  if start != "" {
    return start + host(edit rng) + if rng.chance(0.7) { path(edit rng) } else { "" }
  }

  if rng.chance(0.3) { return unicode.lower(host(edit rng)) }
  if rng.chance(0.3) {
    domain = one_of(edit rng, ".Com|.COM|.Org|.EDU")
    return name(edit rng, "|.|-") + domain + if rng.chance(0.5) { path(edit rng) } else { "" }
  }

  (if rng.chance(0.2) { "192.0.2.1" } else { host(edit rng) }) + path(edit rng)
}

test "an e-mail address stays whole" (seed: u64) {
  var rng = random.new(seed)
  for _ in 0..tries {
    mailbox = one_of(edit rng, "|||+1") + name(edit rng, "|.|-|_|+|%|&|'|’")
    address = mailbox + one_of(edit rng, "@|@|@my--|@r3---") + host(edit rng)
    after = text_after(edit rng, ".|...|_|'s|’s|—so|--so|/so|,so|...so")
    expect_whole(text_before(edit rng), address, after)
  }
}

test "a web address stays whole" (seed: u64) {
  var rng = random.new(seed)
  for _ in 0..tries {
    after = text_after(edit rng, ".|...|’s|—so|…so|)so|\"so")
    expect_whole(text_before(edit rng), link(edit rng), after)
  }
}

test "a name or a tag stays whole" (seed: u64) {
  var rng = random.new(seed)
  for _ in 0..tries {
    tag = one_of(edit rng, "@|#")
      + one_of(edit rng, "a|É")
      + unicode.lower(name(edit rng, "|_|-|.|@"))
      + one_of(edit rng, "|Lee|_Lee")
    after = text_after(edit rng, ".|...|'s|’s|—so|--so|/so|,so")
    expect_whole(text_before(edit rng), tag, after)
  }
}

test "a name with a leading period stays whole" (seed: u64) {
  var rng = random.new(seed)
  for _ in 0..tries {
    before = prose(edit rng) + one_of(edit rng, spaces) + run_of(edit rng, 0, 3, opening_marks)
    expect_whole(before, one_of(edit rng, ".NET|.txt|.tar.gz"), text_after(edit rng, ".|'s|—so"))
  }
}
