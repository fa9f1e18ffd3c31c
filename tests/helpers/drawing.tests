// Helpers that turn generated numbers into tokens and prose.

// Texts are built from these, run together, so that the rules for splitting collide.
const fragments = split_at_bars(" | | |  |\n|\n\n|\t|\u{a0}|cats|Dr|I|é|3|50|n't|'s|http://|www.")
  + split_at_bars(".|,|!|:|(|)|[|\"|'|“|’|-|—|/|*|$|%|@|#|\u{301}|\u{200d}|😀")

pub const words: List<Text> = ["cats", "Dr.", "é", "3.5"]
pub const opening: List<Text> = ["(", "[", "¿"]
pub const closing: List<Text> = [")", ".", ",", "!", "n't", "'s"]
const others: List<Text> = ["\"", "'", "“", "’", "—", "*", "$", "..."]
pub const new_tokens = words + opening + closing + others

fn split_at_bars(items: Str) -> List<Text> { items.split('|').map(item => copy item) }
pub fn pick(choices: [Text], number: u8) -> Text { choices[Int(number) % choices.size] }
pub fn prose_of(numbers: [u8]) -> Text { numbers.map(number => pick(fragments, number)).join("") }
