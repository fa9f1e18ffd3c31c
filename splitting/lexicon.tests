import random

test "the longest word that may end is found at each position" {
  lexicon = Lexicon(["é", "éb", "ébc", "bcd", "", "éb"])
  expect lexicon.longest_words("ébcdé".char_list(), _ => true) == [3, 3, 0, 0, 1]
  expect lexicon.longest_words("ébcdé".char_list(), end => end < 3) == [2, 0, 0, 0, 0]
}

// The text mostly repeats, so that long words start with each other, across several blocks.
test "the lexicon finds what trying every word at every position does" (seed: u64) {
  var rng = random.new(seed)
  period = 1 + rng.below(3)
  noise = [0.0, 0.01, 0.3][rng.below(3)]
  chars = List.filled_by(250, at => {
    ['a', 'é', '.'][if rng.chance(noise) { rng.below(3) } else { at % period }]
  })

  words = List.filled_by(rng.below(30), _ => {
    size = [rng.below(6), rng.below(200), 63 + rng.below(3), 127 + rng.below(3)][rng.below(4)]
    copy chars[rng.below(chars.size)..].first_items(size)
  })

  ends = List.filled_by(chars.size + 1, _ => rng.chance(0.3))
  lexicon = Lexicon(words.map(word => Text.from_chars(word)))
  for at, size in lexicon.longest_words(chars, end => ends[end]) {
    found =
      words.filter(word => chars[at..].first_items(word.size) == word and ends[at + word.size])
    expect size == (found.map(word => word.size).max() else 0)
  }
}
