// Finds the longest of many words that starts at each position of a text, in one pass.
//
// This is an Aho-Corasick automaton that reads backward, so that its state at a position tells
// which words start there. extra/multi_search can't be told where a word may end, and would have
// to report every match, which for words that contain each other is the text times the list.

// `edges` leads from a state to the one that has one more character in front.
pub type Lexicon { states: List<State>, edges: Map<(Size, Char), Size> }

// A state stands for the last characters of a word, and state 0 for none. `fallback` is the state
// of their longest proper prefix that has one. `sizes` are those of the words that they start with.
data State { fallback: Size = 0, sizes: Sizes = Sizes {} }

// A set of sizes, in blocks of 64 so that a block is tested at once. Bit n stands for `base + n`,
// and the sizes below `base` are those of the state `shorter`.
data Sizes { base: Size = 0, bits: u64 = 0, shorter: Size = 0 }

pub fn Lexicon.new(words: [Text]) -> Lexicon {
  var lexicon = Lexicon { states: [State {}], edges: Map() }

  // All the words grow in step, since a state is built from the shorter ones.
  var growing = words.map(word => (word.char_list(), Size(0)))
  longest = words.map(word => word.size).max() else 0
  for size in 1..=longest {
    growing.retain(((chars, _)) => chars.size >= size)
    for edit (chars, state) in growing {
      state = lexicon.extended(state, chars[chars.size - size])
      if size == chars.size { lexicon.mark_word(state, size) }
    }
  }

  lexicon
}

// Returns, for each position, the size of the longest word that starts there and ends at a position
// that `may_end` accepts, or 0 if there's none.
pub fn Lexicon.longest_words(self, chars: [Char], may_end: fn(Size) -> Bool) -> List<Size> {
  claim result.size == chars.size

  // Bit n of `ends[at]` says whether a word may end at `at + n`.
  var ends = List.filled_by(chars.size + 1, at => if may_end(at) { u64(1) } else { 0 })
  var longest = List.filled(chars.size, Size(0)), state: Size = 0
  for at, c in reverse chars {
    ends[at] |= ends[at + 1] <<% 1
    state = @step(state, c)
    longest[at] = @longest_fit(@state(state).sizes, ends[at..])
  }

  longest
}

fn Lexicon.longest_fit(self, sizes: Sizes, ends: [u64]) -> Size {
  var block = sizes
  loop {
    fitting = block.bits & (ends.get(block.base) else panic("a word is inside the text"))
    if fitting != 0 { return block.base + fitting.bit_width() - 1 }
    if block.base == 0 { return 0 }
    block = @state(block.shorter).sizes
  }
}

// Returns the state after reading `c`, which comes before what was read so far.
fn Lexicon.step(self, from: Size, c: Char) -> Size {
  var state = from
  loop {
    if @edges.get((state, c)) is some(next) { return next }
    if state == 0 { return 0 }
    state = @state(state).fallback
  }
}

// Returns the state that has `c` in front of this one's characters, and adds it if it's new.
fn Lexicon.extended(edit self, state: Size, c: Char) -> Size {
  if @edges.get((state, c)) is some(known) { return known }

  fallback = if state == 0 { 0 } else { @step(@state(state).fallback, c) }
  @states.push(State { fallback, sizes: @state(fallback).sizes })
  @edges[(state, c)] = @states.size - 1
  @states.size - 1
}

// Records that a state's characters, of which there are `size`, are a whole word.
fn Lexicon.mark_word(edit self, number: Size, size: Size) {
  edit state = @states.get(number) else panic("a state is in the lexicon")
  base = size - size % 64
  if state.sizes.base != base { state.sizes = Sizes { base, shorter: state.fallback } }
  state.sizes.bits |= u64(1) << (size % 64)
}

fn Lexicon.state(self, number: Size) -> State {
  @states.get(number) else panic("a state is in the lexicon")
}
