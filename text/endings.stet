// The endings that contractions and possessives add to a word.
pub const endings: List<Text> = ["n't", "'s", "'m", "'d", "'ll", "'re", "'ve"]
