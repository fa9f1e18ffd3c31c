# wordsplit
Separates prose into words, contractions and punctuation, and joins edited tokens back into naturally spaced text.
