# Notes

## Open questions about the spec
- **Are "addresses" e-mail and web addresses?** We take them to be. A street address has spaces, so it can't be one token.
- **Does a line break next to an edit count as spacing that's decided afresh?** We keep it, since replacing a paragraph's first word shouldn't merge two paragraphs. It gives way only to a mark that has to cling across it.
- **Where is "can't" cut?** The spec shows "do n't", which is the Penn Treebank's way, so we follow that throughout: "ca" "n't" and "wo" "n't".
- **Which language?** The contractions and abbreviations are English. Other text rejoins exactly, but a script without spaces isn't cut into words.

## Rules that must always hold
1. If I edit nothing, I get my text back exactly.
2. Two tokens that were neighbors, and that I didn't touch, keep the spacing that they had.
3. Next to an edit, an opening mark clings to the right and a closing mark to the left, and two words never run together.
4. No token is empty or contains whitespace.
5. The text that I get back has my tokens, in order, with nothing but whitespace added.
6. An edit changes only the tokens that I named, and one that's refused changes nothing.
7. Decimals, abbreviations and addresses stay whole.
