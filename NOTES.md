# Notes

## Open questions about the spec
- **Can Dad tell that words are missing?** The spec has him fill them in, so here he can. He hears
  that the line crackled, but not where, for how many words, or what they were. That counts as
  something he knows. It also lets him ask, and never guess, when a line arrives whole.
- **What if a line arrives whole but isn't one clear instruction?** He asks, and does nothing.
- **Can you lose?** The spec doesn't say. Without a cost, repeating every word would beat any line,
  so his phone has a battery, and the call ends when it's flat.

## Rules that must always hold
1. Dad's choice depends only on the words that reached him and what he knows.
2. An instruction that he hears whole is never misinterpreted.
3. When he fills in missing words, he never goes against the words that he did hear.
4. The transcript shows exactly which words were lost, in each direction.
5. The deeper he goes into the house, the worse the line gets.
6. The passport can always be found by following the notes, and every call comes to an end.
