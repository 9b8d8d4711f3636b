# Reviews

## 2027-01-07, at f694b4e

I played about 50 calls by hand on the built program, mostly on where "other", errands and Dad's
questions meet. I also played 5,000 random calls, and checked each one's battery, rooms, partners, guess
count and transcript against a separate script, and the loss rate of each room in each direction. Then
I tried odd seeds, odd text (CRLF, NUL, emoji, brackets, `~~~`), unreadable input, huge lines and the
program's own output as its input. There was no panic, slow call or wrong transcript.

### Bugs, worst first

Each starts a new call with `--seed 7`, and no word of yours is lost. Both keep to the letter of the
errand ticket's rule for steps. But both break SPEC.md's "An instruction heard whole is never
misinterpreted" (rule 2 in NOTES.md), and neither uses a figure of speech.

**1. A chore at the end of an errand replaces the search before it.**
- Input: `go to the kitchen and search the biscuit tin and the coffee tin, then tidy up`.
- Right: he searches the coffee tin and finds the note, as he does without "then tidy up". Or he asks,
  as he does for `search the best coat, then tidy up`. He was told to search that tin.
- Seen: `He took that to mean "tidy the coffee tin".` He never searches it, misses the note, and
  charges 8 seconds. He asks nothing, and the transcript counts 0 guesses.
- Likewise, `search the winter coat and the other one, then tidy up` tidies the best coat, and `tidy
  the winter coat and the best coat, then have a look` searches the best coat and doesn't tidy it.

**2. An answer that starts with "right then" or "go and" is dropped if another step follows.**
- Input: `the best coat`. He asks what you want doing with it. Then `right then, search it and the
  winter coat`, or `go and search it and the winter coat`.
- Right: he searches the best coat and then the winter coat, as he does for `search it and the winter
  coat`. By themselves, `right then, search it` and `go and search it` both search the best coat. Rule 2
  says that a whole answer to his question is never taken for a different instruction.
- Seen: he searches only the winter coat. He doesn't ask, or say that he has left anything.
- Likewise, the answer `right then, search it and go to the kitchen` gets "Which one, the biscuit tin,
  the coffee tin, the biscuit jar or the coffee jar?". The coat isn't searched, and he doesn't walk.

### For the owner to decide

These follow the rules in README.md and NOTES.md, but can cost a player time or do the wrong thing.

- **"No, the other one" doesn't correct a thing that he hasn't acted on.** After `search the winter
  coat`, `kitchen` and `the coffee tin`, he asks what you want doing with the tin. `no, the other one`
  gets "The best coat is in the hall". And after `search the best coat`, the line `search the winter
  coat, no, the other one` searches the winter coat, which you had just taken back.
- **"No" before "other" is ignored even when it means "not".** After `search the winter coat`, `search no
  other coat` searches the best coat. But `no, search the other one` gets "You've lost me", which is the
  open question in NOTES.md.
- **"Put" and "take" count as no verb, so he supplies the last one.** After `fix the winter coat`, `take
  the other one upstairs` fixes the best coat. `search the winter coat and put the best coat back`
  searches both.
- **"The other what, love?" can lose the verb.** As the first lines, `search the other coat` and `the
  coffee tin` get "What do you want doing with it?". The ticket says that he keeps any verb.
- **"Go and" can spoil the step before it.** `read the note and then go and search the best coat` gets
  "You've lost me", and he does neither. He also does neither after `look around` or `remember the big
  trunk` in place of `read the note`.
- **"Come back" is passed over without a word.** `go to the loft and come back` leaves him in the loft.
- **Figures of speech still fool him,** as README.md warns. `go to the loft and search the trunk a little`
  searches the small trunk.
