# Reviews

The five bugs in the two reviews of 2027-01-07 have been fixed, and their questions are settled. NOTES.md
and README.md give today's rules.

## 2027-01-07, at f694b4e

I played about 50 calls by hand on the built program, mostly on where "other", errands and Dad's
questions meet. I also played 5,000 random calls, and checked each one's battery, rooms, partners, guess
count and transcript against a separate script, and the loss rate of each room in each direction. Then
I tried odd seeds, odd text (CRLF, NUL, emoji, brackets, `~~~`), unreadable input, huge lines and the
program's own output as its input. There was no panic, slow call or wrong transcript.

### Bugs, worst first

Each starts a new call with `--seed 7`, and no word of yours is lost. Both keep to the letter of the
errand ticket's rule for steps. But both break SPEC.md's "An instruction heard whole is never
misinterpreted" (rule 2 in NOTES.md), and neither uses a figure of speech.

**1. A chore at the end of an errand replaces the search before it.**
- Input: `go to the kitchen and search the biscuit tin and the coffee tin, then tidy up`.
- Right: he searches the coffee tin and finds the note, as he does without "then tidy up". Or he asks,
  as he does for `search the best coat, then tidy up`. He was told to search that tin.
- Seen: `He took that to mean "tidy the coffee tin".` He never searches it, misses the note, and
  charges 8 seconds. He asks nothing, and the transcript counts 0 guesses.
- Likewise, `search the winter coat and the other one, then tidy up` tidies the best coat, and `tidy
  the winter coat and the best coat, then have a look` searches the best coat and doesn't tidy it.

**2. An answer that starts with "right then" or "go and" is dropped if another step follows.**
- Input: `the best coat`. He asks what you want doing with it. Then `right then, search it and the
  winter coat`, or `go and search it and the winter coat`.
- Right: he searches the best coat and then the winter coat, as he does for `search it and the winter
  coat`. By themselves, `right then, search it` and `go and search it` both search the best coat. Rule 2
  says that a whole answer to his question is never taken for a different instruction.
- Seen: he searches only the winter coat. He doesn't ask, or say that he has left anything.
- Likewise, the answer `right then, search it and go to the kitchen` gets "Which one, the biscuit tin,
  the coffee tin, the biscuit jar or the coffee jar?". The coat isn't searched, and he doesn't walk.

### For the owner to decide

These follow the rules in README.md and NOTES.md, but can cost a player time or do the wrong thing.

- **"No, the other one" doesn't correct a thing that he hasn't acted on.** After `search the winter
  coat`, `kitchen` and `the coffee tin`, he asks what you want doing with the tin. `no, the other one`
  gets "The best coat is in the hall". And after `search the best coat`, the line `search the winter
  coat, no, the other one` searches the winter coat, which you had just taken back.
- **"No" before "other" is ignored even when it means "not".** After `search the winter coat`, `search no
  other coat` searches the best coat. But `no, search the other one` gets "You've lost me", which is the
  open question in NOTES.md.
- **"Put" and "take" count as no verb, so he supplies the last one.** After `fix the winter coat`, `take
  the other one upstairs` fixes the best coat. `search the winter coat and put the best coat back`
  searches both.
- **"The other what, love?" can lose the verb.** As the first lines, `search the other coat` and `the
  coffee tin` get "What do you want doing with it?". The ticket says that he keeps any verb.
- **"Go and" can spoil the step before it.** `read the note and then go and search the best coat` gets
  "You've lost me", and he does neither. He also does neither after `look around` or `remember the big
  trunk` in place of `read the note`.
- **"Come back" is passed over without a word.** `go to the loft and come back` leaves him in the loft.
- **Figures of speech still fool him,** as README.md warns. `go to the loft and search the trunk a little`
  searches the small trunk.

## 2027-01-07, a second review, at 82c5a3f

The code is the same as above, so I looked elsewhere: at what Dad guesses when chosen words are lost,
at instructions given in parts, and at how a call ends. I played about 100 calls by hand on the built
program. These found nothing wrong:
- 6,000 random calls without "other" printed just what they did at 42e6a1f, before that ticket, apart
  from the help. In their 19,000 guesses he never made tea unasked twice, or claimed a chore that he
  hadn't set out to do.
- 1,000 whole games by a player who goes only by the screen (913 won) each ended as the transcript says
  that they should.
- In a terminal, each reply comes at once, and Ctrl-D, Ctrl-C and `Hang up!` do as NOTES.md says.

I also compared 2,300 instructions given in parts with the same words in one line, which found bug 1.

### Bugs, worst first

Each starts a new call. No word of yours is lost, apart from those shown in square brackets. Bugs 1 and 2
keep to the letter of smaller rules in NOTES.md ("any whole instruction replaces it" and "a weak verb gives
way"), but break rule 2. They look like the first bug above, but no verb is passed from step to step.

**1. An answer that goes on to a chore cancels the search that he asked about.**
- Input: `--seed 7`: `go to the kitchen`, then `search the tin`. He asks which one. Then `the coffee tin,
  then tidy up`.
- Right: he searches the coffee tin and finds the note, as he does for the answer `the coffee tin`. Or he
  asks, as he does for `search the coffee tin, then tidy up`. Rule 2 says that a whole answer is never
  taken for a different instruction, and that parts get the same action as one line.
- Seen: `He took that to mean "tidy the coffee tin".` He never searches it, misses the note and charges
  8 seconds, with no warning and 0 guesses.
- Likewise, after `search the coat`, `the best one and then tidy it` only tidies it, and `the best one
  and remember it` only remembers it.

**2. "What's in it?" and "say that again" are dropped if another instruction follows.**
- Input: `--seed 7`: `go to the kitchen`, then `what's in the coffee tin? then tidy up`.
- Right: he searches the tin and finds the note, as he does without "then tidy up", or he asks. These are
  two instructions, heard whole, and he obeys each of them alone.
- Seen: he tidies the coffee tin, never looks inside, and doesn't say that he has left anything.
- Likewise, `say that again and then go to the kitchen` only walks, and a later `say that again` gives
  the walk, so the reply that you missed is gone. `repeat that and then go to the kitchen` rightly gets
  "One thing at a time".

**3. He hears "go downstairs" and climbs into the loft.**
- Input: `--seed 10`: `kitchen`, `bedroom`, then `go downstairs to the [kitchen]`.
- Right: he guesses a room downstairs, or asks. Rule 3 says that when he fills in missing words, he never
  goes against those that he did hear. He knows "downstairs", or he would have asked about it.
- Seen: `He guessed "go to the loft", because it was nearby.` He says "I'm up in the loft", where the line
  is far worse.
- Likewise, with `--seed 0`, `bedroom` and then `go upstairs to the [loft]` takes him down to the kitchen.
  With `--seed 9`, `remember the big trunk`, `garage` and `go downstairs to the [cellar]` end in the loft.

### For the owner to decide

- **Hearing more of a line can make his guess worse.** NOTES.md says that a missing verb is "search" if he
  has already fiddled with the thing, but that never happens if he hears its whole name. After `tidy the
  coffee tin in the kitchen` and `look around`, `[search] the coffee tin` tidies it again (`--seed 8`),
  while `[search] the [coffee] tin` searches it (`--seed 167`). With `--seed 480`, `loft` and then
  `[search] big trunk` three times fixes the trunk three times.
- **A crackly answer is thrown away if another step follows.** With `--seed 29`, after `kitchen` and
  `search the tin`, `the [coffee] one and go to the study` only walks, with no bluff or guess. `the
  [coffee] one and the biscuit jar` searches nothing, and tidies the jar. By itself, `the [coffee] one` has
  him guess a tin.
- **"Study" is always the room.** After `the best coat`, he asks what you want doing with it, and `study
  it` sends him to the study. It's a plain answer, but may come under the limit on figures of speech.
- **A room after "and" is always a walk.** `tidy the best coat and the kitchen` tidies the coat and walks
  to the kitchen.
- **Saying "what?" twice loses the reply.** README.md advises saying words twice. `what?` has him repeat
  himself, but `what? what?` and `again again` get "Go on, I'm listening", which is then all that `say that
  again` repeats. `read the note` still gives the clue.
