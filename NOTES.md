# Notes

## Rules that must always hold
1. Dad's choice depends only on the words that reached him and what he knows, which includes what he
   has found.
2. An instruction that he hears whole is never misinterpreted. In an errand, each step is an
   instruction.
3. An answer that he hears whole is never taken for a different instruction, or dropped because another
   step follows it. An instruction given in answers, with no word lost, gets the same action as it would
   in one line. The one exception is "look in" and then "here". "Look in" means "search it", so he asks
   again, though "look in here" describes the room.
4. When he fills in missing words, he never goes against those that he did hear, including an "up" or
   "down" when he guesses a room.
5. He never acts on a line in which he heard a word that he doesn't know.
6. An errand heard whole does just what its steps would do if each were heard whole in turn, with its
   verb, up to where he stops. He never goes on past a find, a question or a thing that he can't reach.
7. With no word lost, a verb after "and" or "then" never silently replaces the search or chore that
   you gave a thing before it.
8. Searching "the other one" finds just what searching the partner by name would, unless he has to ask
   "The other what, love?". What "other" stands for makes no difference to a line without that word.
9. The transcript shows exactly which words were lost, in each direction.
10. The deeper he goes into the house, the worse the line gets.
11. The passport can always be found by following the notes, and every call comes to an end.

## Other rules
These are the ones that neither SPEC.md nor README.md gives. A *chore* is tidying or fixing a thing, and
a *job* is searching, tidying, fixing or remembering one.

### The line
- The phone's base is in the hall, where no word is lost. Elsewhere the chance is 1% for each metre
  and 8% for each wall, for each word separately. Your words use the room where he's listening, and
  his reply uses the room where he ends up.
- He can tell that a line *crackled*, which means that it lost a word, but not where, how many or what
  they were. That counts as something he knows.
- A word is whatever lies between spaces. Square brackets that you type become round ones.

### Words and phrases
- A "don't", "not" or "never" stops the whole line, and so does a word that he doesn't know. They come
  before every other rule, in that order, even if the line crackled. If the word is lost, he goes by the
  rest. He quotes an unknown word with any apostrophe inside it, but without its capitals or the
  punctuation around it.
- If the words that he hears contradict each other, he says that you've lost him, even if the line
  crackled.
- An order that names no thing needs its whole phrase. "Put the kettle down", "find the note", "I can
  hear you", "you're in the kitchen" and "look at it" aren't orders to make tea, read, repeat, walk or
  describe the room, and he asks. If the line crackled, half a phrase is enough for a guess.
- "Look" with "in", "inside", "into" or "through" after it is "search", unless it's about the room, as
  in "look in here". A bare "look" or "have a look" describes the room, unless it's an answer.
- "Hear me" is "hello", alone or with other words, unless it's after "can't" or "didn't". Those have him
  repeat himself, as "I can't hear you" does.
- Adding "love" never turns an instruction into another, though he may have to ask. "Say what's in
  it" means "what's in it?".
- An instruction about a thing is a figure of speech if it has both "try" and "on", or "of", or a "room"
  that doesn't say where the thing is. That counts the words of all its parts, but each step of an errand
  is judged by itself. Once it has a verb and one thing, he asks and drops it, unless the line that
  completes it crackled. No more figures of speech are to be added to these.
- "Room" says where the thing is after "in" or a room's name, as in "in this room" or "the living room
  one". It doesn't if it comes after the verb and the thing doesn't, as when "the top drawer" is
  followed by "tidy the living room" or "what's in the room?".

### Verbs
A step has one verb, and a second loses him. A *weak* verb, such as "go", "come" or "find", gives way to
another, so "search the best coat and come back" is a search. "Love", "thanks" and "hello" aren't verbs.

Two requests never give way, with or without an "and", and even if the line crackled. One is "say that
again", or "say again" unless it ends a question such as "what does the note say again?". The other is
"what's in", which goes only with a search, a look around or reading the note, unless it comes straight
after "tidy", "fix", "remember" or the like, as in "remember what's in the big trunk".

A step that has a thing and no verb, even a weak one, before any further "and" or "then", takes the verb
of the step before if that was a job. A "try" is passed on as "try". Once a thing has its verb, whether
from there, from his question, from "other" or from a weak verb, he reads what follows an "and" or
"then" as if you had said that verb outright. So "find the best coat and tidy it" loses him, and so does
"the coffee tin, then tidy up" after "search the tin". A verb that comes before the name, as in "right
then, tidy the coffee tin", is a change of mind.

### Answers
While he asks for the missing parts of an instruction, he keeps each answer that fits the earlier ones.
One that doesn't fit starts a new instruction, and so does any whole instruction, unless it opens with an
answer and goes on to another verb. He also drops the unfinished one after a "don't", an unknown word or
a contradiction. "Say that again" only has him repeat the question.

"Look around", "what do you see", "put the kettle on", "read the note", "go kitchen" and "to the
kitchen" are always instructions. But while he's asking about a thing, these are answers:

| Words | When they're an answer |
|-|-|
| A room's name | The thing could be in that room, and the name narrows the choice ("search", then "kitchen"), says where the thing is, or is the room that he's in |
| "The one in the kitchen" | Always. If there's none there, you've lost him |
| "The kettle", "tea", "a note", "the clue" | After "fix what?" or the like, with no verb of their own. They lose him, as "fix the kettle" would |
| "Look", "have a look" | He's asking about a thing that you could want searched |
| "Describe it", "what is in it?" | Always. They get the reply that they would with the thing's name |

If a line crackles and what's left fits his question, or nothing is left, he guesses one of the things
that he asked about. If what's left is an order by itself, as "kitchen" is, or doesn't fit, he guesses
from that line alone.

An answer can open an errand. It's the first step if it completes the instruction, or if it gives the
missing verb and the next step doesn't fit his question. So after "the coat", "search it and go to the
lounge" has him ask which coat and leave the rest, and "search it and the best one" is one search.

### The other one
"Other" counts as both words of the partner's name, so "the other tin" after a coat contradicts itself,
and a partner that doesn't fit his question starts a new instruction. The last thing is that of the last
job that he set out to do, even if he guessed it or couldn't reach it. A thing that he only asked about,
was told to leave alone or left with the rest of an errand doesn't count.

The partner gets that job's verb if he heard no verb, even a weak one, in the line or in the earlier
parts of an instruction that it fits. A verb after a later "and" or "then" doesn't count. That isn't a
guess, even if the line crackled.

A "no" before "other" makes no difference if all that comes between them is "no", "the", "Dad" or "love",
or a wording of a job that has no name in it. Anywhere else, and in "no need", it means "wait", so "no,
search the best coat" loses him.

Whether "other" is in doubt goes by what his question covers, which is each thing that the instruction
so far could be about. "Search what?" covers them all, and "Go where?" isn't about things. If it's in
doubt, or there's no last thing, he asks "The other what, love?", even if the line crackled or has a
name too. That's a question about a thing, and he keeps all of the instruction so far but its
adjectives. So "search the other tin" and then "the coffee one" add up, and after "search the winter
coat" and "the best coat", a second "the other one" stands.

### Errands and walks
- He cuts the words that reached him at each "and" or "then". A piece is a step if it has a word of a
  room's or thing's name, is an order to read the note or look around (a bare "look" isn't), or is an
  answer, as above. Any other piece joins the step before it, or else the first step. So the "and go" of
  "go and search" joins a step before it, and spoils one that can't go with "go". After "the best coat",
  "remember it and go and search the winter coat" has him ask again and leave the rest.
- Four steps or more are too much at once. He does nothing, drops any unfinished instruction, and keeps
  none of the line in mind. The transcript says that he had to ask.
- If any word of the line was lost, he takes every step as he would a crackly line by itself.
- To search, tidy or fix a thing in another room, he walks there first if he heard the room's name in
  that instruction or its earlier parts, even if he's guessing. A name in another step doesn't count,
  nor does one in an unfinished instruction that a whole one replaced. Without it, he says "Get me there
  first" and stays put. The walk isn't one of the three steps, and is never a guess. He needn't reach a
  thing to remember it.
- A note, the key, the strongbox or the passport stops an errand, even when it's found for the second
  time. The words of the steps that are left don't stick in his mind, and an answer finishes only the
  step that he asked about. If any were left, he ends with "I'll leave the rest.", unless he has the
  passport.
- His reply has the report of each walk and step in order, after one bluff if he guessed any. "Say that
  again" repeats all of it but the bluff.
- An errand is one entry in the transcript, with a row for each walk and step that he took, and then
  "He left the rest." if he did, even for the passport. Each guessed step counts as one guess.

### Guesses
- To fill a gap, he prefers one of the last three things mentioned, then a habit, then something
  nearby that he hasn't tried. He makes tea unasked at most once.
- A missing verb is the one from the step or turn before, or else his habit with that thing. If he heard
  the thing's whole name, or it's in another room, that holds even if he has done the same to it already.
  Otherwise he prefers what he hasn't yet done to it. If that rules out both verbs, he searches a thing
  that he has tidied or fixed.
- After "up" or "upstairs", any room that he guesses is on a higher floor, and after "down" or
  "downstairs" it's on a lower one. From the bottom, the floors are the cellar, the ground floor, the
  bedroom and the loft. Any such word counts, even that of "tidy up", if it's in the line or in the
  instruction that the line answers. Tea that he makes unasked counts as guessing the kitchen, unless
  he's there. If what he would have guessed goes the wrong way, he walks to a room that lies the right
  way. He asks if there's none, or if he heard both words.

### The battery and the end of the call
- The trail is two notes, a key and a locked strongbox. The key and the strongbox are in the loft and
  the cellar, one in each, and he can find them in either order. You win as soon as he has both.
- A chore costs 8 seconds, or 3 if he doesn't do it because the thing is in another room. Tea costs 15,
  and takes him to the kitchen. Anything else costs 3, including a walk to a thing. In an errand, each
  step that he takes costs what it would alone, and those that he leaves cost only their words.
- A line with more words than there are seconds left isn't sent, and costs nothing. The battery
  always lasts to the end of his errand and his reply, so he can find the passport with his last second.
- `map`, `help` and `hang up` work with any capitals or punctuation around them, but with no other word.
- `quit`, `exit`, `bye` and the end of the input hang up too. However the call ends, the transcript is
  printed and the exit code is 0. If the input can't be read, there's an error and no transcript, and the
  code is 1. Ctrl-C stops the program at once, with no transcript.
