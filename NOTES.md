# Notes

## Open questions about the spec
- Should "find the best coat and tidy it" just tidy it? "Find the best coat" is a search, and rule 11
  says that a later verb never silently replaces one, so he says that you've lost him.
- Should rule 12 cover the answer "remember it and go and search the winter coat"? The "and go" spoils the
  step before it, which is settled as built, so he asks his question again and leaves the rest.

## Rules that must always hold
1. Dad's choice depends only on the words that reached him and what he knows, which includes what he
   has found.
2. An instruction that he hears whole is never misinterpreted.
   An answer to his own question that reaches him whole is never taken for a different instruction.
   An instruction given in parts, in answer to his questions and with no word lost, gets the same
   action as it would in one line. The one exception is "look in" and then "here". "Look in" means
   "search it", so he asks again, though "look in here" describes the room.
   In an errand, each step is an instruction.
3. When he fills in missing words, he never goes against the words that he did hear.
   He never acts on a line in which he heard a word that he doesn't know.
4. The transcript shows exactly which words were lost, in each direction.
5. The deeper he goes into the house, the worse the line gets.
6. The passport can always be found by following the notes, and every call comes to an end.
7. An errand heard whole does just what its steps would do if each were heard whole in turn, with its
   verb, up to where he stops.
8. He never goes on past a find, a question or a thing that he can't reach.
9. Searching "the other one" finds just what searching the partner by name would, unless he has to ask
   "The other what, love?".
10. The rules for "other" make no difference to a call in which you never say it.
11. With no word lost, a verb after "and" or "then" never silently replaces the search or chore that
    you gave a thing before it.
12. An answer that he hears whole is never dropped because another step follows it.
13. A room that he guesses never goes against an "up" or "down" that he heard.

## Other rules
- The phone's base is in the hall, where no word is lost. Elsewhere the chance is 1% for each metre
  and 8% for each wall, for each word separately. Your words use the room where he's listening, and
  his reply uses the room where he ends up.
- He can tell that a line crackled, but not where, for how many words, or what they were. That counts
  as something he knows. If a line arrives whole but isn't one clear instruction, he asks and does
  nothing.
- A word is whatever lies between spaces. Square brackets that you type become round ones.
- He cuts the words that reached him at each "and" or "then". A piece is a step if it has a word of a
  room's or thing's name, or is an order to read the note or look around (a bare "look" or "have a look"
  isn't), or comes before any other step and completes the instruction that he has just asked about. Any
  other piece joins the step before it, or else the first step.
- An answer that gives the missing verb, but still doesn't say which thing, is a step too if the next
  step doesn't fit his question. So after "the coat", "search it and go to the lounge" has him ask which
  coat and leave the rest, and "search it and the best one" is one search.
- A "don't" or an unknown word, heard anywhere in the line, stops all of it. Otherwise four steps or more
  are too much at once. Then he does nothing, drops any unfinished instruction, and keeps none of the
  line in mind. The transcript says that he had to ask.
- He takes each step as he would that line alone, from wherever he has got to. If any word of the line
  was lost, every step counts as crackly.
- A step whose first piece has a thing and no verb at all takes the verb of the step before, if that was
  about a thing. A weak verb such as "go" counts as a verb, and "love", "thanks" and "hello" don't. A
  "try" is passed on as "try".
- He takes one instruction to a step. If he hears two, he asks for one thing at a time, though a weak
  verb gives way, so "search the best coat and come back" is a search.
- "Say that again" never gives way, and nor does "say again" unless it ends a question such as "what does
  the note say again?". "What's in" goes only with a search, a look around or reading the note, unless
  it comes straight after a chore's verb, as in "remember what's in the big trunk". Beside anything else
  they lose him, with or without an "and", and even if the line crackled.
- Once a thing has its verb, he reads what follows an "and" or "then" as if you had said that verb
  outright. It may have come from his question, from "other", or from a weak verb such as "find". So
  after "search the tin", "the coffee tin, then tidy up" loses him. A verb that comes before the name, as
  in "right then, tidy the coffee tin", is a change of mind.
- To search, tidy or fix a thing in another room, he walks there first if he heard the room's name in
  that instruction or its earlier parts, even if he's guessing. A name in another step doesn't count,
  nor does one in an unfinished instruction that a whole one replaced. Without it, he says "Get me there
  first" and stays put. The walk isn't one of the three steps, and is never a guess.
- He stops after a step in which he finds a note, the key, the strongbox or the passport (even for the
  second time), has to ask, or can't reach the thing. He needn't reach a thing to remember it. He forgets
  the steps that are left, and their words don't stick in his mind. If there were any, he ends with
  "I'll leave the rest.", unless he has the passport. An answer finishes only the step that he asked
  about.
- He replies once, with the report of each walk and step in order, after one bluff if he guessed any.
  "Say that again" repeats all of it but the bluff.
- An errand is one entry in the transcript, with a row for each walk and step that he took, and then
  "He left the rest." if he did, even for the passport. Each guessed step counts as one guess.
- "Other" counts as both words of a name: that of the partner of the last thing that he set out to
  search, tidy, fix or remember, even if he guessed it or couldn't reach it. A thing that he only asked
  about, was told to leave alone or left with the rest of an errand doesn't count. "The other tin" after
  a coat contradicts itself.
- "Other" takes the verb of that last thing if he heard no verb, weak or strong, in the line or in the
  earlier parts of an instruction that it fits. A verb after a later "and" or "then" doesn't count. That
  isn't a guess, even if the line crackled. If the partner doesn't fit his question, it starts a new
  instruction, as its name would.
- A "no" makes no difference if only "no", "the", "Dad" or "love" comes between it and "other", or else
  any wording of search, tidy, fix or remember that has no name in it. Anywhere else, and in "no need",
  it means "wait", so "no, search the best coat" loses him.
- If there's no last thing, or his question leaves it in doubt as README.md says, "other" gets "The other
  what, love?", even if the line crackled or has a name too. A "don't" or an unknown word comes first.
  It's a question about a thing, and he keeps all of the instruction so far but its adjectives, so
  "search the other tin" and then "the coffee one" add up.
- A question covers each thing that the instruction so far could be about. So "search what?" covers them
  all, and "Go where?" isn't about things. "The other what, love?" covers what he kept, so after "search
  the winter coat" and "the best coat", a second "the other one" stands.
- After "don't", "not" or "never", he does nothing on that turn. If that word is lost, he does the
  rest.
- If a word that he doesn't know reaches him, he asks about it and does nothing, whether or not the
  line crackled. A "don't" still comes first. If the word is lost, he goes by the rest. He quotes it
  with any apostrophe inside it, but without its capitals or the punctuation around it.
- If the words that he hears contradict each other, he asks, even if the line crackled.
- While he asks for the missing parts of an instruction, he keeps each answer that fits the earlier
  ones. One that doesn't fit starts a new instruction. He also drops the unfinished one after a
  "don't", a word that he has to ask about, or words that contradict each other. Any whole
  instruction replaces it, unless it opens with an answer and goes on to another verb. "Say that again"
  only has him repeat the question.
- While he's asking about a thing that could be in a room, that room's name is an answer if it narrows
  the choice ("search", then "kitchen"), says where the thing is ("the one in the kitchen") or is the
  room that he's in. "The one in the kitchen" is an answer even if there's none there, and then he says
  that you've lost him. Otherwise he walks there, as he always does for "go kitchen" or "to the kitchen".
- After "fix what?", "the kettle", "tea", "a note" and "the clue" are answers unless they come with a
  verb, and you lose him as you would with "fix the kettle". "Put the kettle on" and "read the note" are
  always instructions.
- "Look" with "in", "inside", "into" or "through" after it is "search", unless it's about the room, as
  in "look in here". "Look around" and "what do you see" describe the room, whatever he has asked.
- "Can you hear me" and "do you hear me" are "hello", alone or with other words. So is any "hear me",
  unless it's after "can't" or "didn't". Those have him repeat himself, as "I can't hear you" does.
- Adding "love" never turns an instruction into another, though he may have to ask. "Say what's in
  it" means "what's in it?".
- A bare "look" or "have a look" is an answer if he's asking about a thing that you could want
  searched. Otherwise it describes the room.
- An order that names no thing needs its whole phrase. "Put the kettle down", "find the note", "I can
  hear you", "you're in the kitchen" and "look at it" aren't orders to make tea, read, repeat, walk or
  describe the room, and he asks. If the line crackled, half a phrase is enough for a guess.
- He asks, and drops the instruction, if one about a thing has both "try" and "on", or "of", or a
  "room" that doesn't say where the thing is. That counts the words of all its parts, and happens once
  it has a verb and one thing. If the line that completes it crackled, he takes it at its word.
- "Room" says where the thing is after "in" or a room's name, as in "in this room" or "the living room
  one". It doesn't if it comes after the verb and the thing doesn't, as when "the top drawer" is
  followed by "tidy the living room" or "what's in the room?".
- He has no fixed list of sentences, and no more figures of speech are to be added to those above.
  Each step is judged by itself, so "try the winter coat and the best coat on" searches the first coat
  before he asks.
- While he's asking about a thing, "describe it" and "what is in it?" mean that thing, and get the
  reply that they would with its name.
- If a line crackles while he has a question open, and what's left fits the question, he guesses one
  of the things that he asked about. He does so even if nothing is left. If what's left is an order by
  itself, as "kitchen" is, or doesn't fit, he guesses from that line alone.
- To fill a gap, he prefers one of the last three things mentioned, then a habit, then something
  nearby that he hasn't tried. A missing verb is the one from the step or turn before, or his habit with
  that thing, or "search" if he has already fiddled with it. He makes tea unasked at most once.
- Any "up" or "down" counts, even that of "tidy up", if it's in the line or in the instruction that the
  line answers. Tea that he makes unasked counts as guessing the kitchen, unless he's there. If his first
  guess goes the wrong way, he walks to a room that lies the right way. He asks if there's none, or if he
  heard both words.
- The trail is two notes, a key and a locked strongbox. The key and the strongbox are in the loft and
  the cellar, one in each, and he can find them in either order. You win as soon as he has both.
- You lose if his battery goes flat first, which ends the call.
- Tidying or fixing costs 8 seconds in place of 3. A chore that he doesn't do, because the thing is in
  another room, costs 3. Tea costs 15, and takes him to the kitchen. In an errand, each step that he
  takes costs what it would alone, a walk costs 3, and the steps that he leaves cost nothing.
- A line with more words than there are seconds left isn't sent, and costs nothing. The battery
  always lasts to the end of his errand and his reply, so he can find the passport with his last second.
- `map`, `help` and `hang up` work with any capitals or punctuation around them, but with no other word.
- `quit`, `exit`, `bye` and the end of the input hang up too. However the call ends, the transcript is
  printed and the exit code is 0. If the input can't be read, there's an error and the code is 1.
  Ctrl-C stops the program at once, with no transcript.
