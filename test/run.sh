#!/bin/sh
# Plays the built program, $PROGRAM, in an empty folder.
set -eu

expect_line() {
  grep -qxF -- "$1" out || { echo "expected the line '$1' in:"; cut -c1-100 out; exit 1; }
}

# A whole call, which is won.
cat > win <<'END'
go to the kitchen
search the coffee tin
study study
search green folder
cellar cellar
search search wooden wooden tub tub
search the wooden tub
search the wooden tub
loft loft loft
search search small small suitcase suitcase
END
"$PROGRAM" --seed 7 < win > out
expect_line "He's got his passport, with 47s of battery to spare. Outside, a taxi toots."
expect_line "Dad: I'm in the kitchen, and I'm not ~~~ looking at the ~~~"
expect_line "Dad: I'm in the kitchen, and I'm not [even] looking at the [kettle.]"
expect_line "You: [search] [search] [wooden] [wooden] tub [tub]"

# A call without a seed says which one it used, and that seed repeats it.
"$PROGRAM" < win > out
seed=$(sed -n 's/^To play this call again, use --seed \([0-9]*\)\.$/\1/p' out)
"$PROGRAM" --seed "$seed" < win | cmp - out

# Input that can't be read ends the call with an error, and no transcript.
code=0
"$PROGRAM" < . > out 2> error || code=$?
test "$code" = 1
expect_line "YOU'RE BREAKING UP, DAD"
expect_line "Dad: Hello? It's your dad. The taxi's on its way and I can't find my passport."
grep -q '^breaking-up: ' error
if grep -q 'THE CALL, FROM BOTH ENDS' out; then echo "expected no transcript"; exit 1; fi

# A word of five megabytes, a line of a million words, and bytes that aren't text.
{
  head -c 5000000 /dev/zero | tr '\0' x
  echo
  yes hello | head -n 1000000 | tr '\n' ' '
  printf '\n\377\033[2J\n'
} > huge
"$PROGRAM" --seed 7 < huge > out
expect_line "His battery won't last that long. Say it in 116 words at most."
expect_line "You: ��(2J"

# As many words as the battery allows, in sixty steps and then in three.
yes 'loft and' | head -n 60 | tr '\n' ' ' | "$PROGRAM" --seed 7 > out
expect_line "Dad: That's too much at once. Three things at most, love."
{
  printf 'lounge then study then loft'
  yes ' and go' | head -n 57 | tr -d '\n'
  echo ' now'
} | "$PROGRAM" --seed 7 > out
expect_line '   > He took that to mean "go to the loft".'

# As many of "no" and "other" as the battery allows, with a megabyte of punctuation on one.
{
  echo 'search the winter coat'
  yes 'no other' | head -n 56 | tr '\n' ' '
  printf other
  head -c 1000000 /dev/zero | tr '\0' '!'
  echo
} | "$PROGRAM" --seed 7 > out
expect_line '   > He took that to mean "search the best coat".'

# An answer with as many pieces as the battery allows, and a megabyte of punctuation in the first.
{
  echo 'search the coat'
  printf ok
  head -c 1000000 /dev/zero | tr '\0' '!'
  yes ' and ok' | head -n 54 | tr -d '\n'
  echo ' and best and tidy'
} | "$PROGRAM" --seed 7 > out
expect_line "Dad: You've lost me. One thing at a time, love."
