#!/bin/sh
# Plays the built program, $PROGRAM, in an empty folder.
set -eu

"$PROGRAM" > out
grep -qF 'big trunk: Christmas lights' out
