#!/bin/sh
# Plays the built game, $PROGRAM, through real pipes. It runs in an empty folder.
set -eu

expect_won() {
  grep -q 'everything is warm!' out || { echo "$1 wasn't won:"; cat out; exit 1; }
}

# A night's answer wins when it's typed into another run.
for night in $(seq 1 40) 9223372036854775807; do
  echo answer | "$PROGRAM" "$night" | grep -E '^  [A-F]1 [0-9]:' > moves
  "$PROGRAM" "$night" < moves > out
  expect_won "night $night"
done

# Hints lead out of the worst start to the largest night: all 20 jobs are in the wrong place.
echo 'A 3:00 B 3:00 C 3:00 D 3:00 E 3:00 F 3:00' > moves
for _ in $(seq 1 21); do
  { cat moves; echo hint; } | "$PROGRAM" 7 > out
  sed -n 's/^Try //p' out >> moves
done
expect_won "night 7, by hints,"

# Bytes that aren't text, and a huge line, don't end the game.
{ printf '\377\000\n'; head -c 10000000 /dev/zero | tr '\0' x; printf '\nA 5:10\n'; } | "$PROGRAM" > out
expect_won "night 1, after nonsense,"
