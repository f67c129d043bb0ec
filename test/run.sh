#!/bin/sh
# Plays the built game, $PROGRAM, through real pipes. It runs in an empty folder.
set -eu

expect_won() {
  grep -q 'everything is warm!' out || { echo "$1 wasn't won:"; cat out; exit 1; }
}

# A night's answer wins when it's typed into another run.
for night in $(seq 1 40) 9223372036854775807; do
  echo answer | "$PROGRAM" "$night" | grep -E '^  [A-F]1 [0-9]:' > moves
  "$PROGRAM" "$night" < moves > out
  expect_won "night $night"
done

# Hints lead out of the worst start, with every job in the wrong place. Night 7 has 20 jobs, and
# night 46 has 21, which is the most that a night can have.
expect_hints_to_win() {
  echo 'A 3:00 B 3:00 C 3:00 D 3:00 E 3:00 F 3:00' > moves
  for _ in $(seq 0 "$2"); do
    { cat moves; echo hint; } | "$PROGRAM" "$1" > out
    sed -n 's/^Try //p' out >> moves
  done
  expect_won "night $1, by $2 hints,"
}

expect_hints_to_win 7 20
expect_hints_to_win 46 21

# A hint about a job comes within two seconds, on those nights and on night 19. That has the slowest
# boards that a search found: an empty one, and a dead end.
expect_quick_hint() {
  printf '%s\nhint %s\n' "$2" "$3" | timeout 2 "$PROGRAM" "$1" > out \
    || { echo "hint $3 on night $1 failed or took too long"; exit 1; }
  grep -q "^$4" out || { echo "hint $3 on night $1 didn't say $4:"; cat out; exit 1; }
}

expect_quick_hint 7 '' A1 'Try A1 from 3:25 to 3:40$'
expect_quick_hint 46 '' A1 'Try A1 from 4:15 to 4:25$'
expect_quick_hint 19 '' C1 'Try C1 from 3:25 to 3:35$'
expect_quick_hint 19 'C4 5:27' C1 'Dead end: no working schedule has C4 at 5:27\.'

# Bytes that aren't text, and a huge line, don't end the game.
{ printf '\377\000\n'; head -c 10000000 /dev/zero | tr '\0' x; printf '\nA 5:10\n'; } | "$PROGRAM" > out
expect_won "night 1, after nonsense,"
