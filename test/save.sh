#!/bin/sh
# Saves the built game, $PROGRAM, on a real disk. It runs in an empty folder.
set -eu

die() { echo "$1"; exit 1; }

# Each line moves A1 to the next minute, from 0:01 to 6:00.
for minute in $(seq 1 360); do
  printf 'A1 %d:%02d\n' $((minute / 60)) $((minute % 60))
done > moves

# The last time that some screens show for A1, in minutes.
last_time() {
  sed -n 's/^  A1 .* at \([0-6]:[0-9][0-9]\)$/\1/p' "$1" |
    awk -F: '{ minute = $1 * 60 + $2 } END { print minute + 0 }'
}

# A killed game comes back with the last move that it showed, or the one after.
for pause in 0.001 0.003 0.01 0.02 0.03 0.05 0.08 0.1 0.2; do
  rm -f game
  : > out
  "$PROGRAM" --save game < moves > out &
  sleep "$pause"
  kill -9 $! 2> /dev/null || true
  wait $! 2> /dev/null || true
  "$PROGRAM" --save game < /dev/null > back
  shown=$(last_time out)
  kept=$(last_time back)
  [ "$kept" -eq "$shown" ] || [ "$kept" -eq $((shown + 1)) ] || die "shown $shown, but kept $kept"
done

# While a game is busy saving, no other gets the file, by either of its names.
rm game
ln -s game link
mkfifo keys
: > out
"$PROGRAM" --save link < keys > out &
exec 3> keys
for _ in $(seq 1 1000); do grep -q '^Night 1' out && break; sleep 0.01; done
cat moves >&3
for _ in $(seq 1 100); do
  for name in game link; do
    status=0
    "$PROGRAM" --save "$name" 2 < /dev/null > other 2>&1 || status=$?
    [ "$status $(cat other)" = "1 $name is in use" ] || die "a second game got $name: $(cat other)"
  done
done
exec 3>&-
wait $!
if grep -q 'Not saved' out; then die "the first game couldn't save"; fi
"$PROGRAM" --save game < /dev/null > back
[ -L link ] && [ "$(last_time back)" -eq 360 ] || die "the first game's moves were lost"

# A lost file is saved again by a line that changes nothing, and any other is left alone.
expect_warnings() {
  : > out
  echo "$1" >&3
  for _ in $(seq 1 1000); do grep -q '^Stars: ' out && break; sleep 0.01; done
  grep -q '^Stars: ' out && [ "$(grep -c '^Not saved' out)" -eq "$2" ] || die "$3: $(cat out)"
}

"$PROGRAM" --save bakery < keys >> out &
exec 3> keys
expect_warnings 'A 5:10' 0 "the win wasn't saved"
cp bakery won
for put in cp mv; do
  cp game backup
  $put backup bakery
  expect_warnings show 1 "the $put wasn't noticed"
  cmp game bakery
  rm bakery
  expect_warnings show 0 "the lost file wasn't saved again"
  cmp won bakery
done
exec 3>&-
wait $!

# A pipe is refused, and isn't waited for.
[ "$("$PROGRAM" --save keys 2>&1)" = "keys isn't a saved game" ] || die "a pipe wasn't refused"

# A year of nights comes back, and so does the last night of all.
for night in $(seq 8 365) 9223372036854775807; do printf 'night %s\ndrop A B\nC1 4:00\n' "$night"; done |
  "$PROGRAM" --save year > /dev/null
echo nights | "$PROGRAM" --save year > out
[ "$(grep -c '(started)$' out)" -eq 359 ] || die "some nights were lost"
grep -q '^Night 9223372036854775807: ' out || die "the game opened on the wrong night"
