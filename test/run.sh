#!/bin/sh
# Runs the built program, $PROGRAM, in an empty folder.
set -e

expect_text() {
  grep -qF -- "$1" out || { echo "expected '$1', but got: $(cat out)"; exit 1; }
}

printf '2s cut all\n3s restore all\n' > blackout
"$PROGRAM" run blackout > out
expect_text 'The cluster stays stopped'

# Ten minutes at the highest rate, with a late recovery that has to fetch the whole log.
printf '9m cut A B\n9m1s restore all\n10m end\n' | "$PROGRAM" run - --rate 1000 > out
expect_text 'of 600000 acknowledged'
expect_text 'No acknowledged write was lost.'

# The whole house goes dark after nine minutes at that rate, and two small batteries save it.
printf '9m cut all\n9m1s restore all\n10m end\n' |
  "$PROGRAM" run - --rate 1000 --battery 25ms --fitted D,E > out
expect_text '2 given, 0 called off, 0 too late'
expect_text 'No acknowledged write was lost.'

# The longest battery doesn't lengthen the run.
printf '2s cut all\n' | "$PROGRAM" run - --battery 24h > out
expect_text 'of 250 acknowledged'

# The longest grace sits out ten minutes of flickering mains, for a calm run's 140 flushes.
awk 'BEGIN { for (i = 0; i < 6000; i++) printf "%d00ms cut all\n%d50ms restore all\n", i, i }' |
  "$PROGRAM" run - --battery 24h --grace 24h > out
expect_text 'Flushes        140 '

code=0
"$PROGRAM" run missing 2> out || code=$?
test "$code" = 2
expect_text 'no such file or folder'

code=0
"$PROGRAM" demo calm > /dev/full 2> out || code=$?
test "$code" = 3
expect_text 'output was lost'
