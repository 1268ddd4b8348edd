#!/bin/sh
# Times the built program, $PROGRAM, on long runs with no restart. Each is judged against another on
# the same machine, by processor time, so that a slow or busy machine doesn't fail it.
set -e

# Runs the file `plan` with these options, and prints how many milliseconds that took.
time_plan() {
  ("$PROGRAM" run plan "$@" > out && times > spent) || exit 1
  awk -F '[ms ]+' 'NR == 2 { printf "%d\n", 1000 * (60 * ($1 + $3) + $2 + $4) }' spent
}

# An hour of losing half of all messages has thousands of elections.
echo '1h end' > plan
sound=$(time_plan --rate 1000)
lossy=$(time_plan --rate 1000 --loss 50)
test "$(cksum < out)" = '1245294683 1371714' || { echo "the lossy hour's report has changed"; exit 1; }
test "$lossy" -le $((2 * sound)) ||
  { echo "an hour took $lossy ms at 50% loss, and $sound ms with none"; exit 1; }
