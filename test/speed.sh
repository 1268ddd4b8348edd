#!/bin/sh
# Times the built program, $PROGRAM, on long runs with no restart. Each is judged against another on
# the same machine, by processor time, so that a slow or busy machine doesn't fail it.
set -e

code=0
complain() { echo "$1"; code=1; }

# Runs the file `plan` with these options, and prints how many milliseconds that took.
time_plan() {
  ("$PROGRAM" run plan "$@" > out && times > spent) || exit 1
  awk -F '[ms ]+' 'NR == 2 { printf "%d\n", 1000 * (60 * ($1 + $3) + $2 + $4) }' spent
}

# An hour of losing half of all messages has thousands of elections.
echo '1h end' > plan
sound=$(time_plan --rate 1000)
lossy=$(time_plan --rate 1000 --loss 50)
test "$(cksum < out)" = '1245294683 1371714' || complain "the lossy hour's report has changed"
test "$lossy" -le $((2 * sound)) ||
  complain "an hour took $lossy ms at 50% loss, and $sound ms with none"

# Prints a plan that lasts $1 seconds. It starts with the step $2, and in each second takes the step
# $3 at 100 ms and $4 at 500 ms. Any of them may be empty.
write_plan() {
  awk -v seconds="$1" -v start="$2" -v early="$3" -v late="$4" 'BEGIN {
    if (start) print "0s " start
    for (i = 0; i < seconds; i++) {
      if (early) print i ".1s " early
      if (late) print i ".5s " late
    }
    print seconds "s end"
  }'
}

# Takes those three steps, and then the options. A run that's 16 times as long may take up to twice
# its share of the time, where one that slowed as it went could take 16 times its share.
expect_steady() {
  start=$1 early=$2 late=$3
  shift 3
  write_plan 120 "$start" "$early" "$late" > plan
  short=$(time_plan "$@")
  write_plan 1920 "$start" "$early" "$late" > plan
  long=$(time_plan "$@")
  test "$long" -le $((2 * 16 * short)) ||
    complain "[$start] [$early] [$late] $*: 2 minutes took $short ms, and 32 took $long ms"
}

# From one leader throughout, by way of thousands, to one that commits nothing.
for loss in 0 50 60 85; do expect_steady '' '' '' --rate 1000 --loss $loss; done

# Splits bring elections with no loss. At the lower rate, no write ever finds a leader.
for rate in 1000 1; do expect_steady 'cut D E' 'reconnect' 'isolate A' --rate $rate; done

# Flickering mains, which warns but never drains a battery.
expect_steady '' 'cut all' 'restore all' --loss 10 --battery 1m --grace 200ms

exit $code
