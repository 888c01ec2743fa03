#!/bin/sh
# A level and a number always give the same case: its people, evidence, map and true story.
# The sums cover the wording too, so reword in a commit that leaves the generator alone.
set -e

pin() {
  sum=$(for number in $2; do
    echo solution | "$PROGRAM" --level "$1" --case "$number"
  done | cksum)
  if [ "$sum" != "$3" ]; then
    echo "The $1 cases have changed: their sum is $sum, and not $3."
    exit 1
  fi
}

pin easy "$(seq 0 40) 4294967295" '3308046746 120611'
pin medium "$(seq 0 20) 4294967295" '1263062950 76826'
pin hard "$(seq 0 10) 4294967295" '3543210676 47650'

# For these, the first puzzle that's invented is passed over, since no prints stop at X.
pin hard '29 128 231 346 442 499 504 842 964 998 19207' '1829102422 44395'
