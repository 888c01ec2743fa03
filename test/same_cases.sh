#!/bin/sh
# A level and a number always give the same case: its people, evidence, map and true story.
# The sums cover the wording too, so reword in a commit that leaves the generator alone.
set -e

pin() {
  sum=$(for number in $(seq 0 "$2") 4294967295; do
    echo solution | "$PROGRAM" --level "$1" --case "$number"
  done | cksum)
  if [ "$sum" != "$3" ]; then
    echo "The $1 cases have changed: their sum is $sum, and not $3."
    exit 1
  fi
}

pin easy 40 '3308046746 120611'
pin medium 20 '1263062950 76826'
pin hard 10 '3306173685 47641'
