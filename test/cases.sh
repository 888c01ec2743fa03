#!/bin/sh
# Plays many cases of each level: their solutions are accepted, but not with the last step left off.
set -e

play() {
  for number in $(seq "$2") 4294967295; do
    echo solution | "$PROGRAM" --level "$1" --case "$number" > solution
    sed -n 's/^ *[0-9][0-9]*\. //p' solution > story
    printf 'nudge\nsubmit\nundo\nsubmit\nhint\n' | cat story - |
      "$PROGRAM" --level "$1" --case "$number" > replies
    if [ "$(grep -c '^SOLVED' replies)" != 1 ] || ! grep -q '^Your story is complete' replies; then
      cat replies
      exit 1
    fi
  done
}

play easy 40
play medium 15
play hard 4
