#!/bin/sh
# A huge line, bytes that aren't text and a story of 20,000 steps all leave the game running.
set -e

{
  head -c 1000000 /dev/zero | tr '\0' a
  printf '\nlook \377\033[2J\n'
  for _ in $(seq 5000); do echo 'Edith walks to Gate, Forge'; done
  printf 'submit\nnudge\nsketch\nclear\nundo\n'
  printf 'Finn backs'
  for _ in $(seq 10000); do printf ' Gate→X,'; done
  printf '\nnew\nundo\nquit\n'
} > input
"$PROGRAM" --case 11 < input > replies

grep -q '^10000\. Edith walks' replies
[ "$(grep -c '^20000\. Finn steps back from X' replies)" = 2 ]
grep -q "^That can't have happened" replies
grep -q '^It begins to snow again' replies
[ "$(grep -c "$(printf '\033')" replies)" = 0 ]

# So do revising such a story by sentence and by name, and 100,000 insertions nested in one line.
{
  for _ in $(seq 5000); do echo 'Edith walks to Gate, Forge'; done
  printf 'before 1 Finn backs'
  for _ in $(seq 10000); do printf ' Gate→X,'; done
  printf '\norder\nerase Finn\nundo\n'
  for _ in $(seq 100000); do printf 'after 1 '; done
} > input
"$PROGRAM" --case 11 < input > replies

[ "$(grep -c '^20000\. Edith walks' replies)" = 2 ]
[ "$(grep -c '^10000\. Edith walks' replies)" = 2 ]
grep -q '^I can only order a story of up to 40 steps' replies
grep -q '^Say "before 3 Ada walks to Oak"' replies

# So do nudges about a sound story of 20,000 steps, about one that then strays, and about a huge name.
{
  printf 'Ada walks to Gate, Dairy\nAda carries Finn to Mill\nAda backs to'
  for _ in $(seq 6666); do printf ' Dairy, Gate, Mill,'; done
  printf '\nnudge Finn\nnudge Cora\nCora walks to X\nnudge Finn\nnudge '
  head -c 1000000 /dev/zero | tr '\0' a
} > input
"$PROGRAM" --case 3 < input > replies

grep -q 'This could come next: Finn walks from the Mill' replies
grep -q 'This could come next: Cora walks from the Inn' replies
grep -q '^Your story goes astray at step 20002\.' replies
grep -q 'only Ada, Cora and Finn\.$' replies

# A turn after 10,000 stretches adds no step, and a `new` with 100,000 numbers opens no case.
{
  printf 'Finn walks'
  for _ in $(seq 10000); do printf ' from Gate→X,'; done
  printf ' and then backward\nnew '
  seq -s, 100000
  echo story
} > input
"$PROGRAM" --case 11 < input > replies

grep -q '^A sentence goes all forward or all backward' replies
grep -q '^A case is easy, medium or hard' replies
grep -q '^Your story is empty' replies
