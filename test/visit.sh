#!/bin/sh
# Runs the built program, $PROGRAM, through a whole game and through very large input.
set -e

# A game that was worked out by hand, and leaves the whole argument in PROCEDURE.
{
  printf '%s\n' 'who am I?' 'what happened?' 'where is the crew?' 'ask me'
  for said in hatch 'six people' 'crew missing' thruster 'own crew' 'made port'; do
    printf 'wait for procedure\nsay %s\n' "$said"
  done
  echo 'may I dock?'
} | "$PROGRAM" > out
grep -q 'You are cleared to dock. (stored in NAMES)' out
tail -n 3 out | head -n 1 | grep -q '^You docked in 47 turns'
tail -n 1 out | grep -q '^It can be done in 14 turns'

# It answers each line before it's sent the next.
mkfifo lines replies
"$PROGRAM" < lines > replies &
exec 3> lines 4< replies
echo 'ask crew' >&3
timeout 20 grep -q '^-- Light 2 of 8' <&4
exec 3>&-
cat <&4 > /dev/null
wait $!

# A line of 5 MB and bytes that aren't UTF-8 cost no turn, and 80,000 turns leave the tumble in step.
{
  yes 'cabins' | head -c 5000000 | tr '\n' ' '
  printf '\n\377\376\033[2J\n'
  yes 'ask crew' | head -n 80000
} | "$PROGRAM" | tail -n 2 > out
grep -q '^-- Light 1 of 8' out

# A question is still heard after a million greetings, and one stray key at the end garbles it all.
greetings() { yes 'hi there' | head -n 1000000 | tr '\n' ' '; }
{
  greetings
  echo 'where is everyone?'
  greetings
  printf 'where is everyone?\177\n'
} | "$PROGRAM" > out
grep -q 'Every cabin is cold and empty. (EYES)' out
grep -q '^The radio garbles that line' out
tail -n 2 out | grep -q '^-- Light 2 of 8'

# A note is heard in full among a million little words, and a wait's number may have any length.
{
  printf 'ask docking\nsay crew may dock if the berth is free and '
  yes 'you are' | head -n 500000 | tr '\n' ' '
  printf 'safe to be near\nwait '
  yes 1 | head -n 5000000 | tr -d '\n'
  echo
} | timeout 60 "$PROGRAM" > out
grep -q '^To wait one turn, type "wait"' out
tail -n 2 out | grep -q '^-- Light 3 of 8'
