#!/bin/sh
# Runs the built program, $PROGRAM, through the games on fuel that give it the most work.
set -e

best_play() {
  printf '%s\n' 'wait for 3' 'ask me' 'ask crew' 'ask lifeboat' 'say 5' 'ask docking' 'say 8' \
    'say 4' 'ask storm' 'say 16' 'say 12' 'say 20' dock
}

# The slowest muddle that a hill-climb found: PROCEDURE fears that the crew abandoned it, and nothing
# has been worked out about the pilot. The last wait takes 0.4 s, and the whole game 1 s.
printf '%s\n' 'wait for 2' 'ask lifeboat' 'wait for 8' 'ask storm' 'wait for 5' 'ask crew' \
  'wait for 8' 'say 2' 'wait for 7' 'say 1' 'wait for 4' 'say 4' 'say 6' 'wait for 7' 'ask me' \
  'say 1' 'wait for 6' 'say 9' 'say 6' 'wait for 6' 'say 10' 'say 4' 'wait for 3' 'wait for 2' |
  timeout 10 "$PROGRAM" --fuel 99 > out
tail -n 2 out | grep -q 'Fuel 42, 29 to spare --$'

# A hint makes no new search, so 100,000 of them are quick, and all count.
{
  yes hint | head -n 100000
  best_play
} | timeout 60 "$PROGRAM" --fuel 14 | tail -n 1 > out
grep -qx 'Fuel left: 0. Hints taken: 100000.' out

# The largest tank runs out by waiting alone.
yes wait | head -n 99 | timeout 10 "$PROGRAM" --fuel 99 > out
grep -qx 'The sums no longer work. Turns needed: 17. Fuel left: 14.' out

# A line can be tried any number of times on the same unit of fuel, and each undo that works counts.
{
  yes 'ask crew,undo,undo' | head -n 1000 | tr ',' '\n'
  best_play
} | timeout 60 "$PROGRAM" --fuel 24 | tail -n 1 > out
grep -qx 'Fuel left: 10. Hints taken: 1000.' out
