# Reviews

## 2027-01-07, at 624108b
### What I tried
All of it was on the built program.
- 2,000 random games, with and without fuel (351,000 lines), against a separate model of the rules.
  It checked each conclusion, premise, bank and note, each `undo`, the fuel burned, the hint count,
  and that the hints dock and keep the spare. Nothing differed. The 24 given cases match too.
- 400 games on fuel that were muddled on purpose. The slowest reply took 0.09 s.
- Asking for a hint after every line, parts of notes, and questions with a stray keyword.
- The edges of `--fuel`, byte-order marks, CR LF, a line of 15 MB, input that can't be read, output
  that can't be written, and the game piped into itself. These showed nothing wrong.

### Bugs
1. **Without fuel, the hints can send you round the tumble for ever.**
   - Input: in a new game, type `hint` before every line, and then the first thing that it says. That
     gives `wait for 3`, `ask me`, `wait for 1`, `say 4`. Go on with `hint`, `wait for 3`, `hint`.
   - Right answer: `Try "ask crew".`, or another move for this light. I've waited just as I was told,
     and nothing else has changed. The hint is the help for a player who's stuck, and README.md says
     that following the hints always docks.
   - It did: each time I reach the light that it named, it puts the same move off again.

         in light 2   Try "wait for 3", and then "ask crew".
         in light 3   Try "wait for 5", and then "ask crew".
         in light 5   Try "wait for 7", and then "ask crew".
         in light 7   Try "wait for 1", and then "ask crew".
         in light 1   Try "wait for 3", and then "ask crew".

     A player who types both halves of a hint before asking again does dock. So did a new game on
     fuel, with a hint before every line.

2. **A note is heard in words that drop its condition.** This one is small.
   - Input: `ask lifeboat`, `say the lifeboat won't launch`. Or `ask docking`, `say crew may dock`.
   - Right answer: "That isn't quite what it said", the note, and no turn. NOTES.md says so of words
     that "drop or move its denial or its condition". These drop "until everyone is strapped in" and
     "if the berth is free and I am safe to be near".
   - It did: it took a turn, and heard the whole note. In light 6, with "The crew are missing" lit,
     "the lifeboat won't launch" had it conclude that the whole crew left in it. Tests in
     src/command.tests expect such lines to be heard, so they and NOTES.md disagree.

### For the owner to decide
These look deliberate, but each can cost a player a run.
- **`undo` can't mend the worst slips.** With `--fuel 24`, type `wait for 4`, `ask storm`, `undo`. "I
  killed them" stays, and the game says "There's nothing that you can take back", with no reason. The
  ticket asks to take back any line that took turns. This is the open question in NOTES.md.
- **A question about the game is put to the station.** After `wait for 4`, `how long do I have?` asks
  about the storm, and stores "I killed them". After `wait for 3`, `how do I undo?` asks about the
  pilot and stores a conclusion, so neither it nor the wait can be taken back.
- **`wait 1` means `wait for 1`, not one turn.** With `--fuel 20`, `wait` and then `wait 1` drifts four
  turns and loses the game, where one more turn would have left 6 to spare. The help has no such form.
- **A number that's spelled out is a word of a note.** After `wait for 3`, `ask me`, `ask crew` and
  `wait for 6`, `say seven` repeats note 1, "Tamsin Oyelaran is seven years old", and not note 7. That
  stores the fear that you're an impostor.
