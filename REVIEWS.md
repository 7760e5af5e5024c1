# Reviews

## 2027-01-07, at 624108b
### What I tried
All of it was on the built program.
- 2,000 random games, with and without fuel (351,000 lines), against a separate model of the rules.
  It checked each conclusion, premise, bank and note, each `undo`, the fuel burned, the hint count,
  and that the hints dock and keep the spare. Nothing differed. The 24 given cases match too.
- 400 games on fuel that were muddled on purpose. The slowest reply took 0.09 s.
- Asking for a hint after every line, parts of notes, and questions with a stray keyword.
- The edges of `--fuel`, byte-order marks, CR LF, a line of 15 MB, input that can't be read, output
  that can't be written, and the game piped into itself. These showed nothing wrong.

### Bugs
1. **Without fuel, the hints can send you round the tumble for ever.**
   - Input: in a new game, type `hint` before every line, and then the first thing that it says. That
     gives `wait for 3`, `ask me`, `wait for 1`, `say 4`. Go on with `hint`, `wait for 3`, `hint`.
   - Right answer: `Try "ask crew".`, or another move for this light. I've waited just as I was told,
     and nothing else has changed. The hint is the help for a player who's stuck, and README.md says
     that following the hints always docks.
   - It did: each time I reach the light that it named, it puts the same move off again.

         in light 2   Try "wait for 3", and then "ask crew".
         in light 3   Try "wait for 5", and then "ask crew".
         in light 5   Try "wait for 7", and then "ask crew".
         in light 7   Try "wait for 1", and then "ask crew".
         in light 1   Try "wait for 3", and then "ask crew".

     A player who types both halves of a hint before asking again does dock. So did a new game on
     fuel, with a hint before every line.

2. **A note is heard in words that drop its condition.** This one is small.
   - Input: `ask lifeboat`, `say the lifeboat won't launch`. Or `ask docking`, `say crew may dock`.
   - Right answer: "That isn't quite what it said", the note, and no turn. NOTES.md says so of words
     that "drop or move its denial or its condition". These drop "until everyone is strapped in" and
     "if the berth is free and I am safe to be near".
   - It did: it took a turn, and heard the whole note. In light 6, with "The crew are missing" lit,
     "the lifeboat won't launch" had it conclude that the whole crew left in it. Tests in
     src/command.tests expect such lines to be heard, so they and NOTES.md disagree.

### For the owner to decide
These look deliberate, but each can cost a player a run.
- **`undo` can't mend the worst slips.** With `--fuel 24`, type `wait for 4`, `ask storm`, `undo`. "I
  killed them" stays, and the game says "There's nothing that you can take back", with no reason. The
  ticket asks to take back any line that took turns. This is the open question in NOTES.md.
- **A question about the game is put to the station.** After `wait for 4`, `how long do I have?` asks
  about the storm, and stores "I killed them". After `wait for 3`, `how do I undo?` asks about the
  pilot and stores a conclusion, so neither it nor the wait can be taken back.
- **`wait 1` means `wait for 1`, not one turn.** With `--fuel 20`, `wait` and then `wait 1` drifts four
  turns and loses the game, where one more turn would have left 6 to spare. The help has no such form.
- **A number that's spelled out is a word of a note.** After `wait for 3`, `ask me`, `ask crew` and
  `wait for 6`, `say seven` repeats note 1, "Tamsin Oyelaran is seven years old", and not note 7. That
  stores the fear that you're an impostor.

## 2027-01-07, again, at c420308
The code is the same as above, so those two bugs are still open. I looked where that review didn't.

### What I tried
All of it was on the built program. Only the last two found anything.
- 500 random games on fuel, each beside the same game without it. I compared the station's words,
  checked 736 hints against every line that should come before them, and replayed all 433 losses for
  their sums and their hint. The 212 that came in a wait were replayed a turn at a time.
- A real terminal: Ctrl-D in the middle of a line, an interrupt, stopping and resuming, a resize, an
  arrow key and Backspace.
- 600 ordinary games (32,000 lines), checking replies against `notes`: whether a note that's called
  dark is dark, each ending's scene and count, and words that a lit conclusion contradicts.
- Some 70 lines in a player's own words: pronouns, denials, courtesies and the station's name.

### Bugs
All four are small, and only the second costs a turn.

1. **Only some pronouns are ignored, so a true note is said not to be in the notes.**
   - Input: `ask crew`, `wait for 3`, `say 1`, `wait for 6`, `say they are missing`. Or `wait for 3`,
     `ask me`, `say she is seven years old`.
   - Right answer: it hears "The crew are missing", or "Tamsin Oyelaran is seven years old". README.md
     says that a note's pronouns are ignored, and these are the right ones.
   - It did: "That isn't in your notes." With the wrong pronoun, `say you are missing` and
     `say you are seven years old` are both heard.

2. **A note is heard in words that move its denial.** The last review found a dropped condition.
   - Input: `wait for 3`, `ask me`, `wait for 1`, `say 4`, `wait for 1`, `ask me`, and then
     `say Tamsin is never home`, or `say Tamsin is late? Never!`.
   - Right answer: "That isn't quite what it said", the note, and no turn, as NOTES.md says and as
     `say Tamsin is never late` gets. Each says the opposite of "Tamsin never left home. She is only
     late."
   - It did: it heard the note, and took a turn.

3. **`ask me` isn't understood with a "please" after it.**
   - Input: `ask me please`, or `ask me again`.
   - Right answer: it asks about the pilot, since README.md says that a topic goes by keywords.
     `ask crew please` and `ask about me please` both work.
   - It did: "You can ask about: me, crew, docking, lifeboat, storm, station."

4. **A colon after a number spoils the command.**
   - Input: `ask crew`, `say 1:`. Or `wait for 7:`.
   - Right answer: the same as for `say 1.` and `wait for 7.`. NOTES.md says that punctuation doesn't
     matter in commands.
   - It did: "That isn't in your notes", and "You can wait one turn, for a light from 1 to 8, …".

### For the owner to decide
In the first two, *ready* means after `wait for 3`, `ask me`, `ask crew`, `ask lifeboat`, `say 5`,
`ask docking`, `say 8`, `say 4`, `ask storm`, `say 16`, `say 12` and `say 20`, when `dock` would win.
- **A greeting turns an unclear request to dock into a lost turn.** When ready with `--fuel 14`,
  `Hello Kittiwake Station, may I dock?` is a hail, and loses the game. So does `Hello, can you let me
  dock?`. Without the "Hello", each is free, and the game says what to type. Two rules in NOTES.md meet
  here: that such a line is a hail, and that an unclear request takes no turn. "Kittiwake Station" is
  the name that the opening gives.
- **It sounds unconvinced when it's convinced.** When ready, `say the berth is free` gets "That bears
  on docking. But I must hold it myself when you ask to dock." It does hold it, in GRIEF, which is lit.
- **Addressing the station changes the topic.** `Kittiwake, who am I?` and `ask the station about me`
  each spend a turn on its hull and its dish, and say nothing of the pilot.
- **Half a number is heard as all of it.** After `wait for 2` and `ask storm`, `say the storm was one
  year ago` is shown as "thirty-one years ago (you said)", and stores a conclusion.
- **An account can deny a lit conclusion.** After `wait for 3`, `ask me`, `wait for 1`, `say 4`, `say 5`
  and `say 5`, `ask crew` says that all six died together, while "The pilot is Tamsin, of my own crew"
  is lit. That conclusion isn't among those that NOTES.md has an account go by.
