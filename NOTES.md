# Notes

## Open questions
None.

## Rules that must always hold
1. The station reasons only from its lit banks and the line that I've just said.
2. A memory that goes dark comes back unchanged. Nothing is ever erased or moved.
3. Every conclusion names all its premises, and is stored in the bank that's brightest.
4. The tumble repeats exactly, so I can learn it.
5. Its manner, and its account of the crew, differ in every combination of lit banks.
6. It lets me dock when I've convinced it, and never before.
7. Without `--fuel`, nothing that I say can make the game impossible to win.
8. I can repeat only what the station has said, and each of my notes is something that it holds.
9. It never takes up a fear while a lit conclusion contradicts it. "The pilot is Tamsin" contradicts
   "The pilot is an impostor". "The lifeboat made port" and "I saved them" contradict "I killed them".
10. A line that's garbled, unclear or a misquoted note changes nothing, and `undo` passes over it.
11. A game on fuel goes on exactly as long as some way to dock fits the fuel. Following its hints
    never lowers my spare, and always docks.
12. Fuel changes nothing of what the station says, concludes or remembers, or of how it tumbles.
13. After an `undo` that works, the game goes on just as if I'd never typed that line, apart from the
    count of hints, and that there's nothing more to take back.
14. An `undo` that's refused changes nothing, and a later `undo` passes over it.
15. If I ask for a hint before every line, and type just the first thing that it says, I always dock.

## Other rules that a player would notice
- A line carries one statement, for one reply.
- There's no clock and no saved game, and without `--fuel` there's no way to lose.
- `--fuel` takes 14 to 99. Any other value is refused on standard error, with status 2 and no game.
  For a number outside the range, the message gives the range.
- Every turn burns one unit, including each turn of a wait and the turn that docks, which may burn
  the last. The turns needed are the fewest in which any play could dock, and my spare is the fuel
  less those.
- The first turn that leaves the spare below zero ends the game, with status 0, even in the middle
  of a wait. In place of the status come the sums, and the hint from just before that turn.
- If I type a hint's wait and ask again, I get the rest of that same hint, with no wait.
- On fuel, a hint begins a shortest way that first waits longest. Its move is the first of these that
  keeps to a shortest way: `dock`; `ask` me, crew, docking, lifeboat, storm, station; `say` with the
  lowest number.
- A win on fuel ends with the fuel left, and the hints taken: one for each `hint` that I typed, and
  one for each `undo` that worked. An ordinary win ends by offering `--fuel 24`.
- `undo` takes back the whole of my last line that took any turns, passes over lines that took none,
  and takes no turn itself. It's refused at the start, after an `undo` with no turn since, once the
  game has ended, and if the station stored anything at that line, even a copy of a conclusion that
  another bank has. No refusal falls back on an earlier line.
- When a stored conclusion or fear is the reason, `undo` says "You can't take that back: the station
  drew a conclusion from it." Its other refusals say "There's nothing that you can take back."
- `undo` has to be the line's only word. As with other commands, capitals and punctuation don't
  matter, and after a greeting it's a hail.
- `wait` or `w` with any number in digits, and no other word, is refused. `wait light 4`,
  `wait until 5` and `wait grief` all wait.
- `sky` shows the lights that I drifted past, since I watched them go by.
- The station thinks only about what the line brings up, and takes one step at a time. Waiting draws
  no conclusions.
- A question draws a conclusion on its topic if every premise is lit, and no copy of it is.
- A repeated premise draws a true conclusion if the other premises are lit, and the brightest bank
  doesn't have it yet. The clearance is the exception, since you have to ask for it.
- A repeated statement isn't stored. Only the conclusions that it leads to are.
- The station can't tell that a dark bank holds a conclusion, so it may discover it again.
- A fear is a false conclusion, and is as permanent as any other. It doesn't arise while a copy of
  it is lit, or while its answer is in mind or is being drawn in the same reply. It stops a docking
  only while it's lit and its one answer isn't, whatever else contradicts it.
- While the docking rule is lit, a refusal to dock names exactly the lit fears whose answers are dark.
  While the rule is dark, it names none.
- "Tamsin never left home" contradicts no fear.
- When I repeat a fear, it recalls that fear's own answer if that's lit, and otherwise asks for it.
- The accounts of the crew are the station's guesses, and aren't stored. The lit memories that each
  is made from are listed under it. It goes by the first of these that's lit: the lifeboat made
  port, it saved them, they left in the lifeboat, it killed them, they're missing.
- The station knows what an unfinished argument lacks, and asks for it without giving the answer.
  Its question may name the cabins, the lifeboat, the berth or signing out, but no other detail from
  a dark bank. The advice in brackets after that question, the notes and the hints are the pilot's
  or the narrator's, and may speak of dark banks.
- One word alone, or with "the" before it, just names a note. "Won't" is one word.
- A note with "if", "until" or "never" in it is otherwise heard only by its number, or in full and in
  order. "You are" may stand for "I am", but "am" can't just be left out. Any other words that pick
  out just that note get "That isn't quite what it said…" with the note, and take no turn.
- Any other note can be repeated by some of its words. If they drop or move its denial, as "I called"
  does with "Nobody has ever called", they get that same reply.
- An opening "hello", "hi" or "hail" is taken off, with one "there", "station" or "Kittiwake" straight
  after it. If the rest, typed alone, would ask about a topic, repeat a note or ask to dock, the line
  does that. If it would get "To ask for the berth…" or "That isn't quite what it said…", the line
  gets that, and takes no turn. Any other line that opens so is a hail, even if the rest isn't
  understood.
- A line asks to dock only if it's a plain request, such as "may I dock?", with at most a greeting,
  an introduction or a "please". If it's unclear, the game says what to type, and takes no turn.
- A line is garbled if it has a control character other than a tab or a carriage return, anything
  outside ASCII other than ‘ ’ “ ” – — and …, or a "-" straight before a digit. The game says so,
  and shows the status. A byte-order mark at the very start of the input isn't part of a line.
- A line that isn't understood costs no turn, and the end of the input is the same as `quit`.
- The light at docking chooses the welcome, and two optional conclusions choose the last scene.
