# Notes

## Rules that must always hold
1. The station reasons only from its lit banks and the line that I've just said.
2. A memory that goes dark comes back unchanged. Nothing is ever erased or moved, not even a fear.
3. Every conclusion names all its premises, and is stored in the bank that's brightest.
4. The tumble repeats exactly, so I can learn it.
5. Its manner, and its account of the crew, differ in every combination of lit banks.
6. It lets me dock when I've convinced it, and never before.
7. I can repeat only what the station has said, and each of my notes is something that it holds.
8. It never takes up a fear while a lit conclusion contradicts it.
9. A garbled or unclear line, a misquoted note or a refused `undo` changes nothing, and a later `undo`
   passes over it.
10. After an `undo` that works, the game goes on just as if I'd never typed that line, apart from the
    count of hints, and that there's nothing more to take back.
11. Without `--fuel`, nothing that I say can make the game impossible to win. With it, the game goes
    on exactly as long as some way to dock fits the fuel.
12. Following the hints always docks, and never lowers my spare fuel, even if I ask before every line
    and type just the first thing that each hint says.
13. Fuel changes nothing of what the station says, concludes or remembers, or of how it tumbles.

## Other rules that a player would notice
These are the ones that neither SPEC.md nor README.md gives.

### What the station concludes
- It thinks only about what the line brings up, and takes one step at a time. Waiting draws no
  conclusions.
- A question draws a conclusion on its topic if every premise is lit, and no copy of it is. So the
  station may discover again what a dark bank holds.
- A repeated premise draws a true conclusion if the other premises are lit, and the brightest bank
  doesn't have it yet. The clearance is the exception, since I have to ask for it.
- A repeated statement lasts for one reply, and isn't stored.
- A fear arises from a question or a repeated premise in the same way, but not while a copy of it is
  lit, or while its answer is in mind or is being drawn in the same reply. Each has one answer, and
  nothing else quiets it once it's stored, not even a conclusion that contradicts it.

  | Fear | Its answer | All that contradicts it |
  |-|-|-|
  | The pilot is an impostor | Tamsin Oyelaran would be thirty-eight by now | The pilot is Tamsin |
  | I killed them | The whole crew left in the lifeboat | The lifeboat made port; I saved them |
  | They left me, and chose never to call | I went deaf | Nothing else |

### What the station says
- An account of the crew is a guess, and isn't stored. The lit memories that it's made from are
  listed under it. It goes by the first of these that's lit: the lifeboat made port, it saved them,
  they left in the lifeboat, it killed them, they're missing.
- The station knows what an unfinished argument lacks, and asks for it without giving the answer.
  Its question may name the cabins, the lifeboat, the berth or signing out, but no other detail from
  a dark bank. The advice in brackets after that question, the notes and the hints are the pilot's
  or the narrator's, and may speak of dark banks.
- The light at docking chooses the welcome, and two optional conclusions choose the last scene.

### How a line is read
- A line is garbled if it has a control character other than a tab or a carriage return, anything
  outside ASCII other than ‘ ’ “ ” – — and …, or a "-" straight before a digit. The game says so,
  and shows the status. A byte-order mark at the very start of the input isn't part of a line.
- Capitals don't matter. Punctuation separates words, but a colon stays with the number before it,
  as in 04:12. A closing "?" makes a question of a line that doesn't begin with a command, and a "?"
  with no words is `help`.
- A line can repeat only one statement.
- A word that names a note may have "the" before it. "Won't" alone counts as one word.
- Where "you are" may stand for "I am" in a note, "am" can't just be left out.
- Words that drop or move a note's denial, as "I called" does with "Nobody has ever called", get
  "That isn't quite what it said…" with the note.
- A line asks to dock only if it's a plain request, such as "may I dock?", with at most a greeting,
  an introduction or a "please". If it's unclear, the game says what to type.
- An opening "hello", "hi" or "hail" is taken off, with one "there", "station" or "Kittiwake" straight
  after it. If the rest, typed alone, would ask about a topic, repeat a note or ask to dock, or be
  refused as an unclear request or a misquoted note, the line does the same. Any other line that opens
  so is a hail, even if the rest is a command or isn't understood.
- `undo` has to be the line's only word.
- `wait` or `w` is refused with any number in digits and no other word, but `wait light 4`,
  `wait until 5` and `wait grief` all wait.

### Turns, fuel and hints
- There's no clock and no saved game. The end of the input is the same as `quit`.
- `sky` shows the lights that I drifted past, since I watched them go by.
- A refused `undo` never falls back on an earlier line. When a stored conclusion or fear is the
  reason, even a copy of one that another bank has, it says "You can't take that back: the station
  drew a conclusion from it." Otherwise it says "There's nothing that you can take back."
- A wrong value for `--fuel` is refused on standard error, with status 2 and no game. For a number
  outside the range, the message gives the range.
- The turn that docks may burn the last unit of fuel.
- A loss exits with status 0. In place of the status line come the sums, and the hint from just
  before the turn that lost.
- After its wait, a hint on fuel picks the first of these that keeps to a shortest way: `dock`; `ask`
  me, crew, docking, lifeboat, storm, station; `say` with the lowest number.
- A win on fuel ends with the fuel left and the hints taken. An ordinary win offers `--fuel 24`.
