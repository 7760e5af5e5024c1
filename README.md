# The Station Half Remembers

Talk a tumbling space station into letting you dock, when only the memories on its sunlit side are
awake. It's a terminal game that reads and prints whole lines.

    stet build
    tmp/main
    tmp/main --fuel 24

## How to play
The station's mind is in six banks. Three are lit at a time, and it turns whenever you speak. It
trusts only its own words, so ask it questions, and repeat the answers when other banks are
listening. After `ask crew` and `wait for names`, typing `say 1` gives:

    -- Light 3 of 8, fond: *NAMES* LOG HOME --
    "Why, then the story goes like this:"
          [4] Six people live aboard me. (NAMES)
          [1] Every cabin is cold and empty. (you said)
      so  [5] The crew are missing. (stored in NAMES)
    "Oh. Oh, where has everybody gone?"

A conclusion goes into the brightest bank, the one in stars, and sleeps when that bank does. To dock,
you need the right conclusions awake at the same moment. Take care what you bring up: with half the
story, it can conclude some terrible things.

| Type | To |
|-|-|
| `ask crew`, or `where is everyone?` | ask about me, crew, docking, lifeboat, storm or station |
| `say 1`, or `say the cabins are empty` | repeat something that it has said |
| `dock` | ask for the berth, or hear what's in the way |
| `hello` | hail it, unless a question, a note or a request to dock follows |
| `wait`, `wait for 7`, `wait for grief` | let it turn once, to light 7, or until GRIEF is the brightest |
| `notes`, `why 1`, `sky` | review what it has said, a note's premises, or the tumble |
| `undo` | take back your last line that took any turns |
| `hint`, `help`, `quit` | get a next move, read the instructions, or leave |

The last three rows cost no turn. Nor does a line that the radio garbles, such as `say -1` or one
with a stray key's code in it, or an unclear request to dock or a misquoted note, even after a
greeting.

`wait 3` could mean three turns or light 3, so the game takes no turn, and says what to type.

`undo` goes back one step, which may be the whole of a long wait. The station never forgets, so you
can't take back a line at which it stored a conclusion, even a fear, and `undo` tells you so. Nor
can you take back the line that ends the game.

It follows only a little English. A question's topic goes by keywords, so `what is your name?` is
taken to be about you, the pilot. A note's pronouns are ignored, so `you are missing` repeats "The
crew are missing".

A note with "if", "until" or "never" in it is heard only by its number, by one word alone, or in full
and in order. Capitals, punctuation, plurals and little words such as "the" don't matter, and "you
are" may stand for "I am". Other words that pick it out, even faithful ones, get "That isn't quite
what it said", and take no turn.

That rule covers only those notes. Any other is heard by some of its words, in any order, so long as
they keep its denial, if it has one. So it can still be heard in words that mean something else:
`say the storm was one year ago` repeats "The debris storm was thirty-one years ago".

## A visit on fuel
The ordinary game can't be lost. With `--fuel N`, from 14 to 99, every turn burns one unit, even a
turn of waiting, and 14 is just enough.

    -- Light 1 of 8, courteous: *EYES* PROCEDURE HOME -- Fuel 24, 10 to spare --

Your spare is the fuel less the fewest turns in which any play could dock from here. The first turn
that leaves it below zero ends the game. A hint begins a shortest way, and the ending counts your
hints. An `undo` that works gives back the line's fuel, and counts as a hint.

## What's proved
These hold for every line that you could type, at any point in any game.

- **Reasoning.** It draws just the conclusions and fears that the rules in NOTES.md call for, from
  its lit banks and your line. Each lists all its premises, and each premise was either just said or
  already in the lit bank that's named. The conclusion is stored in the brightest bank.
- **Fears.** It never concludes that you're an impostor while "The pilot is Tamsin" is lit, or that
  it killed them while "The lifeboat made port" or "I saved them" is. Nor does it conclude one of
  those and its fear in the same reply. When you repeat a fear, it recalls that fear's own answer if
  that's lit, and otherwise asks for it.
- **Replies.** A reply quotes only lit memories, what you just said and what it has just concluded.
  It states each new conclusion and its premises, and a question gets every lit fact on its topic.
- **Memory.** No line erases, alters or moves a memory, not even `undo`, and only the brightest bank
  gains any.
- **Notes.** Only a statement in your notes can be repeated. Each note was quoted in a reply, is
  really held by every bank that it names, and keeps its number unless you take back the line that
  made it. Every conclusion is in the notes, and so are its premises.
- **The tumble** has eight lights in a fixed order. At each turn one bank rises and is the
  brightest, and its opposite sets. NAMES, PROCEDURE and GRIEF are lit together in just one.
- **Turns.** Talking, hailing and `wait` take one turn. `wait for` stops at the first light that
  fits, which may be this one, unless a game on fuel is lost on the way. Other commands take none,
  and a line that's garbled or isn't understood changes nothing.
- **Undo** puts the whole game back as it was before your last line that took any turns. Your hints
  stay counted, with one more on fuel, and you can't go back a second step. It's refused only if
  there's no line to take back, the station stored a conclusion or a fear at that line, or the game
  has ended. Then it changes nothing.
- **Docking.** A request to dock succeeds exactly when the docking rule and its three conditions are
  lit, and every lit fear has its answer lit too. No line docks you at any other time. While the
  rule is lit, a refusal names exactly the lit fears whose answers are dark. Otherwise it names none.
- **Without fuel, you can always win.** There's always a hint, and its move adds a note, stores a
  conclusion or docks. If you ask again after a hint's wait, you get the same move, with no wait.
  You always dock, whether you do all that each hint says, or just the first thing.
- **Fuel.** Each turn burns one unit, nothing else burns any, and only `undo` gives any back. The
  turns needed are exactly the fewest in which you could dock without an `undo`, counting the notes
  that you still need and the fears that you have to answer. Until you dock or quit, the game goes on
  after a line exactly when you have fuel for those turns.
- **Hints on fuel.** A hint begins a shortest way to dock, and of those, one that starts with the
  longest wait. Following the hints never lowers your spare, and always docks, whether you do all
  that each one says, or just the first thing.
- **Fuel doesn't change the station.** What it concludes and remembers, which notes you get and how
  it tumbles all follow the same exact rules in both games.
- **No line crashes or hangs the game,** short of running out of memory or taking 2^63 turns or
  hints.

## Where the proofs stop
- They begin with the command that a line is read as. Which command your words mean is only tested.
  That includes whether a line is garbled, what follows a greeting, whether a line asks to dock,
  whether a wait has just a number, and whether a line is faithful to a note.
- They end with what a line does to the game, and what the reply quotes. The words and the layout on
  the screen are only tested, including whether `undo` says that it worked, or why it didn't.
- They cover the move that's worked out for a hint. That `hint` prints that very move, in words that
  make it when you type them back, is only tested.
- They take the story in src/facts.stet as given: each fact's topic, first bank and premises, and
  each fear's answer. Tests check those answers, and which first memories the arguments rest on.

## What's only tested
- That the printed replies, notes and status line match the reasoning and the tumble.
- That manner and the account of the crew differ in every light, and that an account lists the
  conclusion that it's made from.
- That its own words, in a manner, an aside, an account or a question, have no detail from a dark
  bank. The test listens for the phrases in a list in src/voice.tests, so add any new detail there.
  Its questions have to be yes-or-no ones, apart from those listed there.
- Which premises it says that an argument lacks, and that the ordinary hints are quick: a new game
  takes at most 25 of them.
- That the station's words are the same with fuel as without, and the same after an `undo` as if
  you'd never typed the line.
- On fuel: that a new game needs 14 turns, which of several equally good lines a hint picks, that it
  picks the same one after its wait, that a long wait stops at the very turn that loses, which hint a
  loss recalls, the count of the hints that you type, and how the gauge is printed.
- Speed on fuel. A turn's search usually takes a few milliseconds. The slowest reply that a hunt
  through some 400,000 muddled games found was a long wait of 0.4 s, which test/fuel.sh plays.
- The command line, the opening, the endings, and reading and writing the terminal.
