# The Station Half Remembers

This is a puzzle game for the terminal, which reads and prints whole lines. You're a pilot, and you
have to talk a tumbling space station into letting you dock. Only the memories on its sunlit side are
awake, so you carry its own words from one side of its mind to the other, until it has worked out who
you are and what became of its crew.

Build the game with `stet build`, and start it with `tmp/main`.

## How to play
The station's mind is in six banks, and three are lit at a time. Each combination is called a light.
There are eight, and the station turns to the next whenever you speak. It trusts only its own words,
so ask it questions, and repeat the answers when other banks are listening. Each statement that it
makes becomes one of your numbered notes.

This example asks about the crew, waits until NAMES is the brightest bank, and repeats note 1. Then
the input ends, so the pilot leaves.

    $ printf '%s\n' 'ask crew' 'wait for names' 'say 1' | tmp/main | tail -n 9
    -- Light 3 of 8, fond: *NAMES* LOG HOME --
    "Why, then the story goes like this:"
          [4] Six people live aboard me. (NAMES)
          [1] Every cabin is cold and empty. (you said)
      so  [5] The crew are missing. (stored in NAMES)
    "Oh. Oh, where has everybody gone?"

    -- Light 4 of 8, mourning: *GRIEF* NAMES LOG --
    You back away. Behind you, the station goes on turning.

A conclusion goes into the brightest bank, the one in stars, and sleeps when that bank does. To dock,
you need the right conclusions awake at the same moment. Take care what you bring up. With half the
story, the station can reach a false conclusion, called a fear. While a fear is lit, it keeps the
berth shut, unless the conclusion that answers it is lit too.

| Type | To |
|-|-|
| `ask crew`, or `where is everyone?` | ask about me, crew, docking, lifeboat, storm or station |
| `say 1`, or `say the cabins are empty` | repeat something that it has said |
| `dock` | ask for the berth, or hear what's in the way |
| `hello` | hail it, unless a question, a note or a request to dock follows |
| `wait`, `wait for 7`, `wait for grief` | let it turn once, to light 7, or until GRIEF is the brightest |
| `notes`, `why 1`, `sky` | review what it has said, a note's premises, or the tumble |
| `undo` | take back your last line that took any turns |
| `hint`, `help`, `quit` | get a next move, read the instructions, or leave |

The last three rows cost no turn, and nor does a line that isn't understood. That includes a line
that the radio garbles, such as `say -1` or one with a stray key's code in it, and an unclear request
to dock or a misquoted note, even after a greeting. `wait 3` could mean three turns or light 3, so it
takes no turn either, and the game says what to type.

`undo` goes back one step, which may be the whole of a long wait. The station never forgets, so you
can't take back a line at which it stored a conclusion, even a fear, and `undo` tells you so. Nor
can you take back the line that ends the game.

### Repeating a note in words
You can repeat most notes by some of their words, in any order, so long as you keep the note's
denial, if it has one.

A note with "if", "until" or "never" in it is heard only by its number, by one word alone, or in full
and in order. Capitals, commas, plurals and little words such as "the" don't matter, and "you are"
may stand for "I am". Other words that pick it out, even faithful ones, get "That isn't quite what it
said", and take no turn.

### A visit on fuel
The ordinary game can't be lost. For a harder one, start with `tmp/main --fuel 24`, or any amount from
14 to 99. Every turn then burns one unit, even a turn of waiting, and 14 is just enough.

    -- Light 1 of 8, courteous: *EYES* PROCEDURE HOME -- Fuel 24, 10 to spare --

Your spare is the fuel less the fewest turns in which any play could dock from here. The first turn
that leaves it below zero ends the game, even in the middle of a wait. A hint begins a shortest way,
and the ending counts each `hint` that you typed. An `undo` that works gives back the line's fuel, and
counts as a hint too.

## Limits
The game follows only a little English.

- Of the pronouns in a note, only I, me, my, you, your and it are ignored. So `say you are missing`
  repeats "The crew are missing", but `say they are missing` isn't found.
- `ask me please` isn't understood, and a colon after a number, as in `say 1:`, spoils a command.
- A keyword can spend a turn on the wrong thing. `Kittiwake, who am I?` asks about the station, while
  `how do I undo?` and `what is your name?` ask about you, the pilot. `say seven` looks for a note with
  that word in it, and not for note 7.
- A note can be heard in words that mean something else. `say the storm was one year ago` repeats "The
  debris storm was thirty-one years ago".

The station's words don't always fit what it knows, either.

- An account of the crew may say that all six died while "The pilot is Tamsin" is lit.
- It may say "That bears on docking. But I must hold it myself when you ask to dock" of a condition
  that's already lit.

## What's proved
These hold for every line that you could type, at any point in any game.

- **Reasoning.** It draws just the conclusions and fears that the rules in NOTES.md call for, from
  its lit banks and your line. Each lists all its premises, and each premise was either just said or
  already in the lit bank that's named. The conclusion is stored in the brightest bank.
- **Fears.** It never concludes that you're an impostor while "The pilot is Tamsin" is lit, or that
  it killed them while "The lifeboat made port" or "I saved them" is. Nor does it conclude one of
  those and its fear in the same reply. When you repeat a fear, it recalls that fear's own answer if
  that's lit, and otherwise asks for it.
- **Replies.** A reply quotes only lit memories, what you just said and what it has just concluded.
  It states each new conclusion and its premises, and a question gets every lit fact on its topic.
- **Memory.** No line erases, alters or moves a memory, not even `undo`, and only the brightest bank
  gains any.
- **Notes.** Only a statement in your notes can be repeated. Each note was quoted in a reply, is
  really held by every bank that it names, and keeps its number unless you take back the line that
  made it. Every conclusion is in the notes, and so are its premises.
- **The tumble** has eight lights in a fixed order. At each turn one bank rises and is the
  brightest, and its opposite sets. NAMES, PROCEDURE and GRIEF are lit together in just one.
- **Turns.** Talking, hailing and `wait` take one turn. `wait for` stops at the first light that
  fits, which may be this one, unless a game on fuel is lost on the way. Other commands take none,
  and a line that's garbled or isn't understood changes nothing.
- **Undo** puts the whole game back as it was before your last line that took any turns. Your hints
  stay counted, with one more on fuel, and you can't go back a second step. It's refused only if
  there's no line to take back, the station stored a conclusion or a fear at that line, or the game
  has ended. Then it changes nothing.
- **Docking.** A request to dock succeeds exactly when the docking rule and its three conditions are
  lit, and every lit fear has its answer lit too. No line docks you at any other time. While the
  rule is lit, a refusal names exactly the lit fears whose answers are dark. Otherwise it names none.
- **Without fuel, you can always win.** There's always a hint, and its move adds a note, stores a
  conclusion or docks. If you ask again after a hint's wait, you get the same move, with no wait.
  You always dock, whether you do all that each hint says, or just the first thing.
- **Fuel.** Each turn burns one unit, nothing else burns any, and only `undo` gives any back. The
  turns needed are exactly the fewest in which you could dock without an `undo`, counting the notes
  that you still need and the fears that you have to answer. Until you dock or quit, the game goes on
  after a line exactly when you have fuel for those turns.
- **Hints on fuel.** A hint begins a shortest way to dock, and of those, one that starts with the
  longest wait. Following the hints never lowers your spare, and always docks, whether you do all
  that each one says, or just the first thing.
- **Fuel doesn't change the station.** What it concludes and remembers, which notes you get and how
  it tumbles all follow the same exact rules in both games.
- **No line crashes or hangs the game,** short of running out of memory or taking 2^63 turns or
  hints.

## What's only tested
The proofs begin with the command that a line is read as. They end with what that command does to the
game, and what the reply quotes. The rest is only tested.

- **Reading a line.** Tests check which command your words mean. That includes whether a line is
  garbled, what follows a greeting, whether a line asks to dock, whether a wait has just a number, and
  whether a line is faithful to a note.
- **The screen.** Tests check the words and their layout, and that the printed replies, notes and
  status line match the reasoning and the tumble. They check that `undo` says that it worked, or why
  it didn't.
- **The story.** The proofs take src/facts.stet as given, with each fact's topic, first bank and
  premises, and each fear's answer. Tests check those answers, and which first memories the arguments
  rest on.
- **The station's words.** Tests check that its manner and its account of the crew differ in every
  light, that an account lists the conclusion that it's made from, and which premises it says that an
  argument lacks. They check that its words are the same with fuel as without, and the same after an
  `undo` as if you'd never typed the line.
- **Details from dark banks.** A test checks that no manner, aside, account or question gives one
  away. It listens for the phrases in a list in src/voice.tests, so add any new detail there. The
  station's questions have to be yes-or-no ones, apart from those listed there.
- **Hints.** The proofs cover the move that's worked out for a hint. Tests check that `hint` prints
  that very move, in words that make it when you type them back, and that a new game takes at most 25
  ordinary hints. On fuel, they check which of several equally good lines a hint picks, and that it
  picks the same one after its wait.
- **Fuel.** Tests check that a new game needs 14 turns, that a long wait stops at the very turn that
  loses, which hint a loss recalls, the count of the hints that you type, and how the gauge is printed.
- **Speed on fuel.** A turn's search usually takes a few milliseconds. The slowest reply that a hunt
  through some 400,000 muddled games found was a long wait of 0.4 s, which test/fuel.sh plays.
- **The program as a whole.** Tests check the command line, the opening, the endings, and reading and
  writing the terminal.

## Finding your way in the code
Start at `Game.play` in src/game.stet, which takes a line and returns the text to print.

| In src/ | What it does |
|-|-|
| command.stet, words.stet | They read a line as a command. |
| facts.stet, sky.stet | They hold the story and the tumble. |
| station.stet, mind.stet, reason.stet | They keep the memories, and draw conclusions from the lit ones. |
| voice.stet, manner.stet, remarks.stet | They have the station's words. |
| narration.stet, ending.stet, screen.stet | They have the narrator's words and the layout. |
| planner.stet | It gives the hints of the ordinary game. |
| search.stet, position.stet | They give the hints and the gauge on fuel, from a fast copy of the rules. |
| game_spec.stet, proofs/ | They say what each command should do, and why the claims hold. |
| play/, visits.tests | They have the tests that play the game, by subject, and their shared helpers. |

To check a change, run `stet prove --thorough`, and then `stet test --thorough --scripts`.
