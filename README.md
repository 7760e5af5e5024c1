# The Station Half Remembers

Talk a tumbling space station into letting you dock, when only the memories on its sunlit side are
awake. It's a terminal game that reads and prints whole lines.

    stet build
    tmp/main

## How to play
The station's mind is in six banks. Three are lit at a time, and it turns whenever you speak. It
trusts only its own words, so ask it questions, and repeat the answers when other banks are
listening. After `ask crew` and `wait for names`, typing `say 1` gives:

    -- Light 3 of 8, fond: *NAMES* LOG HOME --
    "Why, then the story goes like this:"
          [4] Six people live aboard me. (NAMES)
          [1] Every cabin is cold and empty. (you said)
      so  [5] The crew are missing. (stored in NAMES)
    "Oh. Oh, where has everybody gone?"

A conclusion goes into the brightest bank, the one in stars, and sleeps when that bank does. To dock,
you need the right conclusions awake at the same moment. Take care what you bring up: with half the
story, it can conclude some terrible things.

| Type | To |
|-|-|
| `ask crew`, or `where is everyone?` | ask about me, crew, docking, lifeboat, storm or station |
| `say 1`, or `say the cabins are empty` | repeat something that it has said |
| `dock` | ask for the berth, or hear what's in the way |
| `hello` | hail it |
| `wait`, `wait for 7`, `wait for grief` | let it turn once, to light 7, or until GRIEF is the brightest |
| `notes`, `why 1`, `sky` | review what it has said, a note's premises, or the tumble |
| `hint`, `help`, `quit` | get a next move, read the instructions, or leave |

The last two rows cost no turn.

## What's proved
- Each conclusion lists all its premises, and each premise was either just said or already in the
  lit bank that's named. The conclusion is stored in the brightest bank.
- No memory is ever erased, altered or moved, and only the brightest bank gains any.
- Repeating a premise of a true conclusion while its other premises are lit always leaves that
  conclusion in the brightest bank. The clearance is the exception, since you have to ask for it.
- A request to dock succeeds exactly when the docking rule and its three conditions are lit, and
  every lit fear has its answer lit too. No line docks you at any other time.
- The tumble has eight lights in a fixed order. At each turn one bank rises and is the brightest,
  and its opposite sets. Your name, the procedure and its grief are awake together in just one.

## What's only tested
- That the printed text matches that reasoning, and how your lines are understood.
- That manner and the account of the crew differ in every light, and that a few telling details,
  such as your name, aren't spoken while they're in the dark.
- When a question draws a conclusion, and when a fear arises.
- That the game can still be won whatever you've said. Tests follow the hints to the end after long
  random visits.
