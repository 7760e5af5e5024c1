# Notes

## Open questions
- SPEC.md doesn't say how much "what you have just said" covers. Here it's one statement, for one
  reply. If a line could carry every premise, the light wouldn't matter.
- SPEC.md gives no way to lose, so there is none: no fuel, no clock, and no saved game.

## Rules that must always hold
1. The station reasons only from its lit banks and the line that I've just said.
2. A memory that goes dark comes back unchanged. Nothing is ever erased or moved.
3. Every conclusion names all its premises, and is stored in the bank that's brightest.
4. The tumble repeats exactly, so I can learn it.
5. Its manner, and its account of the crew, differ in every combination of lit banks.
6. It lets me dock when I've convinced it, and never before.
7. Nothing that I say can make the game impossible to win.
