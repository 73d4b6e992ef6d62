# Notes

## Open questions
- **What may a card do?** The brief doesn't say. Cards use a fixed set of effects: gain, lose, draw,
  discard, destroy and cancel. A game that needs others can't be entered.
- **May the designer or the instructor see hands?** We assume not, since a student often plays in
  their own playtest. A ruling is made from what's on the table.
- **Who is an instructor?** Whoever the designer names for a playtest. Nothing checks that they
  teach a class, and nobody is asked before they're named as an instructor or a player.
- **What about a loop that never repeats exactly,** such as one that gains a point each time round?
  The brief only covers exact repeats. We also pause a chain that has gone on for a long time.

## What must always hold
1. Every triggered effect is resolved or canceled exactly once.
2. A replacement never applies to its own result.
3. An exact repeat of the game state within one chain pauses play.
4. Nobody is shown another player's hidden cards, or can work them out from who is asked what.
5. One person is asked at a time, only they can answer, and an answer counts once.
6. The referee never guesses. Where the rules conflict or give no answer, play waits for the designer.
7. Every ruling that was needed is on the instructor's trace, and nobody can change or remove it.
