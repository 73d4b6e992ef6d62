# Notes

## What must always hold
1. Every triggered effect is resolved or canceled exactly once.
2. A replacement never applies to its own result.
3. An exact repeat of the game state within one chain pauses play.
4. Nobody is shown another player's hidden cards, or can work them out from costs or from who is asked
   what.
5. One person is asked at a time, only they can answer, and an answer counts once.
6. The referee never guesses. Where the rules conflict or give no answer, play waits for the designer.
7. Every ruling that was needed is on the instructor's trace, and nobody can change or remove it.
8. One designer can't use up the room that everyone else needs, with or without idempotency keys.
9. A loss that would end the game is never canceled for going below zero, unless that counter's own
   rule says so.
10. Everyone has just the seat and the role that the designer named.
11. Every card that's played is paid for once, at the price that its option showed, before anyone
    responds to it or any of its effects resolves. Paying never takes a counter below zero, and never
    ends the game.
12. A player who could play a response is never skipped. A game reaches the same table, log and
    rulings as it would if those who were skipped had been asked and had passed.
13. A playtest can always be stopped. The one limit is memory: on a full server, a chain of thousands
    of effects can't be stopped until the server is given more.
14. What a ruling and `pending` say about a chain is true.

## Other rules
These are the rules that neither SPEC.md nor README.md gives.

### Cards and effects
- A card with a trigger, a replacement or a cost change is in play as soon as it's played, and any
  other is discarded. A card doesn't trigger on being played, paid for or destroyed itself.
- Targets are chosen before anyone responds. An effect with one possible target takes it, and one with
  none is canceled. A cancel may aim at any other pending effect, and a destroy at any card in play.
- A player orders their own triggered effects by picking the next to resolve.
- Too few cards for a discard needs no ruling. The player discards what they hold.
- An amount of 0 triggers nothing and isn't replaced, and `of_event` never gives less than 0.
- The referee says why a game ended, and names no winner. Whatever is still pending is canceled.

### Costs
- Each copy of a cost change counts, and one with no `who` fits anyone.
- Only the counters in a price matter, so a debt in another doesn't stop a player from paying.
- `cannot_pay` has the cards that are left out just for their price, each once, in hand order. So at a
  response it has only responses.
- A price lists its counters in the design's order and then its discards, and leaves out zeros.
- A card is played, and then paid for before anything is ordered or aimed: first its counters, in the
  design's order, and then its discards, which its player picks.
- A payment never pauses for `huge_amount`, and there's no refund.
- Each counter paid could count as a `lose` event, and all the discards as one `discard` event, about
  the payer and with the amount paid. `cost_triggers` comes up once for the card, after its discards.
- A payment's effects are made in the order paid, after the ones that the play triggered, and then
  they're all ordered together. They have no limit of their own, so the largest payment makes some
  45,000 before `chain_limit` pauses play.

### Responses
- Players may respond after a card is played or an effect triggers, if any effect is then pending. So
  a card with no effects of its own takes hold at once. A phase's own effects start no round of
  responses, but a response to a trigger may cancel one.
- A round ends with the player whose effect is next. Each round considers everyone afresh.
- A response card can also be played as an ordinary play.
- A player whose deck was stacked, or whose playtest doesn't say, might hold any of the design's
  responses. One with an empty hand holds none.

### Replacements
- A replacement also applies to what other replacements made of an effect. An effect that the result
  triggers is a new one, and may be replaced afresh.
- A replacement sees the amount as written, even if the deck or the hand has fewer cards.
- A prevented effect counts as canceled, but only a `cancel` effect makes a `cancel` event.
- A replacement that prevents an effect doesn't count toward a chain's 1,000.

### Rulings
- The designer and the instructor see no hands but their own, so a ruling is made from the table.
- A ruling on the trace lists at most 20 options and 20 pending effects. The prompt has them all.
- After "Resolve this effect anyway", the next repeat pauses too.
- A loss of more than a billion pauses for `huge_amount` before any `below_zero` rule is looked at,
  even if it would end the game.
- When a counter's own `below_zero` cancels an effect, the log names the counter.
- In a playtest that was saved when replacements counted as effects, an open ruling's question has the
  true count, and the trace and the log have the old one. If its chain had been told to go on, the next
  pause for effects comes late, by one for each replacement before that ruling.

### People, names and limits
- A designer may name any account as a player or as the instructor, and nobody is asked first.
- A player who is given an empty `deck` counts as stacked.
- Names in a design are compared exactly, so "Spark" and "Spark " are different cards. They're shown
  as written.
- A design has at most 256 KB, 12 phases, 16 counters and 120 cards in a deck. A card has at most
  8 effects, 4 triggers, 4 replacements and 4 cost changes.
- A playtest whose log has 50,000 entries can only be stopped.
- A designer's allowance holds some 400,000 entries of log. The largest payment takes 40 to 100 MB of
  it, and with the very longest names it gets 409.
- Each revision that's sent with an `Idempotency-Key` takes 1 KB of the allowance, for good.
