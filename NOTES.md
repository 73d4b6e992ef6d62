# Notes

## What must always hold
1. Every triggered effect is resolved or canceled exactly once.
2. A replacement never applies to its own result.
3. An exact repeat of the game state within one chain pauses play.
4. Nobody is shown another player's hidden cards, or can work them out from who is asked what.
5. One person is asked at a time, only they can answer, and an answer counts once.
6. The referee never guesses. Where the rules conflict or give no answer, play waits for the designer.
   That includes a loss below zero that wouldn't end the game, if neither its counter nor the design
   has an answer.
7. Every ruling that was needed is on the instructor's trace, and nobody can change or remove it.
8. One designer can't use up the room that everyone else needs, with or without idempotency keys.
9. A loss that would end the game is never canceled for going below zero, unless that counter's own
   rule says so.
10. Everyone has just the seat and the role that the designer named.
11. Every card that's played is paid for once, at the price that its option showed, before anyone
    responds to it or any of its effects resolves.
12. Paying never takes a counter below zero, and never ends the game.
13. Costs tell nobody anything about another player's hidden cards.
14. A player who could play a response is never skipped.
15. With skips, a game reaches the same table, log and rulings as it would if those players had been
    asked and had passed.
16. A playtest can always be stopped. The one limit is memory: on a full server, a chain of thousands
    of effects can't be stopped until the server is given more.
17. What a ruling and `pending` say about a chain is true.

## Other rules
- A chain begins with a played card or a phase, and ends when no effect is pending. Newer effects
  resolve before older ones, and a card's own effects resolve in the order that they're written.
- A card with a trigger, a replacement or a cost change is in play as soon as it's played, and any
  other is discarded. A card doesn't trigger on being played, paid for or destroyed itself.
- In each counter, a card's price is its cost plus every cost change already in play that fits its
  player. Each copy counts, and a total below zero is zero. A cost change with no `who` fits anyone.
- A player can pay if they hold enough other cards, and each counter with a price above zero would be
  left at zero or more without ending the game. No `below_zero` rule changes that.
- Play and response prompts offer only the cards that the player can pay for. `cannot_pay` has those
  left out just for their price, each once, in hand order, so at a response it has only responses.
- A price lists its counters in the design's order and then its discards, and leaves out zeros.
- A card is played, and then paid for before anything is ordered, aimed, responded to or resolved:
  first its counters, in the design's order, and then its discards, which its player picks. The
  designer can still stop a playtest while discards are owed.
- A payment isn't an effect. Nothing can replace, prevent or cancel it, it never pauses for
  `huge_amount`, and there's no refund.
- Each counter paid could count as a `lose` event, and all the discards as one `discard` event, about
  the payer and with the amount paid. If any would set off a trigger, that's the issue `cost_triggers`,
  which comes up once for the card, after its discards. Those effects are made in the order paid, after
  the ones that the play triggered, and then they're all ordered together. They have no limit of
  their own, so the largest payment makes some 45,000 before `chain_limit` pauses play.
- Targets are chosen before anyone responds. An effect with one possible target takes it, and one with
  none is canceled. A cancel may aim at any other pending effect, and a destroy at any card in play.
- Players may respond after a card is played or an effect triggers, if any effect is then pending. A
  phase's own effects start no round of responses, but a response to a trigger may cancel one.
  Nobody responds when no effect is pending, so a card with no effects of its own takes hold
  at once. The round ends with the player whose effect is next. A response card can also be played as
  an ordinary play.
- In a round of responses, a player is skipped unless they can pay, when their turn in it comes, for
  a response that they might hold. A skip counts as a pass, and uses no prompt number. Each round
  considers everyone afresh, and a response prompt that was saved stays open until it's answered.
- Nobody is skipped for what's in their hand, since who is asked would then show it (rules 4 and 13).
- A player with a shuffled deck might hold any card of which the design has more `copies` than they
  have in play and in their discards. One whose deck was stacked, or whose playtest doesn't say, might
  hold any of the design's cards. One with an empty hand holds none.
- A player orders their own triggered effects by picking the next to resolve, unless they're all alike.
- Each copy of a replacement applies once to an effect, including to what other replacements made of
  it. An effect that the result triggers is a new one, and may be replaced afresh.
- Of several replacements, the highest priority applies first. One player's copies of a card don't
  conflict. A replacement sees the amount as written, even if the deck or the hand has fewer cards.
- Too few cards for a discard needs no ruling, though too few for a draw does. The player discards
  what they hold.
- A prevented effect counts as canceled, but only a `cancel` effect makes a `cancel` event. An amount
  of 0 triggers nothing and isn't replaced, and `of_event` never gives less than 0.
- States are compared each time an effect is about to resolve. A state is the counters, every card's
  place and the pending effects in order. After "Resolve this effect anyway", the next repeat pauses too.
- A replacement that prevents an effect doesn't count toward a chain's 1,000.
- A playtest that was saved when replacements counted as effects keeps its open ruling, whose question
  now has the true count, though the trace and the log keep the old one. If its chain had been told to
  go on, the next pause for effects comes late, by one for each replacement before that ruling.
- A ruling holds for that one time. To settle an issue for good, revise the design.
- A loss that would end the game, judged after its replacements, needs no ruling on going below zero.
  It happens in full, unless its counter has its own `below_zero` or the design's is `stop_at_zero`.
- A counter's own `below_zero` outranks the design's, and applies to every loss that would leave that
  counter below zero. When it cancels an effect, the log names the counter.
- A loss of more than a billion pauses for `huge_amount` before any `below_zero` rule is looked at,
  even if it would end the game.
- The referee says why a game ended, and names no winner. Whatever is still pending is canceled.
- The designer and the instructor see no hands but their own, so a ruling is made from the table.
- A designer may name any account as a player or as the instructor, and nobody is asked first.
- Everyone in a playtest sees whether each player was given a `deck`, even an empty one. A playtest
  that began before that was recorded doesn't say.
- Names in a design are compared exactly, so "Spark" and "Spark " are different cards. They're
  shown as written, so a free card named "Bolt (1 mana)" reads like a Bolt that costs 1 mana.
- A ruling on the trace lists at most 20 options and 20 pending effects. The prompt has them all.
- Nothing can be deleted, so that a trace can't be. A designer may have 1,000 designs of 256 KB, and
  1,000 playtests. A playtest whose log has 50,000 entries can only be stopped.
- A designer's designs and playtests may take about 100 MB in all, which is some 400,000 entries of
  log. A request that would take more gets 409, unless it's a stop.
- A game's current chain counts toward that allowance, as does the room to cancel each of its pending
  effects. So the largest payment takes 40 to 100 MB, and with the very longest names it gets 409.
- Each revision that's sent with an `Idempotency-Key` takes 1 KB of that allowance, for good.
- A design has at most 12 phases, 16 counters and 120 cards in a deck. A card has at most 8 effects,
  4 triggers, 4 replacements and 4 cost changes.
