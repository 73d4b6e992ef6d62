# Prototype Turn Referee

An HTTP service that walks playtesters through a student's card game. It prompts one player at a
time, resolves the pending effects, and pauses for the designer when rules conflict, give no answer
or go round in a loop. The instructor gets a trace of every ruling that was needed.

## Running it

    stet build && tmp/main

It listens on 127.0.0.1:8080 and saves its data in data/. `HOST`, `PORT` and `DATA` change those.

**Run it only on a class's own network.** Anyone who can reach it can sign up, and can then fill other
people's lists with playtests, or fill the server by using many accounts. Nothing can be deleted.

Here Dee designs a game, and plays it with Bo. Her Spark meets two replacements, so she has to rule.

```sh
api() { curl -s "127.0.0.1:8080$2" -H "Authorization: Bearer $1" ${3:+--json "$3"}; echo; }
field() { python3 -c "import json, sys; print(json.load(sys.stdin)['$1'])"; }
join() { curl -s 127.0.0.1:8080/join -d "name=$1&password=a+long+password" | field token; }
dee=$(join dee) bo=$(join bo) ivy=$(join ivy)

design=$(api $dee /designs '{
  "name": "Sparks", "starting_hand": 3,
  "phases": [{"name": "main", "plays": 3}, {"name": "end", "effects": [{"do": "draw"}]}],
  "counters": [{"name": "life", "start": 10, "ends_at": 0}],
  "cards": [
    {"name": "Spark", "copies": 8,
     "effects": [{"do": "lose", "counter": "life", "amount": 2, "who": "chosen_opponent"}]},
    {"name": "Fury", "replacements": [{"when": {"event": "lose", "who": "opponent"},
      "instead": {"do": "lose", "counter": "life", "who": "that_player", "of_event": {"times": 2}}}]},
    {"name": "Truce", "replacements": [{"when": {"event": "lose"}}]}
  ]}' | field id)

game=/playtests/$(api $dee /playtests '{"design": "'$design'", "instructor": "ivy", "players": [
  {"name": "dee", "deck": ["Fury", "Truce", "Spark"]}, {"name": "bo"}]}' | field id)

api $dee $game    # the table, her hand, and prompt 1 with its options
for n in 1 2 3; do api $dee $game/answers '{"prompt": '$n', "choice": 1}'; done
api $dee $game/answers '{"prompt": 4, "choice": 1, "note": "Truce should always win."}'
api $ivy $game/trace
```

## Routes

| Route | Who | What it does |
|-|-|-|
| `POST /join`, `/login`, `/logout` | anyone | The first two take `name` and `password`, and return a bearer `token` |
| `POST /designs`, `GET /designs` | anyone signed in | Saves a design, or lists your own |
| `GET`, `PUT /designs/:id` | its designer | Reads or revises it. A playtest keeps the design that it began with |
| `POST /playtests` | its designer | Starts a game for 2 to 6 `players`, in turn order, and an `instructor` |
| `GET /playtests` | anyone signed in | Lists those you're in, with `waits_for_you` and `rulings_needed` |
| `GET /playtests/:id` | anyone in it | The table, your `hand`, whom it's `waiting_for`, and the `prompt` if it's yours |
| `GET /playtests/:id/design`, `/log` | anyone in it | The game's cards and rules, and all that has happened |
| `POST /playtests/:id/answers` | whoever is asked | Takes the `prompt`'s number and an option's `choice`. A ruling may have a `note` |
| `POST /playtests/:id/stop` | the designer | Ends the game where it stands |
| `GET /playtests/:id/trace` | instructor, designer | Each ruling that was needed, and its `decision` if one was made |

A list has `items`, and `next` if there's more, which you pass back as `?from=`. An error has `error`
and `message`, and `field` if one is at fault. Each player gets a shuffled copy of the design's deck,
unless you stack their `deck` from the top down to set up a situation. Each of the table's `players`
has `is_stacked`, which says if you did. A playtest that began before that was recorded leaves it out.

The table's `pending` lists effects in the order that they'll resolve, as far as that's settled. While
a player is asked to order effects, it begins with the new ones that already have their place. The other
new ones follow, player by player as `trigger_order` gave, and by number for each player. Older effects
come last. At any other prompt, new effects that are yet to be ordered come first, by number.

A write that's sent again with its `Idempotency-Key` counts once. For a day, a repeat of a new design, a
revision or a new playtest gets the first reply. An answer or a stop counts once with or without a key,
so theirs are ignored: a repeat gets 409, `stale_prompt` or `game_over`, and you then read the playtest.

## Designs

| Part | Fields (those after the semicolon are optional) |
|-|-|
| design | `name`, `phases`; `counters`, `cards`, `starting_hand`, `rules` |
| phase | `name`; `effects`, and `plays`, which is how many cards the active player may play in it |
| counter | `name`; `start`, `below_zero`, and `ends_at`, the value at which the game ends. Each player has their own |
| card | `name`; `copies`, `is_response`, `effects`, `triggers`, `replacements`, `cost`, `discard_cost`, `cost_changes` |
| an entry of `cost` | `counter`; `amount` (1) |
| cost change | `counter`, `plus`; `who`, as in `when` |
| trigger | `when`, `effect` |
| replacement | `when`; `priority`, and `instead`, an effect. Without `instead` it prevents the event |
| `when` | `event`; `who` (`you`, `opponent` or `anyone`), `counter`, `phase` |
| effect | `do`; `counter`, `amount` (1), `of_event`, `who` (`you`, `chosen_player`, `chosen_opponent` or `that_player`) |

`do` is `gain` or `lose` (a counter), `draw`, `discard`, `destroy` (a card in play) or `cancel` (a
pending effect). An `event` is any of those, or `play` (a card) or `phase` (one begins). In a trigger
or a replacement, `that_player` is whom the event is about, and `"of_event": {"times": 2, "plus": -1}`
works out an amount from the event's.

A card's price in each counter is its `cost`, plus the `cost_changes` of the cards already in play,
and never less than zero. Its `discard_cost` is how many other cards its player must discard. An option
gives the price, as in "Play Ritual (1 life, 2 mana, 2 cards)". A card is only offered if its player
can pay without going below zero or ending the game. Otherwise it's in the prompt's `cannot_pay`, which
is left out if there are none. Each counter that's paid gets a `paid` entry in the log. A payment isn't
an effect, so it can't be replaced, prevented or canceled.

In a round of responses, a player is skipped if everyone can tell that they can't respond. That's when
they can't pay for any of the design's response cards, leaving out those of a shuffled deck whose
copies are all in play or discarded. A skip counts as a pass, and uses no prompt number. Anyone else is
asked, even if Pass is their only option, since skipping them would show what they hold.

Play pauses for these issues. A design can answer the first five ahead of time, as in
`"rules": {"empty_deck": "end_game"}`. Any other word gets 400, with a list of that issue's answers.

| Issue | When | Answers in `rules` |
|-|-|-|
| `trigger_order` | Different players' effects trigger together | `active_player_first`, `active_player_last` |
| `below_zero` | A counter would go below zero | `stop_at_zero`, `go_below_zero`, `cancel_effect` |
| `empty_deck` | A deck has too few cards for a draw | `draw_what_is_left`, `cancel_effect`, `end_game` |
| `lost_target` | An effect's target is gone | `cancel_effect`, `choose_again` |
| `cost_triggers` | A payment would set off a trigger, if it counted as a loss or a discard | `trigger_effects`, `trigger_nothing` |
| `replacement_order` | Replacements of the same priority apply to one effect | |
| `repeat` | The game is in a state that it was in earlier in the chain | |
| `long_chain`, `chain_limit` | A chain has grown by 100 effects or 1,000 replacements, or has 1,000 effects and can't go on | |
| `huge_amount` | An effect's amount has grown past a billion | |

An effect counts once in a chain, however often it's replaced. A pause for replacements gives both
counts. After "Go on", play next pauses at 100 more effects or 1,000 more replacements.

A loss that would end the game needs no `below_zero` ruling, and the design's `cancel_effect` doesn't
apply to it. A counter's own `below_zero` takes the same three answers and outranks the design's. It
applies even to such a loss, so with `cancel_effect` there, a game has to be won on an exact count.

## What's proved, and what isn't

### Proved
The rules below share these gaps.
- The proofs take the store's and the libraries' code on trust, and say nothing of a request that
  panics or runs out of time or memory. That a good request is accepted is only tested.
- Most rules are proved of the referee, which the routes call. That a route hands it the caller's own
  seat and the right game, and saves and shows what it did, is only tested.
- That an answer does what the words of its option say is only tested.

**Effects**
- Each card that's played, phase that begins and effect that resolves makes one event, unless that
  effect ends the game. Each trigger in play that matches the event makes exactly one effect, which is
  the one it describes.
- Triggers and replacements are matched against an effect's event. That the event names the right
  player and amount is only tested.
- An effect that has been resolved or canceled stays so. None is pending when a player is asked for
  their next play, or when the game is over.
- Only the top effect begins to resolve, once all have been ordered and aimed. A card's or a phase's
  own effects go on top in the order that they're written. Triggered ones go above all older effects,
  in the order that they're picked. No effect changes its place. Which player picks first is only tested.

**Replacements, and never guessing**
- A replacement applies to an effect at most once, so never to its own result, whether the referee or
  the designer picks it. Another copy of the card may still apply. What the effect becomes is only tested.
- While any unused replacement matches an effect whose target is still there, the referee applies one
  or pauses. It only picks one by itself if every other has a lower priority, or is the same
  replacement on another of that player's copies of the card.
- The referee only picks a target if there's just one. Finding the possible targets is only tested.
- It only orders a player's triggered effects for them if they're all alike.
- It never makes up an answer to `trigger_order`, `empty_deck`, `lost_target` or `cost_triggers`: if it
  finds none in the design, it pauses. Noticing those issues, and looking up and carrying out their
  answers, are only tested.

**Costs**
- A play or a response prompt offers a card only at its right price, and only if its player can pay.
  It offers every card in the hand that they can pay for, or at a response, every such response card.
- Playing a card takes just that price from its player's counters, once, and changes nobody else's.
  That leaves no counter that was paid below zero, or at a value that ends the game.
- The player then owes the price's discards, and each that they make settles one. While any is owed,
  the referee does nothing but ask for it.
- A payment only triggers effects on the answer `trigger_effects`, and no effect begins to resolve
  until that's settled. Which effects it triggers is only tested.
- What `cannot_pay` and a `paid` entry say is only tested. The proofs on hidden cards cover prices and
  `cannot_pay` too.

**Skips**
- When a player's turn comes in a round of responses, they're asked if and only if they can pay, at
  that moment's right price, for a response that they might hold.
- A skipped player would have been offered only Pass, whatever they hold. That takes it as given that
  a player with a shuffled deck never has more copies of a card than the design does, which is only tested.
- A skip changes the game just as a pass does, and neither adds to the log. That whole games then come
  out the same is only tested, as are when a round begins and ends, and whose turn comes in it.

**Losses below zero,** of up to a billion, once every replacement has been applied
- One that would end the game resolves and ends it, with no ruling, unless its counter's own rule is
  `cancel_effect`. It happens in full, unless the answer that applies is `stop_at_zero`.
- A counter's own answer is always followed. If it has none, a loss that wouldn't end the game gets the
  design's answer. If there's neither, it waits for the designer, with the counter unchanged.
- These take it as given that each answer is one of the three. Refusing any other is only tested.
- That a game ends on a gain, or on a loss that leaves zero or more, is only tested.

**Repeats**
- Each time an effect is about to resolve, the game's state is remembered until the chain is over. If
  it was already remembered, play pauses.
- Two states count as the same just when they have the same counters, cards in play, discards, sizes
  of decks and hands, and pending effects in order, short of a collision in SHA-256. Within one game,
  the same sizes mean the very same hidden cards.

**Hidden cards**
- Take two games that differ only in their hidden cards. After the deal, the same move or a stop, they
  have the same table and log, and ask the same person the same question. Saving them adds the same
  lines to the log, and the same ruling to the trace.
- Whether the referee refuses an answer, and why, depends on no cards but the sender's own.
- Someone's view of a playtest, including their prompt, is the same whichever cards make up the decks
  and other players' hands. A page of the log or the trace doesn't depend on the saved game at all.
- Each of these is proved by itself. That the routes join them up without a leak is only tested, as
  are the list of playtests, a decision's text and the shuffle. Nothing checks how long a reply takes.
- The proofs take it as given that a seat's hand is dealt from that seat's deck, and is the one that's
  fetched for it. That's only tested, for every seat of 2 to 6 players.

**People and records**
- Starting a playtest gives everyone just the seat and the roles that the designer named, and gives
  nobody else a part. The referee is handed each seat's own name, stacked deck and `is_stacked`. That
  the table shows those is only tested.
- An answer is only taken from whoever was asked, and for the open prompt, which it closes. One that
  the referee refuses changes nothing.
- A design can only be read by its designer, and a playtest, with its copy of the design, by those in it.
- No route saves a pause without a ruling on the trace, or plays on from one without a decision there.
  What those say is only tested.
- No route changes or removes anything in the trace or the log, changes a playtest's design or people,
  or changes someone else's design.

### Checked at run time
A request that broke one of these would save nothing.
- An effect only happens, or is canceled, while it's pending.
- Only someone in a playtest changes its game, and only its designer decides a ruling.
- A designer has at most 1,000 designs and 1,000 playtests.
- Only a stop can take a designer's designs, logs, traces and chains past 100 MB, by the server's own
  estimate. That includes the room to cancel every pending effect, and the keys of revisions.

### Only tested
- What each effect does, the order of turns and responses, and when the other rulings are needed.
  src/rulebook.tests is a second, plain referee, which has to agree with the real one at every prompt
  of generated games. Those have 2 to 6 players, and reach every kind of prompt and ruling.
- That no two options of a prompt read the same, unless a card is named like "Bolt (1 mana)", and that
  the log gives the true cause of each cancel and ending.
- Who may read the trace or stop a game. That's tried at every table of 2 to 6 players, with the
  designer and the instructor in each seat or in none.
- Which designs are refused, the limit on a log's length, and the ways of flooding a small server in
  test/flood.stet, with and without keys.
- That a playtest can be stopped, even with the largest chain, or on a full server (test/stops.stet).
  With both at once it can't: once several accounts have filled the server, a chain of thousands of
  effects can't be loaded, and so stopped, until it's restarted with a larger `STET_MEMORY`. The server's
  estimate of memory is only tested too, at 320 MB.
- That a ruling on a long chain gives the counts that the log shows, and that effects resolve in the
  order that `pending` showed.
- That an answer survives a crash, and counts once if it's sent again or by several people at once.
