# Prototype Turn Referee

This is an HTTP service that referees playtests of students' card games, so that a playtest isn't lost
to arguments over what happens first. A designer enters a game's phases, counters and cards. The
referee then prompts one player at a time, and resolves the effects of the cards that they play.

When the game's rules conflict, give no answer or go round in a loop, play pauses until the designer
makes a *ruling*. The instructor gets a *trace* of every ruling that was needed.

## Running the server

    stet build && tmp/main

It listens on 127.0.0.1:8080 and saves its data in data/. The variables `HOST`, `PORT` and `DATA` change
those. `STET_MEMORY` sets how much memory it may use, as in `STET_MEMORY=2G tmp/main`. Without that, it
may use all that the machine or its container has.

**Give it enough memory for its designers.** It keeps all of its data in memory, and nothing can be
deleted. Each designer may store about 100 MB, but there's no limit on all of them together, so three
can fill a server of 320 MB. Allow 200 MB for each designer who might use their whole allowance.

A full server refuses new writes with 507. An ordinary playtest can still be stopped then, but one with
thousands of effects pending can't be loaded. To stop that one, restart the server with a larger
`STET_MEMORY`, and have its designer send the stop again.

**Run it only on a class's own network.** Anyone who can reach it can sign up, and can then fill other
people's lists with playtests, or fill the server by using many accounts.

## A first playtest

Start a server with no data, and run these steps in bash, in another terminal. They need curl 7.82 or
later and Python 3. First, three people sign up. Dee designs a game, and starts a playtest with Bo, for
her instructor Ivy. She stacks her own deck, so that she knows what she'll hold.

```sh
api() { curl -s "127.0.0.1:8080$2" -H "Authorization: Bearer $1" ${3:+--json "$3"}; }
field() { python3 -c "import json, sys; print(json.load(sys.stdin)['$1'])"; }
join() { curl -s 127.0.0.1:8080/join -d "name=$1&password=a+long+password" | field token; }
dee=$(join dee) bo=$(join bo) ivy=$(join ivy)

design=$(api $dee /designs '{
  "name": "Sparks", "starting_hand": 3,
  "phases": [{"name": "main", "plays": 3}, {"name": "end", "effects": [{"do": "draw"}]}],
  "counters": [{"name": "life", "start": 10, "ends_at": 0}],
  "cards": [
    {"name": "Spark", "copies": 8,
     "effects": [{"do": "lose", "counter": "life", "amount": 2, "who": "chosen_opponent"}]},
    {"name": "Fury", "replacements": [{"when": {"event": "lose", "who": "opponent"},
      "instead": {"do": "lose", "counter": "life", "who": "that_player", "of_event": {"times": 2}}}]},
    {"name": "Truce", "replacements": [{"when": {"event": "lose"}}]}
  ]}' | field id)

game=/playtests/$(api $dee /playtests '{"design": "'$design'", "instructor": "ivy", "players": [
  {"name": "dee", "deck": ["Fury", "Truce", "Spark", "Spark"]}, {"name": "bo"}]}' | field id)

api $dee $game | field prompt
```

That prints prompt 1, whose options are Pass, Play Fury, Play Truce and Play Spark. An answer gives the
prompt's number and an option's `choice`, which counts from 0. Dee now plays her three cards in order.

```sh
for n in 1 2 3; do api $dee $game/answers '{"prompt": '$n', "choice": 1}' | field prompt; done
```

Each answer prints the next prompt. The last is prompt 4, which asks for a ruling. Fury would double
Bo's loss to Spark and Truce would prevent it, and the design doesn't say which applies first. As the
designer, Dee picks Truce and says why.

```sh
api $dee $game/answers '{"prompt": 4, "choice": 1, "note": "Truce should win."}' | field waiting_for
api $ivy $game/trace | python3 -m json.tool
```

Bo keeps his 10 life, Dee draws her last card, and the first line shows that the game is waiting for Bo
to play. The second prints Ivy's trace, which has one ruling. Its `issue` is `replacement_order`, and
its `decision` has Dee's choice and her note. Play goes on in this way until the game ends, or until
Dee stops it.

```sh
api $dee $game/stop '{}' | field outcome
```

That prints "The designer stopped the playtest".

## Routes

Apart from `/join` and `/login`, each of these needs the header `Authorization: Bearer TOKEN`.

| Route | Who | What it does |
|-|-|-|
| `POST /join`, `/login`, `/logout` | anyone | The first two take `name` and `password`, and return a bearer `token` |
| `POST /designs`, `GET /designs` | anyone signed in | Saves a design, or lists your own |
| `GET`, `PUT /designs/:id` | its designer | Reads or revises it. A playtest keeps the design that it began with |
| `POST /playtests` | its designer | Starts a game for 2 to 6 `players`, in turn order, and an `instructor` |
| `GET /playtests` | anyone signed in | Lists those you're in, with `waits_for_you` and `rulings_needed` |
| `GET /playtests/:id` | anyone in it | The table, your `hand`, whom it's `waiting_for`, and the `prompt` if it's yours |
| `GET /playtests/:id/design`, `/log` | anyone in it | The game's cards and rules, and all that has happened |
| `POST /playtests/:id/answers` | whoever is asked | Takes the `prompt`'s number and an option's `choice`. A ruling may have a `note` |
| `POST /playtests/:id/stop` | the designer | Ends the game where it stands |
| `GET /playtests/:id/trace` | instructor, designer | Each ruling that was needed, and its `decision` if one was made |

A list has `items`, and `next` if there's more, which you pass back as `?from=`. A page has 50 items,
unless you give a `limit` of 1 to 200, as in `?limit=200`. An error has `error` and `message`, and
`field` if one is at fault. A ruling's `note` may have up to 2,000 characters.

Each player gets a shuffled copy of the design's deck, unless you stack their `deck` from the top down
to set up a situation. Each of the table's `players` has `is_stacked`, which says if you did. A
playtest that began before that was recorded leaves it out.

The table's `pending` lists effects in the order that they'll resolve, as far as that's settled. While
a player is asked to order effects, it begins with the new ones that already have their place. The other
new ones follow, player by player as `trigger_order` gave, and by number for each player. Older effects
come last. At any other prompt, new effects that are yet to be ordered come first, by number.

A write that's sent again with its `Idempotency-Key` counts once. For a day, a repeat of a new design, a
revision or a new playtest gets the first reply. An answer or a stop counts once with or without a key,
so theirs are ignored: a repeat gets 409, `stale_prompt` or `game_over`, and you then read the playtest.

A designer's *allowance* is about 100 MB, for all their designs and playtests. It covers the logs, the
traces, the keys of revisions, and each game's current chain with the room to cancel its pending
effects. A request that would take more gets 409, unless it's a stop.

## Designs

A design is a JSON object that is made of these parts.

| Part | Fields (those after the semicolon are optional) |
|-|-|
| design | `name`, `phases`; `counters`, `cards`, `starting_hand`, `rules` |
| phase | `name`; `effects`, and `plays`, which is how many cards the active player may play in it |
| counter | `name`; `start`, `below_zero`, and `ends_at`, the value at which the game ends. Each player has their own |
| card | `name`; `copies`, `is_response`, `effects`, `triggers`, `replacements`, `cost`, `discard_cost`, `cost_changes` |
| an entry of `cost` | `counter`; `amount` (1) |
| cost change | `counter`, `plus`; `who`, as in `when` |
| trigger | `when`, `effect` |
| replacement | `when`; `priority`, and `instead`, an effect. Without `instead` it prevents the event |
| `when` | `event`; `who` (`you`, `opponent` or `anyone`), `counter`, `phase` |
| effect | `do`; `counter`, `amount` (1), `of_event`, `who` (`you`, `chosen_player`, `chosen_opponent` or `that_player`) |

`do` is `gain` or `lose` (a counter), `draw`, `discard`, `destroy` (a card in play) or `cancel` (a
pending effect). An `event` is any of those, or `play` (a card) or `phase` (one begins). In a trigger
or a replacement, `that_player` is whom the event is about, and `"of_event": {"times": 2, "plus": -1}`
works out an amount from the event's. Of several replacements, the highest `priority` applies first.

A *chain* begins with a played card or a phase, and ends when no effect is pending. Newer effects
resolve before older ones, and a card's own effects resolve in the order that they're written.

A card's price in each counter is its `cost`, plus the `cost_changes` of the cards already in play,
and never less than zero. Its `discard_cost` is how many other cards its player must discard. An option
gives the price, as in "Play Ritual (1 life, 2 mana, 2 cards)". A card is only offered if its player
can pay without going below zero or ending the game. Otherwise it's in the prompt's `cannot_pay`, which
is left out if there are none. Each counter that's paid gets a `paid` entry in the log. A payment isn't
an effect, so it can't be replaced, prevented or canceled.

In a round of responses, a player is skipped if everyone can tell that they can't respond. That's when
they can't pay for any of the design's response cards, leaving out those of a shuffled deck whose
copies are all in play or discarded. A skip counts as a pass, and uses no prompt number. Anyone else is
asked, even if Pass is their only option, since skipping them would show what they hold.

Play pauses for these issues, and a ruling holds for that one time. A design can answer the first five
for good, as in `"rules": {"empty_deck": "end_game"}`. Any other word gets 400, with a list of that
issue's answers.

| Issue | When | Answers in `rules` |
|-|-|-|
| `trigger_order` | Different players' effects trigger together | `active_player_first`, `active_player_last` |
| `below_zero` | A counter would go below zero | `stop_at_zero`, `go_below_zero`, `cancel_effect` |
| `empty_deck` | A deck has too few cards for a draw | `draw_what_is_left`, `cancel_effect`, `end_game` |
| `lost_target` | An effect's target is gone | `cancel_effect`, `choose_again` |
| `cost_triggers` | A payment would set off a trigger, if it counted as a loss or a discard | `trigger_effects`, `trigger_nothing` |
| `replacement_order` | Replacements of the same priority apply to one effect | |
| `repeat` | The game is in a state that it was in earlier in the chain | |
| `long_chain`, `chain_limit` | A chain has grown by 100 effects or 1,000 replacements, or has 1,000 effects and can't go on | |
| `huge_amount` | An effect's amount has grown past a billion | |

An effect counts once in a chain, however often it's replaced. A pause for replacements gives both
counts. After "Go on", play next pauses at 100 more effects or 1,000 more replacements.

A loss that would end the game needs no `below_zero` ruling, and the design's `cancel_effect` doesn't
apply to it. A counter's own `below_zero` takes the same three answers and outranks the design's. It
applies even to such a loss, so with `cancel_effect` there, a game has to be won on an exact count.

## What's proved, and what's only tested

Everything under "Proved" holds for every design and every game. "Only tested" has the same subjects,
and says what each proof assumes or leaves out. To run both kinds of check, use `stet prove --thorough`
and `stet test --thorough --scripts`.

The proofs take the store's and the libraries' code on trust, and say nothing of a request that panics
or runs out of time or memory. Nothing checks how long a reply takes.

### Proved

**Effects**
- Each play, phase and resolved effect makes one event, unless that effect ends the game. Each trigger
  in play that matches the event makes exactly one effect, which is the one it describes.
- An effect that has been resolved or canceled stays so. None is pending when a player is asked for
  their next play, or when the game is over.
- Only the top effect begins to resolve, once all have been ordered and aimed. A card's or a phase's
  own effects go on top in the order that they're written. Triggered ones go above all older effects,
  in the order that they're picked. No effect changes its place.

**Replacements and rulings**
- A replacement applies to an effect at most once, and so never to its own result, whoever picks it.
  Another copy of the card may still apply.
- While an unused replacement matches an effect whose target is still there, the referee applies one
  or pauses. It only picks one itself if every other has a lower priority, or is the same replacement
  on another of that player's copies of the card.
- The referee only picks a target if it finds just one. It only orders a player's triggered effects for
  them if they're all alike.
- It never makes up an answer to `trigger_order`, `empty_deck`, `lost_target` or `cost_triggers`. If it
  finds none in the design, it pauses.

**Costs**
- A play or a response prompt offers a card only at its right price, and only if its player can pay.
  It offers every card in the hand that they can pay for, or at a response, every such response card.
- Playing a card takes just that price from its player's counters, once, and changes nobody else's.
  That leaves no counter that was paid below zero, or at a value that ends the game.
- The player then owes the price's discards, and each that they make settles one. While any is owed,
  the referee does nothing but ask for it.
- A payment only triggers effects on the answer `trigger_effects`, and no effect begins to resolve
  until that's settled.

**Skips**
- When a player's turn comes in a round of responses, they're asked if and only if they can then pay
  for a response that they might hold. A skipped player would have been offered only Pass.
- A skip changes the game just as a pass does, and neither adds to the log.

**Losses below zero,** of up to a billion, once every replacement has been applied
- One that would end the game resolves and ends it, with no ruling, unless its counter's own rule is
  `cancel_effect`. It happens in full, unless the answer that applies is `stop_at_zero`.
- A counter's own answer is always followed. If it has none, a loss that wouldn't end the game gets the
  design's answer. If there's neither, it waits for the designer, with the counter unchanged.

**Repeats**
- Play pauses if an effect is about to resolve in the same state as an earlier one of its chain was.
- Two states count as the same just when they have the same counters, cards in play, discards, sizes
  of decks and hands, and pending effects in order, short of a collision in SHA-256. Within one game,
  the same sizes mean the very same hidden cards.

**Hidden cards**
- If two games differ only in their hidden cards, then after the deal, the same move or a stop, they
  have the same table and log, and ask the same person the same question. Saving them adds the same
  lines to the log, and the same ruling to the trace.
- Someone's view of a playtest, with its prompt, prices and `cannot_pay`, depends on no hidden cards but
  their own hand. The same goes for whether the referee refuses their answer, and why.
- A page of the log or the trace doesn't depend on the saved game at all.

**People and records**
- Starting a playtest gives everyone just the seat and the roles that the designer named, and gives
  nobody else a part. The referee is handed each seat's own name, stacked deck and `is_stacked`.
- An answer is only taken from whoever was asked, and for the open prompt, which it closes. One that
  the referee refuses changes nothing.
- A design can only be read by its designer, and a playtest, with its copy of the design, by those in it.
- No route saves a pause without a ruling on the trace, or plays on from one without a decision there.
- No route changes or removes anything in the trace or the log, changes a playtest's design or people,
  or changes someone else's design.

### Checked at run time
These aren't proved, but a request that broke one would save nothing.
- An effect only happens, or is canceled, while it's pending.
- Only someone in a playtest changes its game, and only its designer decides a ruling.
- A designer has at most 1,000 designs and 1,000 playtests.
- Only a stop can take a designer past their allowance, by the server's own estimate.

### Only tested
The rules of play are tested against src/rulebook.tests, a second, plain referee. It has to agree with
the real one at every prompt of generated games, which have 2 to 6 players and reach every kind of
prompt and ruling. The proofs leave all of the following to tests.
- **Routes.** Most proofs are about the referee. It's only tested that a route hands it the caller's own
  seat and the right game, saves and shows what it did, and accepts a good request.
- **Prompts.** An answer does what its option says. No two options read the same, unless a card is named
  like "Bolt (1 mana)".
- **Effects.** Each effect does what it should, and its event names the right player and amount. Turns
  and responses come in order, and the right player orders their effects first. Effects resolve in the
  order that `pending` showed.
- **Replacements and rulings.** A replaced effect becomes the right one, and the possible targets are
  all found. Each other ruling is asked for when it's needed, and the four issues above are noticed, and
  their answers looked up and carried out. A ruling on a long chain gives the counts that the log shows.
- **Costs.** A payment triggers the right effects, and `cannot_pay` and a `paid` entry say what's true.
- **Skips.** A shuffled deck never has more copies of a card than the design does, which the proof
  assumes. A round begins and ends when it should, and goes in the right order. Whole games come out as
  they would without skips.
- **Losses.** Any answer but the three is refused, which the proof assumes. A gain, or a loss that
  leaves zero or more, ends the game when it should.
- **Hidden cards.** Each seat's hand is dealt from its deck and is the one that's fetched for it, which
  the proofs assume. The routes join the proved parts without a leak, and nothing leaks through the list
  of playtests, a decision's text or the shuffle.
- **People and records.** The table shows each seat's name, cards and `is_stacked`. Only the right
  people may read the trace or stop a game. These are tried at every table of 2 to 6 players. Rulings
  and decisions say what's true, and the log gives the true cause of each cancel and ending.
- **Crashes and retries.** An answer survives a crash, and counts once if it's sent again or by several
  people at once.
- **Limits.** A design that can't be played is refused, and a log's length is limited. The estimate of
  memory holds at 320 MB, where one designer can't flood the server, with or without keys
  (test/flood.stet).
- **Stops.** A playtest can be stopped with the largest chain, or on a full server (test/stops.stet).
  With both at once it can't, as "Running the server" explains.
