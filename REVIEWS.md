# Reviews

The four bugs below have since been fixed.

## 2027-01-09, of d08f5ae
I found no bug in the rules of play, in who may see or do what, or in saving. I found two in the limits
on memory. Both took extreme input and `STET_MEMORY=320M`, the size that test/flood.stet uses.

### Bugs

**1. One designer can still stop everyone from saving, by sending `Idempotency-Key`.**
- Input, with `STET_MEMORY=320M`:
  1. Dee saves a design with one phase of 1 play, a `starting_hand` of 120, and 120 blank cards. Each
     card's name, and the phase's, is 57 "😀" and three digits. She starts a playtest with Bo.
  2. They pass 6,000 times, each time with a new `Idempotency-Key` header. Each reply is 28 KB.
  3. She fills playtests' logs, as the `logs` flood in test/flood.stet does, until she's refused.
- Right answer: she gets 409 at her allowance, Ann can still save, and any playtest can be stopped
  (rule 8 in NOTES.md, and its line on the 100 MB). Without the header, that's what happens.
- What happened: within 5 seconds she got 507, "there's no room to save it". So did Ann's new design,
  Ann's answer in an unrelated playtest, Ann's stop and Dee's stop. A restart let them through again.
- At 512M the same input locked nobody out. But with `STET_MEMORY=2G`, 35,000 such passes took the
  server from 22 MB to 1 GB with no refusal, and it was still 1 GB after a restart. Without the header,
  99,000 passes left it at 24 MB.

**2. A playtest with a very large chain can't be stopped.** The last two closing notes warned of this.
- Input, with `STET_MEMORY=320M`:
  1. The design has one phase of 120 plays, a `starting_hand` of 120, and 16 counters that start at 9.
     It has 119 copies of Engine, with four triggers that each gain 1 of the first counter on any
     `lose`, and one Ritual, which costs 1 of each counter. The names of Engine, the phase and the
     first counter are 60 letters long.
  2. Six players each play all their Engines and pass. The first plays Ritual, and the designer rules
     "Paying triggers effects", which leaves 45,696 effects pending.
  3. Do that in five playtests, all of which are accepted. The ruling in a sixth gets 507. Stop each.
- Right answer: each stop gets 200, since NOTES.md says that "a playtest can always be stopped".
- What happened: three of the five stops got 500, 503 or 507, in each of three runs. In the two runs
  where I tried again, two or three playtests still couldn't be stopped, even after a restart. Others
  could still save. With no `STET_MEMORY`, on a machine of 24 GB, every stop worked.

### For the owner to decide
I tried each of these. All but the last two are gaps that README.md or NOTES.md already names.
- **Prompts that offer only Pass remain,** against the ticket's words. With 1 mana each, a Deny that
  costs 1 in the design, and only Sparks in both hands, both players are asked about Ann's Spark. That's
  the open question in NOTES.md. Skipping them would show what they hold.
- **Anyone who can reach the server can put playtests in anyone's list,** and nobody can remove them.
- **Two options can read the same.** A free card named "Bolt (1 mana)", held with a Bolt that costs
  1 mana, gives two options "Play Bolt (1 mana)".
- **A designer can name herself as the instructor.** The real one then gets 404 for the trace.
- **A design near the size limit can't be revised by sending back what was read.** One sent as 260,905
  bytes came back as 290,717, with its defaults filled in, and `PUT` refused that with 413.

### What else I tried, on the built server
- 483 random games of 2 to 6 players, with 100,000 answers and 45 kills of the server. They reached
  every issue but `chain_limit`. Each effect ended once, the counters agreed with the log, the trace
  agreed with the log's pauses and rulings, and each restart gave the same view. Nothing panicked.
- 60 games saved in mid-play by the build of 058aa7f, and played on in this one. Only the wording of
  one open prompt changed.
- A stranger, a player and the instructor on a playtest's routes, 16 answers at once to one prompt, a
  second stop, one player named twice in different case, odd names, misspelled and repeated fields,
  choices out of range, bad cursors, and README.md's example.
- A loop that repeats, resolved anyway twice. A chain of 985 effects with 714 cards in play and the
  longest names took 0.23 s. Stopping the largest payment with the longest names took 0.5 s.

## 2027-01-09, of 8875c1d
I looked where the review above didn't, and didn't retry its two bugs, which are still open. I found two
small bugs in what people are told about a chain. I found none in how effects resolve, in who may see or
do what, or in saving.

### Bugs

**1. A chain with replacements pauses too soon, and the trace gives a false count of its effects.**
- Input: there's a counter, mana. Echo has a trigger that gains 1 mana on any `gain`. Boost replaces any
  `gain` with a gain of 2 mana. Go gains 1 mana. Ann plays Echo, Boost and Go, and the designer rules
  "Go on" whenever she can.
- Right answer: play pauses once the chain "has grown by 100 effects", and can go on until it has
  "reached 1,000" (README.md). Neither README.md nor NOTES.md counts a replaced effect twice, and in the
  log it keeps its number.
- What happened: at effect #50, play paused with "This chain has had 100 effects". At #500 it said
  "This chain has had 1000 effects, and is too long to go on".
- It happens with no loop, too. With 12 cards in play that each add 1 to a gain, one card with 8 gains
  put a `long_chain` ruling on the trace: "This chain has had 100 effects, and may never end". It had 8.
- src/rulebook.tests counts the same way, so the early pause may be meant. The number is still wrong
  for whoever reads it.

**2. While triggered effects are being ordered, `pending` puts those that will resolve first last.**
- Input: `trigger_order` is `active_player_first`. On any `lose`, Heal gains 1 life and Tap gains 1 mana.
  Ann plays Heal and Tap, and passes. Bo plays Heal, and then Spark, which makes Ann lose 1 life. Ann is
  asked to order her two effects, and reads the table.
- Right answer: Bo's #4 heads `pending`, since it's already settled that it resolves first. Once the
  ordering is done, that list is always in the order of resolving. README.md doesn't give its order, but
  src/view.stet says "The first resolves next".
- What happened: `pending` was Ann's #2 (Heal), Ann's #3 (Tap), and then Bo's #4 (Heal). So she picks
  while the table shows her effects ahead of his. Once she had picked, #4 resolved first.

### For the owner to decide
I tried each of these. NOTES.md allows or implies them.
- **Two players can lock a designer out for good.** What they add to a log counts against her 100 MB.
  In nine of her open playtests, of a plain design with four phases, two players passed 54,000 times in
  16 seconds, until they got 409. She stopped them all, and a small new design then got 409, even after
  a restart. Nothing can be deleted, so she'd need a new account.
- **A card can be aimed at itself with nobody asked.** "Cancel an effect, and gain 1 mana", played when
  nothing else is pending, cancels its own gain. A card that stays in play and destroys a card, played
  on an empty table, destroys itself.
- **Too few cards for a discard needs no ruling,** though too few for a draw does. Told to discard 5
  cards from a hand of 1, Bo discards 1, and nothing goes on the trace. Rule 6 could be read against that.

### What else I tried, on the built server
- Old builds beside this one. I saved 540 random games with the builds of 7c7cfb5, 328a27b and fb7a1fb,
  at every kind of prompt and at every issue but `chain_limit` and `huge_amount`. Then I played each on
  in both builds, with 44,000 answers. The logs were the same, and so were the prompts, but for 2,350
  that this build skipped. Each of those had offered only Pass.
- The data folder, with a file cut short, damaged or missing, reached through a link, replaced while in
  use, opened by a second server, and unable to grow. Each time the server kept all that it had
  accepted, or refused to start. The exception is a journal cut short after a kill: it logs that it has
  removed a torn end, and starts without the writes that were cut off.
- 30 tables at once, with 9 kills and shutdowns, and each answer sent again with its `Idempotency-Key`.
  All 9,000 counted once. A stop raced with a ruling, a revision with a start, and 100 starts with the
  limit of 1,000 playtests.
- One `Idempotency-Key` used by another person, in another game and after logging out, and one
  playtest's cursor used in another. None showed anything that it shouldn't.
- 1,920 shuffles of four cards, which were even. A full log and a list of 1,000, read in pages.
- Floods of designs made of the smallest effects, at `STET_MEMORY=320M`. The limits held them.
- Odd numbers, nulls and control characters in a design, odd names of counters, the longest note, and
  a game that pauses or ends on the deal.
