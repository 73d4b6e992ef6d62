# Reviews

## 2027-01-09, of d08f5ae
I found no bug in the rules of play, in who may see or do what, or in saving. I found two in the limits
on memory. Both took extreme input and `STET_MEMORY=320M`, the size that test/flood.stet uses.

### Bugs

**1. One designer can still stop everyone from saving, by sending `Idempotency-Key`.**
- Input, with `STET_MEMORY=320M`:
  1. Dee saves a design with one phase of 1 play, a `starting_hand` of 120, and 120 blank cards. Each
     card's name, and the phase's, is 57 "😀" and three digits. She starts a playtest with Bo.
  2. They pass 6,000 times, each time with a new `Idempotency-Key` header. Each reply is 28 KB.
  3. She fills playtests' logs, as the `logs` flood in test/flood.stet does, until she's refused.
- Right answer: she gets 409 at her allowance, Ann can still save, and any playtest can be stopped
  (rule 8 in NOTES.md, and its line on the 100 MB). Without the header, that's what happens.
- What happened: within 5 seconds she got 507, "there's no room to save it". So did Ann's new design,
  Ann's answer in an unrelated playtest, Ann's stop and Dee's stop. A restart let them through again.
- At 512M the same input locked nobody out. But with `STET_MEMORY=2G`, 35,000 such passes took the
  server from 22 MB to 1 GB with no refusal, and it was still 1 GB after a restart. Without the header,
  99,000 passes left it at 24 MB.

**2. A playtest with a very large chain can't be stopped.** The last two closing notes warned of this.
- Input, with `STET_MEMORY=320M`:
  1. The design has one phase of 120 plays, a `starting_hand` of 120, and 16 counters that start at 9.
     It has 119 copies of Engine, with four triggers that each gain 1 of the first counter on any
     `lose`, and one Ritual, which costs 1 of each counter. The names of Engine, the phase and the
     first counter are 60 letters long.
  2. Six players each play all their Engines and pass. The first plays Ritual, and the designer rules
     "Paying triggers effects", which leaves 45,696 effects pending.
  3. Do that in five playtests, all of which are accepted. The ruling in a sixth gets 507. Stop each.
- Right answer: each stop gets 200, since NOTES.md says that "a playtest can always be stopped".
- What happened: three of the five stops got 500, 503 or 507, in each of three runs. In the two runs
  where I tried again, two or three playtests still couldn't be stopped, even after a restart. Others
  could still save. With no `STET_MEMORY`, on a machine of 24 GB, every stop worked.

### For the owner to decide
I tried each of these. All but the last two are gaps that README.md or NOTES.md already names.
- **Prompts that offer only Pass remain,** against the ticket's words. With 1 mana each, a Deny that
  costs 1 in the design, and only Sparks in both hands, both players are asked about Ann's Spark. That's
  the open question in NOTES.md. Skipping them would show what they hold.
- **Anyone who can reach the server can put playtests in anyone's list,** and nobody can remove them.
- **Two options can read the same.** A free card named "Bolt (1 mana)", held with a Bolt that costs
  1 mana, gives two options "Play Bolt (1 mana)".
- **A designer can name herself as the instructor.** The real one then gets 404 for the trace.
- **A design near the size limit can't be revised by sending back what was read.** One sent as 260,905
  bytes came back as 290,717, with its defaults filled in, and `PUT` refused that with 413.

### What else I tried, on the built server
- 483 random games of 2 to 6 players, with 100,000 answers and 45 kills of the server. They reached
  every issue but `chain_limit`. Each effect ended once, the counters agreed with the log, the trace
  agreed with the log's pauses and rulings, and each restart gave the same view. Nothing panicked.
- 60 games saved in mid-play by the build of 058aa7f, and played on in this one. Only the wording of
  one open prompt changed.
- A stranger, a player and the instructor on a playtest's routes, 16 answers at once to one prompt, a
  second stop, one player named twice in different case, odd names, misspelled and repeated fields,
  choices out of range, bad cursors, and README.md's example.
- A loop that repeats, resolved anyway twice. A chain of 985 effects with 714 cards in play and the
  longest names took 0.23 s. Stopping the largest payment with the longest names took 0.5 s.
