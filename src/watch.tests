import codec
import ./drafts { Draft }
import ./playing { deal, say }

// Fingerprints are saved with a game. If a new build made different ones, a chain that was open
// across the upgrade could miss a repeat.
test "a state's fingerprint is the same in every build" {
  draft = Draft { cards: "Blank Idol Spark Heal Deny" }  // Their order is part of the fingerprint.
  var duel = deal(["Idol Spark Blank / Heal", "Deny Blank Blank"], draft)
  say(edit duel, ["Idol", "Spark", "Deny"])
  expect duel.board.chain.stack().size == 2
  expect codec.hex(fingerprint(duel.board, duel.piles.sizes()))
    == "3e1ee47bbfa710edc234d6a2dae2fbea5d2fec8bbb0abe5959551c8cd427114f"
}
