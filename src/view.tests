import ./playing { deal, say }

test "only the player who is asked gets the prompt, and each sees just their own hand" {
  var duel = deal(["Rob Blank / Doom", "Spark Heal / Doom"])
  say(edit duel, ["Rob"])

  asked = of(duel.setup, duel.game(), Role { seat: 1 })
  expect asked.hand == ["Spark", "Heal"]
  expect asked.prompt is some(shown)
    and shown.options.map(option => option.text) == ["Discard Spark", "Discard Heal"]

  role = each(Role { seat: 0 }, Role { is_designer: true }, Role { is_instructor: true })
  other = of(duel.setup, duel.game(), role)
  expect other.prompt is none and other.waiting_for == Waiting { player: "bo", kind: "discard" }
  expect other.players[1].hand_size == 2 and other.players[1].deck_size == 1
  expect not ["Spark", "Heal", "Doom"].any(name => json.encode(other).contains(name))
}

test "a game that began before stacking was recorded doesn't say whether a deck was stacked" {
  duel = deal(["Blank", "Blank"])
  older = Setup { design: duel.setup.design, players: duel.setup.players }
  expect not json.encode(of(older, duel.game(), Role { seat: 0 })).contains("is_stacked")
}

test "cannot_pay has each card once, in hand order, and only responses when one is asked for" {
  var duel = deal(["Bleed Tithe Bleed Spark Bleed", "Deny Tithe Blank Blank Blank"])
  say(edit duel, ["Bleed"])
  expect of(duel.setup, duel.game(), Role { seat: 0 }).prompt is some(play)
    and play.cannot_pay is some(cards)
    and cards == ["Tithe (3 life, 1 gold)", "Bleed (5 life)"]

  say(edit duel, ["Spark"])
  expect of(duel.setup, duel.game(), Role { seat: 1 }).prompt is some(response)
    and response.cannot_pay is none
}
