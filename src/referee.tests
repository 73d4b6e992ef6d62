import ./playing { asked, deal, gold, life, logged, options, say }
import ./action { InPlay }
import ./drafts { Draft }

test "turns go round the table, and stop at each phase that allows plays" {
  phases = `[{"name":"dawn"},{"name":"day","plays":2},{"name":"dusk","plays":1}]`
  var duel = deal(["Blank Blank Blank", "Blank Blank Blank"], Draft { phases })
  expect asked(duel) == "ann: play" and options(duel) == ["Pass", "Play Blank"]

  say(edit duel, ["Blank", "Blank"])
  expect logged(duel, :phase) == ["ann begins dawn", "ann begins day", "ann begins dusk"]
  say(edit duel, ["Pass"])
  expect asked(duel) == "bo: play" and duel.board.turn == 2 and duel.board.phase == 1
  say(edit duel, ["Pass", "Pass"])
  expect asked(duel) == "ann: play"
}

test "a card with a trigger or a replacement stays in play, and any other is discarded" {
  var duel = deal(["Blank Idol", "Blank Blank"])
  say(edit duel, ["Blank", "Idol"])
  expect duel.board.players[0].discards == [0]
  expect duel.board.in_play == [InPlay { number: 2, card: 1, owner: 0 }]
  expect options(duel) == ["Pass"]
}

test "only the player who was asked can answer, and only once" {
  var duel = deal(["Blank Blank", "Blank Blank"])
  (ann, bo) = (Role { seat: 0 }, Role { seat: 1 })
  expect duel.answer(bo, 1, each(0, 99)) fails :not_asked
  expect duel.answer(Role { is_designer: true, is_instructor: true }, 1, 0) fails :not_asked
  expect duel.answer(ann, 1, each(-1, 2)) fails :no_such_choice
  duel.answer(ann, 1, 1)
  expect duel.answer(ann, 1, 1) fails :stale_prompt

  duel.stop()
  expect duel.answer(ann, 2, 0) fails :game_over
  expect duel.stop() fails :game_over
}

test "an effect's controller is asked for its target, unless there's only one" {
  var duel = deal(["Spark Heal", "Blank Blank"])
  say(edit duel, ["Spark", "Heal"])
  expect life(duel) == [10, 8]
  expect asked(duel) == "ann: target" and options(duel) == ["ann", "bo"]
  say(edit duel, ["bo"])
  expect life(duel) == [10, 9]

  var three = deal(["Spark", "Blank", "Blank"])
  say(edit three, ["Spark"])
  expect options(three) == ["bo", "cy"]
}

test "a card's effects resolve in the order that they're written" {
  var duel = deal(["Study / Spark Heal Blank", "Blank"])
  say(edit duel, ["Study"])
  expect asked(duel) == "ann: discard" and options(duel) == ["Discard Spark", "Discard Heal"]
  say(edit duel, ["Spark"])
  expect options(duel) == ["Pass", "Play Heal"]
  expect logged(duel, :resolved)
    == ["#1 (Study) resolves: ann draws 2 cards", "#2 (Study) resolves: ann discards 1 card"]
}

test "whoever has to discard chooses, and is asked even if their cards are all alike" {
  var duel = deal(["Rob Rob Rob", "Blank Blank Blank"])
  say(edit duel, ["Rob"])
  expect asked(duel) == "bo: discard" and options(duel) == ["Discard Blank"]
  say(edit duel, ["Blank", "Blank", "Rob", "Blank", "Rob"])
  expect asked(duel) == "ann: play" and duel.board.players[1].discards.size == 3
}

test "a destroyed card is discarded, and an effect with no target is canceled" {
  var duel = deal(["Smash Idol Smash", "Blank Blank Blank"])
  say(edit duel, ["Smash", "Idol", "Smash"])
  expect logged(duel, :canceled) == ["#1 (Smash) is canceled: it has no target"]
  expect logged(duel, :resolved) == ["#2 (Smash) resolves: destroy ann's Idol (card 2)"]
  expect duel.board.in_play.is_empty()
  expect duel.board.players[0].discards.map(card => duel.setup.card_name(card))
    == ["Smash", "Smash", "Idol"]
}

test "a phase's effects are the active player's" {
  phases = `[{"name":"main","plays":1,"effects":[{"do":"gain","counter":"life"}]}]`
  var duel = deal(["Blank", "Blank"], Draft { phases })
  expect life(duel) == [11, 10]
  say(edit duel, ["Pass"])
  expect life(duel) == [11, 11]
}

test "the game ends when a counter reaches its mark, and what's pending is canceled" {
  var duel = deal(["Doom / Blank", "Blank"])
  say(edit duel, ["Doom"])
  expect asked(duel) == "over: ann has 0 life"
  expect logged(duel, :canceled) == ["#2 (Doom) is canceled: the game is over"]
}

test "players may respond in turn, and the last response resolves first" {
  var three = deal(["Spark Blank", "Salve Blank", "Blank Blank"])
  say(edit three, ["Spark", "bo"])
  expect asked(three) == "bo: respond" and options(three) == ["Pass", "Play Salve"]
  say(edit three, ["Salve"])
  for name in ["cy", "ann", "bo"] {
    expect asked(three) == "{name}: respond" and options(three) == ["Pass"]
    say(edit three, ["Pass"])
  }

  expect logged(three, :resolved)
    == ["#2 (Salve) resolves: bo gains 3 life", "#1 (Spark) resolves: bo loses 2 life"]
  expect asked(three) == "ann: play"
}

test "a game that was saved at a response prompt keeps it, and only later players are skipped" {
  var three = deal(["Coin Spark Blank", "Parry Blank Blank", "Parry Blank Blank"])
  say(edit three, ["Coin", "Spark", "bo"])
  expect asked(three) == "ann: respond"

  // Only Ann has gold, but earlier builds asked Bo first.
  board = Board { ..three.board, declined: 0, stage: :asking(:player(1, :respond)) }
  var saved = resume(three.setup, Game { board, piles: three.piles })
  expect asked(saved) == "bo: respond" and options(saved) == ["Pass"]
  say(edit saved, ["Pass"])
  expect saved.board == Board { ..three.board, prompt: three.board.prompt + 1 }
}

test "a player who was skipped is asked once a card that raised their prices is destroyed" {
  var duel = deal(["Levy Wake Smash", "Deny Deny Deny"])
  say(edit duel, ["Levy", "Wake", "Smash", "Levy"])
  expect logged(duel, :resolved) == ["#1 (Smash) resolves: destroy ann's Levy (card 1)"]
  expect asked(duel) == "bo: respond" and options(duel) == ["Pass", "Play Deny"]
}

test "a canceled effect doesn't happen" {
  var duel = deal(["Spark", "Deny"])
  say(edit duel, ["Spark", "Deny"])  // Nobody has a card left, so nobody is asked again.
  expect life(duel) == [10, 10] and asked(duel) == "ann: play"
  expect logged(duel, :canceled) == ["#1 (Spark) is canceled: #2 (Deny) canceled it"]
}

test "a cancel can be canceled" {
  var duel = deal(["Spark Deny", "Deny Blank"])
  say(edit duel, ["Spark", "Deny", "Deny"])
  expect options(duel) == ["bo's #2 (Deny): cancel #1 (Spark)", "ann's #1 (Spark): bo loses 2 life"]
  say(edit duel, ["#2", "Pass"])
  expect life(duel) == [10, 8] and logged(duel, :canceled).size == 1
}

test "nobody responds to a phase's own effects" {
  phases = `[{"name":"main","plays":1,"effects":[{"do":"gain","counter":"life"}]}]`
  var duel = deal(["Blank", "Deny"], Draft { phases })
  say(edit duel, ["Blank"])
  expect asked(duel) == "bo: play" and life(duel) == [11, 11]
}

test "a counter that would go below zero waits for the designer, unless the design has a rule" {
  (ruling, rule, left) = each(
    ("Stop at zero", "stop_at_zero", 0),
    ("Go below", "go_below_zero", -2),
    ("Cancel", "cancel_effect", 1),
  )

  var duel = deal(["Spend", "Blank"])
  say(edit duel, ["Spend"])
  expect asked(duel) == "designer: below_zero" and gold(duel) == [1, 0]
  expect duel.answer(Role { seat: 0 }, duel.board.prompt, 0) fails :not_asked
  say(edit duel, [ruling])
  expect gold(duel) == [left, 0] and asked(duel) == "ann: play"

  var ruled = deal(["Spend", "Blank"], Draft {}.with_rule("below_zero", rule))
  say(edit ruled, ["Spend"])
  expect gold(ruled) == [left, 0] and logged(ruled, :paused).is_empty()
}

test "a loss that ends the game needs no ruling" {
  var duel = deal(["Spark", "Doom"])
  say(edit duel, ["Spark", "Pass", "Doom"])
  expect asked(duel) == "over: bo has -2 life"
}

test "drawing more than the deck has waits for the designer" {
  var duel = deal(["Study / Blank", "Blank"])
  say(edit duel, ["Study"])
  expect logged(duel, :paused)
    == ["#1 (Study) says: ann draws 2 cards, but the deck has too few. What happens?"]

  (ruling, next) = each(
    ("Draw what", "ann: discard"),
    ("Cancel", "ann: play"),
    ("End", "over: The game was ended at #1 (Study) by the designer's ruling"),
  )

  say(edit duel, [ruling])
  expect asked(duel) == next and logged(duel, :ruled).size == 1
}

test "when the design's rule cancels a draw or ends the game, the log says so" {
  (rule, line) = each(
    ("cancel_effect", "#1 (Study) is canceled: that was the design's rule for empty_deck"),
    ("end_game", "The game was ended at #1 (Study) by the design's rule for empty_deck"),
  )

  var duel = deal(["Study / Blank", "Blank"], Draft {}.with_rule("empty_deck", rule))
  say(edit duel, ["Study"])
  expect duel.log.map(entry => entry.text).has(line)
}

test "an effect whose target has gone waits for the designer" {
  var duel = deal(["Spark Deny", "Deny Salve"])
  say(edit duel, ["Spark", "Salve", "Deny", "bo's #2", "Deny", "bo's #2"])
  expect asked(duel) == "designer: lost_target"

  (ruling, left) = each(("Cancel", 8), ("Choose another", 10))
  say(edit duel, [ruling])
  expect life(duel) == [10, left] and asked(duel) == "ann: play"
}

test "a player orders their own triggered effects, unless they're alike" {
  var duel = deal(["Toll Toll Leech Spark Spark", "Blank"])
  say(edit duel, ["Toll", "Toll", "Spark"])
  expect gold(duel) == [2, 0] and asked(duel) == "ann: play"

  say(edit duel, ["Leech", "Spark"])
  expect asked(duel) == "ann: order" and options(duel).size == 3
  say(edit duel, ["#6", "Leech"])
  expect logged(duel, :resolved).last_items(3) == [
    "#6 (Toll) resolves: ann gains 1 gold",
    "#7 (Leech) resolves: ann gains 2 life",
    "#5 (Toll) resolves: ann gains 1 gold",
  ]
}

test "the design or its designer says whose triggered effects go first" {
  (ruling, rule, order) = each(
    ("player's first", "active_player_first", ["bo", "cy", "ann"]),
    ("player's last", "active_player_last", ["ann", "cy", "bo"]),
  )

  has_rule = each(true, false)
  draft = if has_rule { Draft {}.with_rule("trigger_order", rule) } else { Draft {} }
  var three = deal(["Toll Blank", "Toll Spark", "Toll Blank"], draft)
  say(edit three, ["Toll", "Pass", "Toll", "Pass", "Toll", "Pass", "Pass", "Spark", "ann"])
  if not has_rule {
    expect asked(three) == "designer: trigger_order" and gold(three) == [0, 0, 0]
    say(edit three, [ruling])
  }

  expect logged(three, :resolved)[1..].map(line => line.words().get(3) else "") == order
}

test "a triggered effect resolves before older ones, and its controller chooses its target" {
  var duel = deal(["Trap Blank", "Spark Blank"])
  say(edit duel, ["Trap", "Pass", "Spark"])
  expect asked(duel) == "ann: target" and life(duel) == [10, 10]
  say(edit duel, ["bo"])
  expect logged(duel, :resolved)
    == ["#2 (Trap) resolves: bo gains 1 gold", "#1 (Spark) resolves: ann loses 2 life"]
}

test "a phase can trigger an effect, and so can canceling one" {
  var duel = deal(["Mine Idol / Blank", "Deny Blank"])
  say(edit duel, ["Mine", "Idol", "Pass", "Pass"])
  expect asked(duel) == "bo: respond"
  say(edit duel, ["Deny", "Pass", "Pass"])
  expect gold(duel) == [0, 0]
    and logged(duel, :resolved).has("#3 (Idol) resolves: ann draws 1 card")
}

test "an exact repeat pauses play, at the first state that comes round again" {
  var duel = deal(["Ebb Flow Heal", "Blank"])
  say(edit duel, ["Ebb", "Flow", "Heal", "bo"])
  expect asked(duel) == "designer: repeat" and logged(duel, :resolved).size == 3

  (ruling, next, resolved) = each(
    ("Cancel this", "ann: play", 3),
    ("Cancel every", "ann: play", 3),
    ("anyway", "designer: repeat", 4),
    ("End", "over: The game was ended at #4 (Ebb) by the designer's ruling", 3),
  )

  say(edit duel, [ruling])
  expect asked(duel) == next and logged(duel, :resolved).size == resolved
}

test "a repeat is noticed across prompts, and when a cancel aims at a new effect each time" {
  var duel = deal(["Backlash Fizzle", "Blank"])
  say(edit duel, ["Backlash", "Fizzle", "cancel an effect"])
  expect asked(duel) == "ann: order"
  say(edit duel, ["cancel an effect"])
  expect asked(duel) == "designer: repeat" and logged(duel, :resolved).size == 2
}

test "the same counters aren't a repeat if other effects are pending, or in another chain" {
  var duel = deal(["Seesaw", "Blank"])
  say(edit duel, ["Seesaw"])
  expect gold(duel) == [1, 0] and asked(duel) == "ann: play"

  idle = `[{"name":"main","plays":1,"effects":[{"do":"draw","amount":0}]}]`
  var quiet = deal(["Blank", "Blank"], Draft { phases: idle })
  say(edit quiet, ["Pass", "Pass", "Pass"])
  expect logged(quiet, :resolved).size == 4 and logged(quiet, :paused).is_empty()
}

test "a loop that never repeats pauses every 100 effects, and can't pass 1,000" {
  var duel = deal(["Greed Coin", "Blank"])
  say(edit duel, ["Greed", "Coin"])
  for round in 1..10 {
    expect asked(duel) == "designer: long_chain" and gold(duel) == [100 * round - 1, 0]
    say(edit duel, ["Go on"])
  }

  expect asked(duel) == "designer: chain_limit"
  (ruling, next) = each(
    ("Cancel", "ann: play"),
    ("End", "over: The game was ended in a long chain by the designer's ruling"),
  )
  say(edit duel, [ruling])
  expect asked(duel) == next and logged(duel, :canceled).size == 1
}

test "an amount that has grown past a billion pauses play" {
  var duel = deal(["Boom Coin", "Blank"])
  say(edit duel, ["Boom", "Coin"])
  expect asked(duel) == "designer: huge_amount" and gold(duel) == [101_010_101, 0]
}

test "a replacement doesn't apply to its own result, but each copy of it applies" {
  var duel = deal(["Double Spark Double Spark", "Blank"])
  say(edit duel, ["Double", "Spark"])
  expect life(duel) == [10, 6]
  expect logged(duel, :replaced)
    == ["#1 (Spark) would resolve, but ann's Double (card 1) replaces it: bo loses 4 life"]

  say(edit duel, ["Double", "Spark"])
  expect asked(duel) == "over: bo has -2 life"
}

test "two replacements that undo each other apply once each" {
  var duel = deal(["Bless Curse Spark", "Blank"])
  say(edit duel, ["Bless", "Curse", "Spark"])
  expect life(duel) == [10, 9] and logged(duel, :replaced).size == 2
}

test "the designer says which of two replacements applies first" {
  var duel = deal(["Double Armor Spark", "Blank"])
  say(edit duel, ["Double", "Armor", "Spark"])
  expect asked(duel) == "designer: replacement_order" and life(duel) == [10, 10]
  expect options(duel) == [
    "ann's Double (card 1) replaces it: bo loses 4 life",
    "ann's Armor (card 2) replaces it: bo loses 1 life",
  ]

  (first, left) = each(("Double", 7), ("Armor", 8))
  say(edit duel, [first])
  expect life(duel) == [10, left] and asked(duel) == "ann: play"
}

test "two players' copies of a card conflict, and so do two replacements on one card" {
  var duel = deal(["Double Blank", "Double Spark"])
  say(edit duel, ["Double", "Pass", "Double", "Spark"])
  expect asked(duel) == "designer: replacement_order" and life(duel) == [10, 10]
  expect options(duel) == [
    "ann's Double (card 1) replaces it: ann loses 4 life",
    "bo's Double (card 2) replaces it: ann loses 4 life",
  ]

  var torn = deal(["Gamble Spark", "Blank"])
  say(edit torn, ["Gamble", "Spark"])
  expect asked(torn) == "designer: replacement_order"
    and options(torn) == [
      "ann's Gamble (card 1, replacement 1) prevents it",
      "ann's Gamble (card 1, replacement 2) replaces it: ann gains 1 gold",
    ]
}

test "the designer can tell one card's replacements apart, even if either would do the same next" {
  var duel = deal(["Rage Spark", "Blank"])
  say(edit duel, ["Rage", "Spark"])
  expect options(duel) == [
    "ann's Rage (card 1, replacement 1) replaces it: bo loses 4 life",
    "ann's Rage (card 1, replacement 2) replaces it: bo loses 4 life",
  ]

  (first, left) = each(("replacement 1", 4), ("replacement 2", 2))
  say(edit duel, [first])
  expect life(duel) == [10, left]
}

test "a priority settles it, and a prevented effect is canceled and triggers nothing" {
  var duel = deal(["Double Ward Armor Toll Spark", "Blank"])
  say(edit duel, ["Double", "Ward", "Armor", "Toll", "Spark"])
  expect life(duel) == [10, 10] and gold(duel) == [0, 0] and logged(duel, :paused).is_empty()
  expect logged(duel, :canceled) == ["#1 (Spark) is canceled: ann's Ward (card 2) prevents it"]
}

test "triggers see what happened, and not what was replaced" {
  var duel = deal(["Bless Toll Spark", "Blank"])
  say(edit duel, ["Bless", "Toll", "Spark"])
  expect life(duel) == [10, 11] and gold(duel) == [0, 0]
}

test "a card can be kept from being destroyed" {
  var duel = deal(["Rooted", "Smash"])
  say(edit duel, ["Rooted", "Pass", "Smash"])
  expect duel.board.in_play.size == 1 and logged(duel, :canceled).size == 1
}

test "a price is shown and paid in the design's order, and nothing replaces a payment" {
  var duel = deal(["Coin Ward Tithe", "Blank"])
  say(edit duel, ["Coin", "Ward", "Play Tithe (3 life, 1 gold)"])
  expect logged(duel, :paid) == ["ann pays 3 life", "ann pays 1 gold"]
  expect life(duel) == [7, 10] and gold(duel) == [0, 0]
}

test "a debt only stops a card that needs that counter, and no payment may end the game" {
  var duel =
    deal(["Spend Tithe Bleed Bleed", "Blank"], Draft {}.with_rule("below_zero", "go_below_zero"))
  say(edit duel, ["Spend"])
  expect gold(duel) == [-2, 0] and options(duel) == ["Pass", "Play Bleed (5 life)"]
  say(edit duel, ["Bleed"])
  expect life(duel) == [5, 10] and options(duel) == ["Pass"]
}

test "a card's other copies count as cards to discard, and it's discarded before them" {
  var duel = deal(["Coin Coin Ritual Ritual Ritual Blank", "Blank"])
  say(edit duel, ["Coin", "Coin", "Play Ritual (1 life, 1 gold, 2 cards)", "Blank", "Ritual"])
  expect duel.board.players[0].discards.map(card => duel.setup.card_name(card))
    == ["Coin", "Coin", "Ritual", "Blank", "Ritual"]
  expect asked(duel) == "ann: play" and options(duel) == ["Pass"]
}

test "a price is only raised to zero after all its changes, which last while they're in play" {
  var duel = deal(["Balm Plague Smash Blank", "Blank"])
  say(edit duel, ["Balm", "Plague"])
  expect options(duel) == ["Pass", "Play Smash", "Play Blank"]
  say(edit duel, ["Smash", "Balm"])
  expect options(duel) == ["Pass", "Play Blank (2 life)"]
  say(edit duel, ["Pass"])
  expect asked(duel) == "bo: play" and options(duel) == ["Pass", "Play Blank (2 life)"]
}

test "one ruling covers a whole payment, whose effects are made in the order paid" {
  var duel = deal(["Coin Rags Leech Ritual Blank Blank", "Blank"])
  say(edit duel, ["Coin", "Rags", "Leech", "Ritual", "Blank", "Blank"])
  expect asked(duel) == "designer: cost_triggers" and logged(duel, :triggered).is_empty()
  say(edit duel, ["triggers effects"])
  expect asked(duel) == "ann: order"
    and logged(duel, :triggered) == [
      "ann's #2 (Leech): ann gains 1 life",
      "ann's #3 (Leech): ann gains 1 life",
      "ann's #4 (Rags): ann gains 2 gold",
    ]
}

test "the design can say that paying triggers nothing" {
  var duel = deal(["Leech Bleed", "Blank"], Draft {}.with_rule("cost_triggers", "trigger_nothing"))
  say(edit duel, ["Leech", "Bleed"])
  expect life(duel) == [5, 10] and asked(duel) == "ann: play" and logged(duel, :paused).is_empty()
}
