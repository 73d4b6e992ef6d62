import ./playing { asked, deal, gold, life, logged, options, say, with_rules }

test "turns go round the table, and stop at each phase that allows plays" {
  phases = `"phases":[{"name":"dawn"},{"name":"day","plays":2},{"name":"dusk","plays":1}]`
  var duel = deal(["Blank Blank Blank", "Blank Blank Blank"], phases)
  expect asked(duel) == "ann: play" and options(duel) == ["Pass", "Play Blank"]

  say(edit duel, ["Blank", "Blank"])
  expect logged(duel, :phase) == ["ann begins dawn", "ann begins day", "ann begins dusk"]
  say(edit duel, ["Pass"])
  expect asked(duel) == "bo: play" and duel.board.turn == 2 and duel.board.phase == 1
  say(edit duel, ["Pass", "Pass"])
  expect asked(duel) == "ann: play"
}

test "a card with a trigger or a replacement stays in play, and any other is discarded" {
  var duel = deal(["Blank Idol", "Blank Blank"])
  say(edit duel, ["Blank", "Idol"])
  expect duel.board.players[0].discards == [0]
  expect duel.board.in_play == [InPlay { number: 2, card: 1, owner: 0 }]
  expect options(duel) == ["Pass"]
}

test "only the player who was asked can answer, and only once" {
  var duel = deal(["Blank Blank", "Blank Blank"])
  (ann, bo) = (Role { seat: 0 }, Role { seat: 1 })
  expect duel.answer(bo, 1, each(0, 99)) fails :not_asked
  expect duel.answer(Role { is_designer: true, is_instructor: true }, 1, 0) fails :not_asked
  expect duel.answer(ann, 1, each(-1, 2)) fails :no_such_choice
  duel.answer(ann, 1, 1)
  expect duel.answer(ann, 1, 1) fails :stale_prompt

  duel.stop()
  expect duel.answer(ann, 2, 0) fails :game_over
  expect duel.stop() fails :game_over
}

test "an effect's controller is asked for its target, unless there's only one" {
  var duel = deal(["Spark Heal", "Blank Blank"])
  say(edit duel, ["Spark", "Heal"])
  expect life(duel) == [10, 8]
  expect asked(duel) == "ann: target" and options(duel) == ["ann", "bo"]
  say(edit duel, ["bo"])
  expect life(duel) == [10, 9]

  var three = deal(["Spark", "Blank", "Blank"])
  say(edit three, ["Spark"])
  expect options(three) == ["bo", "cy"]
}

test "a card's effects resolve in the order that they're written" {
  var duel = deal(["Study / Spark Heal Blank", "Blank"])
  say(edit duel, ["Study"])
  expect asked(duel) == "ann: discard" and options(duel) == ["Discard Spark", "Discard Heal"]
  say(edit duel, ["Spark"])
  expect options(duel) == ["Pass", "Play Heal"]
  expect logged(duel, :resolved)
    == ["#1 (Study) resolves: ann draws 2 cards", "#2 (Study) resolves: ann discards 1 card"]
}

test "whoever has to discard chooses, and is asked even if their cards are all alike" {
  var duel = deal(["Rob Rob Rob", "Blank Blank Blank"])
  say(edit duel, ["Rob"])
  expect asked(duel) == "bo: discard" and options(duel) == ["Discard Blank"]
  say(edit duel, ["Blank", "Blank", "Rob", "Blank", "Rob"])
  expect asked(duel) == "ann: play" and duel.board.players[1].discards.size == 3
}

test "a destroyed card is discarded, and an effect with no target is canceled" {
  var duel = deal(["Smash Idol Smash", "Blank Blank Blank"])
  say(edit duel, ["Smash", "Idol", "Smash"])
  expect logged(duel, :canceled) == ["#1 (Smash) is canceled: it has no target"]
  expect logged(duel, :resolved) == ["#2 (Smash) resolves: destroy ann's Idol (card 2)"]
  expect duel.board.in_play.is_empty() and duel.board.players[0].discards == [2, 2, 1]
}

test "a phase's effects are the active player's" {
  phases = `"phases":[{"name":"main","plays":1,"effects":[{"do":"gain","counter":"life"}]}]`
  var duel = deal(["Blank", "Blank"], phases)
  expect life(duel) == [11, 10]
  say(edit duel, ["Pass"])
  expect life(duel) == [11, 11]
}

test "the game ends when a counter reaches its mark, and what's pending is canceled" {
  var duel = deal(["Doom / Blank", "Blank"])
  say(edit duel, ["Doom"])
  expect asked(duel) == "over: ann has 0 life"
  expect logged(duel, :canceled) == ["#2 (Doom) is canceled: the game is over"]
}

test "players may respond in turn, and the last response resolves first" {
  var three = deal(["Spark Blank", "Salve Blank", "Blank Blank"])
  say(edit three, ["Spark", "bo"])
  expect asked(three) == "bo: respond" and options(three) == ["Pass", "Play Salve"]
  say(edit three, ["Salve"])
  for name in ["cy", "ann", "bo"] {
    expect asked(three) == "{name}: respond" and options(three) == ["Pass"]
    say(edit three, ["Pass"])
  }

  expect logged(three, :resolved)
    == ["#2 (Salve) resolves: bo gains 3 life", "#1 (Spark) resolves: bo loses 2 life"]
  expect asked(three) == "ann: play"
}

test "a canceled effect doesn't happen" {
  var duel = deal(["Spark", "Deny"])
  say(edit duel, ["Spark", "Deny"])  // Nobody has a card left, so nobody is asked again.
  expect life(duel) == [10, 10] and asked(duel) == "ann: play"
  expect logged(duel, :canceled) == ["#1 (Spark) is canceled: #2 (Deny) canceled it"]
}

test "a cancel can be canceled" {
  var duel = deal(["Spark Deny", "Deny Blank"])
  say(edit duel, ["Spark", "Deny", "Deny"])
  expect options(duel) == ["bo's #2 (Deny): cancel #1 (Spark)", "ann's #1 (Spark): bo loses 2 life"]
  say(edit duel, ["#2", "Pass"])
  expect life(duel) == [10, 8] and logged(duel, :canceled).size == 1
}

test "nobody responds to a phase's own effects" {
  phases = `"phases":[{"name":"main","plays":1,"effects":[{"do":"gain","counter":"life"}]}]`
  var duel = deal(["Blank", "Deny"], phases)
  say(edit duel, ["Blank"])
  expect asked(duel) == "bo: play" and life(duel) == [11, 11]
}

test "a counter that would go below zero waits for the designer, unless the design has a rule" {
  (ruling, rule, left) = each(
    ("Stop at zero", "stop_at_zero", 0),
    ("Go below", "go_below_zero", -2),
    ("Cancel", "cancel_effect", 1),
  )

  var duel = deal(["Spend", "Blank"])
  say(edit duel, ["Spend"])
  expect asked(duel) == "designer: below_zero" and gold(duel) == [1, 0]
  expect duel.answer(Role { seat: 0 }, duel.board.prompt, 0) fails :not_asked
  say(edit duel, [ruling])
  expect gold(duel) == [left, 0] and asked(duel) == "ann: play"

  var ruled = deal(["Spend", "Blank"], with_rules(`"below_zero":"` + rule + `"`))
  say(edit ruled, ["Spend"])
  expect gold(ruled) == [left, 0] and logged(ruled, :paused).is_empty()
}

test "a loss that ends the game needs no ruling" {
  var duel = deal(["Spark", "Doom"])
  say(edit duel, ["Spark", "Pass", "Doom"])
  expect asked(duel) == "over: bo has -2 life"
}

test "drawing more than the deck has waits for the designer" {
  var duel = deal(["Study / Blank", "Blank"])
  say(edit duel, ["Study"])
  expect logged(duel, :paused)
    == ["#1 (Study) says: ann draws 2 cards, but the deck has too few. What happens?"]

  (ruling, next) = each(
    ("Draw what", "ann: discard"),
    ("Cancel", "ann: play"),
    ("End", "over: The game was ended at #1 (Study)"),
  )

  say(edit duel, [ruling])
  expect asked(duel) == next and logged(duel, :ruled).size == 1
}

test "an effect whose target has gone waits for the designer" {
  var duel = deal(["Spark Deny", "Deny Salve"])
  say(edit duel, ["Spark", "Salve", "Deny", "bo's #2", "Deny", "bo's #2"])
  expect asked(duel) == "designer: lost_target"

  (ruling, left) = each(("Cancel", 8), ("Choose another", 10))
  say(edit duel, [ruling])
  expect life(duel) == [10, left] and asked(duel) == "ann: play"
}
