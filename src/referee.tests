import ./playing { asked, deal, logged, options, say }

const blank = `{"name":"Blank"}`
const idol = `{"name":"Idol","replacements":[{"when":{"event":"discard"}}]}`

test "turns go round the table, and stop at each phase that allows plays" {
  phases = `"phases":[{"name":"dawn"},{"name":"day","plays":2},{"name":"dusk","plays":1}]`
  var duel = deal([blank], ["Blank Blank Blank", "Blank Blank Blank"], phases)
  expect asked(duel) == "ann: play" and options(duel) == ["Pass", "Play Blank"]

  say(edit duel, ["Blank", "Blank"])
  expect logged(duel, :phase) == ["ann begins dawn", "ann begins day", "ann begins dusk"]
  say(edit duel, ["Pass"])
  expect asked(duel) == "bo: play" and duel.board.turn == 2 and duel.board.phase == 1
  say(edit duel, ["Pass", "Pass"])
  expect asked(duel) == "ann: play"
}

test "a card with a trigger or a replacement stays in play, and any other is discarded" {
  var duel = deal([blank, idol], ["Blank Idol", "Blank Blank"])
  say(edit duel, ["Blank", "Idol"])
  expect duel.board.players[0].discards == [0]
  expect duel.board.in_play == [InPlay { number: 2, card: 1, owner: 0 }]
  expect options(duel) == ["Pass"]
}

test "only the player who was asked can answer, and only once" {
  var duel = deal([blank], ["Blank Blank", "Blank Blank"])
  (ann, bo) = (Role { seat: 0 }, Role { seat: 1 })
  expect duel.answer(bo, 1, each(0, 99)) fails :not_asked
  expect duel.answer(Role { is_designer: true, is_instructor: true }, 1, 0) fails :not_asked
  expect duel.answer(ann, 1, each(-1, 2)) fails :no_such_choice
  duel.answer(ann, 1, 1)
  expect duel.answer(ann, 1, 1) fails :stale_prompt

  duel.stop()
  expect duel.answer(ann, 2, 0) fails :game_over
  expect duel.stop() fails :game_over
}
