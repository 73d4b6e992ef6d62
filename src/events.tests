import ./design { Scale }

const loss = Event { happening: :lose, player: 1, phase: "main", counter: "life", amount: 3 }

test "a pattern is about an event only if each of its parts is" {
  expect matches(Pattern { event: :lose }, 0, loss)
  expect matches(Pattern { event: :lose, who: :you, counter: "life", phase: "main" }, 1, loss)
  expect matches(Pattern { event: :lose, who: :opponent }, 0, loss)

  expect not matches(Pattern { event: :gain }, 0, loss)
  expect not matches(Pattern { event: :lose, who: :you }, 0, loss)
  expect not matches(Pattern { event: :lose, who: :opponent }, 1, loss)
  expect not matches(Pattern { event: :lose, counter: "gold" }, 0, loss)
  expect not matches(Pattern { event: :lose, phase: "dusk" }, 0, loss)
  expect not matches(Pattern { event: :lose }, 0, Event { ..loss, amount: 0 })
}

test "an amount can follow the event's, and is never negative" {
  (scale, amount) = each((Scale {}, 3), (Scale { times: 2, plus: 1 }, 7), (Scale { plus: -5 }, 0))
  expect react(Effect { do: :draw, of_event: scale, who: :that_player }, 0, loss)
    == Action { verb: :draw, counter: none, amount, target: :player(1) }
}
