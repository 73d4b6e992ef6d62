import ./action { Action }

fn Chain.add_batch(edit self, size: Int) {
  action = Action { verb: :draw, counter: none, amount: 1, target: :player(0) }
  for _ in 0..size { _ = @add(Pending { source: "Study", controller: 0, action }) }
}

test "a batch resolves in the order that it's given, and before older effects" {
  var chain = Chain.new()
  chain.add_batch(3)
  for at in [1, 2, 0] { chain.put_next(at) }
  expect chain.stack() == [1, 2, 0]

  chain.end(1, :resolved)
  chain.add_batch(2)
  expect chain.unordered() == [3, 4] and chain.stack() == [2, 0]
  for at in [3, 4] { chain.put_next(at) }
  expect chain.stack() == [3, 4, 2, 0]
}

test "a chain is over once every effect has ended, and the next has new numbers" {
  var chain = Chain.new()
  chain.add_batch(2)
  chain.end(1, :canceled)
  expect not chain.is_over() and chain.is_pending(0) and not chain.is_pending(1)

  chain.end(0, :resolved)
  expect chain.is_over() and chain.number(1) == 2
  chain.close()
  chain.add_batch(1)
  expect chain.number(0) == 3
}
