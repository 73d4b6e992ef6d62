// Plays generated games with generated answers, and checks the rules in NOTES.md after each answer.
// The checks read the log and the table, and don't call the referee's helpers.
import random { Rng }
import ./choices { Choice }
import ./design { CardId }
import ./game { EntryKind, Game, Role }
import ./issues { Issue }
import ./piles { Piles }
import ./playing
import ./random_games
import ./referee { Referee, Refusal }
import ./view

const max_answers = 150

fn offered(duel: Referee) -> List<Choice> {
  :asking(question) = duel.board.stage else return []
  hand = if question is :player(seat, _) { duel.piles.hand(seat) } else { [] }
  choices.list(duel.setup, duel.board, question, hand)
}

fn give(edit duel: Referee, choice: Choice) {
  at = offered(duel).find(choice) else panic("that choice isn't offered")
  duel.answer(playing.role_asked(duel), duel.board.prompt, at)
}

// Calls `check` with the game before each answer, the answer, and the game after it.
fn play(seed: u32, check: fn(Referee, Choice, Referee)) -> Referee {
  var rng = random.new(seed), duel = random_games.start(edit rng)
  for _ in 0..max_answers {
    if duel.board.stage is :over(_) { break }
    options = offered(duel)
    expect not options.is_empty()

    // Most endings are passed over, or few games would get far.
    var choice = random_games.pick(edit rng, options)
    if choice == :remedy(:end_game) and rng.chance(0.9) { choice = options[0] }
    before = referee.resume(duel.setup, duel.game())
    var after = copy before
    give(edit after, choice)
    check(before, choice, after)
    give(edit duel, choice)
  }

  duel
}

fn effects_in(duel: Referee, kinds: [EntryKind]) -> List<Int> {
  duel.log.filter(entry => kinds.has(entry.kind)).filter_map(entry => entry.effect).sorted()
}

test "every effect is resolved or canceled exactly once" (seed: u32) {
  var duel = play(seed, (_, _, after) => {
    if after.board.stage is :over(_) | :asking(:player(_, :play)) {
      expect after.board.chain.pending().is_empty()
    }
  })

  if duel.board.stage is :asking(_) { duel.stop() }
  begun = effects_in(duel, [:added, :triggered])
  expect begun == List.filled_by(begun.size, at => at + 1)
  expect effects_in(duel, [:resolved, :canceled]) == begun
}

test "no card replaces the same effect twice" (seed: u32) {
  lines = playing.logged(play(seed, (_, _, _) => {}), :replaced)
  pairs = lines.map(line => Text(line.cut_text(" replaces it").0))
  expect Set.of(pairs).size == pairs.size
}

// Replays the counters from the log's words, as in "#3 (Card1) resolves: bo loses 2 life".
test "the counters change by what was resolved, and by nothing else" (seed: u32) {
  duel = play(seed, (_, _, _) => {})
  var expected = List.filled(duel.board.players.size, [20, 0])
  for line in playing.logged(duel, :resolved) {
    [_, _, _, name, verb, amount, counter] = line.words().list() else continue
    if verb is not ("gains" | "loses") { continue }
    seat = playing.names.find_where(it => it == name) else panic("nobody is named {name}")
    by = amount.to_int() else panic("{amount} isn't a number")
    expected[seat][if counter == "life" { 0 } else { 1 }] += if verb == "gains" { by } else { -by }
  }

  expect playing.life(duel) == expected.map(it => it[0])
  expect playing.gold(duel) == expected.map(it => it[1])
}

test "no card is made or lost" (seed: u32) {
  duel = play(seed, (_, _, _) => {})
  for seat, sizes in duel.piles.sizes() {
    in_play = duel.board.in_play.count(card => card.owner == seat)
    expect sizes.deck + sizes.hand + in_play + duel.board.players[seat].discards.size == 14
  }
}

test "one person is prompted at a time, and only they can answer" (seed: u32) {
  _ = play(seed, (before, _, _) => {
    roles = [Role { is_designer: true }, Role { is_instructor: true }]
      + List.filled_by(before.board.players.size, seat => Role { seat })
    prompted = roles.filter(role => view.of(before.setup, before.game(), role).prompt is not none)
    expect prompted.size == 1

    var trial = copy before
    for role in roles {
      refusal: Refusal = if prompted.has(role) { :no_such_choice } else { :not_asked }
      expect trial.answer(role, before.board.prompt, -1) fails e and e == refusal
    }
  })
}

// The same game, but with other cards in every deck and hand, apart from one that's being shown.
fn with_other_cards(duel: Referee, choice: Choice, edit rng: Rng) -> Referee {
  sizes = duel.piles.sizes()
  var decks = sizes.map(it => List.filled_by(it.hand + it.deck, _ => CardId(rng.below(7))))
  if choice is :play(seat, card) | :respond(seat, card) | :discard(seat, card) {
    decks[seat][0] = card
  }

  var piles = Piles(decks)
  for seat, it in sizes { piles.draw(seat, it.hand) }
  referee.resume(duel.setup, Game { board: duel.board, piles })
}

test "hidden cards make no difference to the log, the table or who is asked what" (seed: u32) {
  var rng = random.stream(seed, 1)
  _ = play(seed, (before, choice, after) => {
    var twin = with_other_cards(before, choice, edit rng)
    give(edit twin, choice)
    expect twin.log == after.log and twin.board == after.board
    expect twin.piles.sizes() == after.piles.sizes()
  })
}

// So the tests above can't pass just because the games are dull.
test "generated games reach every kind of prompt, and most kinds of ruling" {
  var reached = Set<Text>()
  for seed in 0..200 {
    _ = play(u32(seed), (before, _, _) => reached.add(playing.asked(before).cut(' ').1 else ""))
  }

  asks = ["play", "respond", "order", "target", "discard"]
  for kind in asks.map(ask => Text(ask)) + Issue.all.map(issue => Text(issue.name)) {
    if kind != "chain_limit" { expect reached.has(kind) }
  }
}
