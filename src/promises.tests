// Plays generated games with generated answers, and checks the rules in NOTES.md after each answer.
// The checks read the log and the table, and don't call the referee's helpers.
import random { Rng }
import ./choices { Choice }
import ./design { CardId }
import ./game { EntryKind, Game, Role }
import ./issues { Issue }
import ./piles { Piles }
import ./playing { give, offered }
import ./random_games
import ./referee { Referee, Refusal }
import ./view
import ./wording

const max_answers = 150

// Calls `check` with the game before each answer, the answer, and the game after it.
fn play(seed: u32, check: fn(Referee, Choice, Referee)) -> Referee {
  var rng = random.new(seed), duel = random_games.start(edit rng)
  for _ in 0..max_answers {
    if duel.board.stage is :over(_) { break }
    options = offered(duel)
    expect not options.is_empty()

    choice = random_games.any_answer(edit rng, options)
    before = referee.resume(duel.setup, duel.game())
    var after = copy before
    give(edit after, choice)
    check(before, choice, after)
    give(edit duel, choice)
  }

  duel
}

fn effects_in(duel: Referee, kinds: [EntryKind]) -> List<Int> {
  duel.log.filter(entry => kinds.has(entry.kind)).filter_map(entry => entry.effect).sorted()
}

test "every effect is resolved or canceled exactly once" (seed: u32) {
  var duel = play(seed, (_, _, after) => {
    if after.board.stage is :over(_) | :asking(:player(_, :play)) {
      expect after.board.pending().is_empty()
    }
  })

  if duel.board.stage is :asking(_) { duel.stop() }
  begun = effects_in(duel, [:added, :triggered])
  expect begun == List.filled_by(begun.size, at => at + 1)
  expect effects_in(duel, [:resolved, :canceled]) == begun
}

// The log names it, as in "#3 (Card1) would resolve, but bo's Card4 (card 2) replaces it".
test "each replacement in play applies to an effect at most once" (seed: u32) {
  duel = play(seed, (_, _, _) => {})
  applied = playing.logged(duel, :replaced).map(line => Text(line.cut_text(" replaces it").0))
  expect Set.of(applied).keys() == applied
}

// Replays the counters from the log's words, as in "#3 (Card1) resolves: bo loses 2 life" or
// "bo pays 2 life".
test "the counters change by what was resolved or paid, and by nothing else" (seed: u32) {
  duel = play(seed, (_, _, _) => {})
  counters = duel.setup.design.counters
  var expected = List.filled(duel.board.players.size, counters.map(it => Int(it.start)))
  for line in playing.logged(duel, :resolved) + playing.logged(duel, :paid) {
    words = line.words().list()
    [name, verb, amount, counter] = words.last_items(4) else continue
    if verb is not ("gains" | "loses" | "pays") { continue }
    seat = playing.names.find_where(it => it == name) else panic("nobody is named {name}")
    by = amount.to_int() else panic("{amount} isn't a number")
    at = counters.find_where(it => it.name == counter) else panic("there's no {counter}")
    expected[seat][at] += if verb == "gains" { by } else { -by }
  }

  expect duel.board.players.map(player => player.counters) == expected
}

// The price is read from the option's words, as in "Play Card1 (1 life, 2 gold, 1 card)".
test "a card is paid for once, as its option showed, before anything else happens" (seed: u32) {
  _ = play(seed, (before, choice, after) => {
    paid = playing.logged(after, :paid)
    :play(seat, _, _) | :respond(seat, _, _) = choice else {
      expect paid == []
      return
    }

    option = wording.choice(before.setup, before.board, choice)
    shown = (option.cut('(').1 else "").trim_suffix(")").split(',').map(part => part.trim())
    counters = shown.filter(part => part != "" and not part.contains("card"))
    expect paid == counters.map(part => "{playing.names[seat]} pays {part}")

    last_paid = after.log.find_last_where(entry => entry.kind is :paid) else 0
    expect after.log[..last_paid].all(it => it.kind is :played | :added | :triggered | :paid)

    // Each discard is asked for at once, and all that's logged before the last is the others.
    cards = shown.first_where(part => part.contains("card")) else return
    var paying = copy after
    for _ in 0..(cards.cut(' ').0.to_int() else panic("{cards} has no number")) {
      expect playing.asked(paying) == "{playing.names[seat]}: discard"
      expect paying.log.all(it => it.kind is :played | :added | :triggered | :paid | :discarded)
      give(edit paying, offered(paying)[0])
    }
  })
}

test "no card is made or lost" (seed: u32) {
  duel = play(seed, (_, _, _) => {})
  for seat, sizes in duel.piles.sizes() {
    in_play = duel.board.in_play.count(card => card.owner == seat)
    discards = duel.board.players[seat].discards.size
    expect sizes.deck + sizes.hand + in_play + discards == random_games.deck_size
  }
}

// Skips rest on this, since they count the copies that have been seen.
test "a shuffled deck's cards are always the design's, wherever they are" (seed: u32) {
  duel = play(seed, (_, _, _) => {})
  var piles = copy duel.piles
  for seat, player in duel.board.players {
    if duel.setup.is_stacked?.get(seat) is not some(false) { continue }
    piles.draw(seat, random_games.deck_size)
    in_play = duel.board.in_play.filter(held => held.owner == seat).map(held => held.card)
    expect (in_play + player.discards + piles.hand(seat)).sorted() == duel.setup.design.deck()
  }
}

test "one person is prompted at a time, and only they can answer" (seed: u32) {
  _ = play(seed, (before, _, _) => {
    roles = [Role { is_designer: true }, Role { is_instructor: true }]
      + List.filled_by(before.board.players.size, seat => Role { seat })
    prompted = roles.filter(role => view.of(before.setup, before.game(), role).prompt is not none)
    expect prompted.size == 1

    var trial = copy before
    for role in roles {
      refusal: Refusal = if prompted.has(role) { :no_such_choice } else { :not_asked }
      expect trial.answer(role, before.board.prompt, -1) fails e and e == refusal
    }
  })
}

// Otherwise whoever is asked has to guess, and the trace can't say what the designer chose.
test "no two options of a prompt read the same, in 200 fixed games" {
  set_time_limit(120s)
  for seed in 0..200 {
    _ = play(u32(seed), (before, _, _) => {
      texts = playing.options(before)
      expect Set.of(texts).keys() == texts
    })
  }
}

// Whether the words of a cancel or an ending give a cause that there really was.
fn has_true_cause(text: Str, choice: Choice, after: Referee) -> Bool {
  if text.contains("ruling") { return choice is :remedy(:cancel_effect | :end_game) }
  if text.contains("designer") { return choice == :remedy(:cancel_chain) }
  if text.strip_suffix(" counter's rule for below_zero") is some(start) {
    return after.setup.design.counters.any(counter => {
      start.ends_with("the {counter.name}") and counter.below_zero is some(:cancel_effect)
    })
  }

  if text.cut_text("the design's rule for ").1 is some(name) {
    issue = Issue.from_name(name) else return false
    return after.setup.design.rules.remedy_for(issue) is some(:cancel_effect | :end_game)
  }

  of_play = ["no target", "canceled it", "prevents it", "the game is over", " life", " fame"]
  of_play.any(words => text.ends_with(words))
}

test "the log says truly why an effect was canceled or a game ended, in 200 fixed games" {
  set_time_limit(120s)
  for seed in 0..200 {
    _ = play(u32(seed), (_, choice, after) => {
      endings = playing.logged(after, :canceled) + playing.logged(after, :over)
      expect endings.filter(text => not has_true_cause(text, choice, after)) == []
    })
  }
}

// The first option of a prompt to order is the player's effect with the lowest number.
test "effects that nobody moves up resolve in the order that pending showed, in 200 fixed games" {
  set_time_limit(120s)
  for seed in 0..200 {
    _ = play(u32(seed), (before, _, _) => {
      if before.board.stage is not :asking(:player(_, :order)) { return }
      var duel = copy before
      for _ in 0..10 { give(edit duel, offered(duel).first() else break) }

      shown = playing.pending(before)
      resolved = duel.log.filter(entry => entry.kind is :resolved).filter_map(entry => entry.effect)
      expect resolved.filter(it => shown.has(it)) == shown.filter(it => resolved.has(it))
    })
  }
}

// Whatever a question says that its chain has had, the log has to show, and it has to be enough to
// pause for. Returns how many of the questions gave a number of replacements.
fn expect_true_counts(take duel: Referee, edit rng: Rng) -> Int {
  var with_replacements = 0
  for _ in 0..max_answers {
    :asking(question) = duel.board.stage else break
    if question is :designer(:long_chain | :chain_limit) {
      lines = duel.log.filter(it => it.effect is some(at) and at >= duel.board.chain.first_number)
      effects = lines.count(it => it.kind is :added | :triggered)
      replacements = lines.count(it => it.kind is :replaced)
      text = wording.question(duel.setup, duel.board, question)
      expect text.contains("has had {effects} effect")
      if text.contains("replacements") {
        expect text.contains(" {replacements} replacements") and replacements >= 1_000
        with_replacements += 1
      } else {
        expect effects >= if question is :designer(:long_chain) { 100 } else { 1_000 }
      }
    }

    give(edit duel, random_games.any_answer(edit rng, offered(duel)))
  }

  with_replacements
}

test "a ruling on a long chain gives its true length" (seed: u32) {
  var rng = random.new(seed)
  duel = random_games.start(edit rng)
  _ = expect_true_counts(duel, edit rng)
}

test "a ruling on a loop with many replacements gives the true count of both" {
  set_time_limit(120s)
  var with_replacements = 0
  for seed in 0..6 {
    var rng = random.new(seed)
    (setup, decks) = random_games.deal_loops(edit rng)
    with_replacements += expect_true_counts(referee.start(setup, decks), edit rng)
  }

  expect with_replacements > 0
}

// The same game, but with other cards in every deck and hand, apart from one that's being shown.
fn with_other_cards(duel: Referee, choice: Choice, edit rng: Rng) -> Referee {
  sizes = duel.piles.sizes()
  var decks = sizes.map(
    it => List.filled_by(it.hand + it.deck, _ => CardId(rng.below(random_games.kinds_of_card)))
  )
  if choice is :play(seat, card, _) | :respond(seat, card, _) | :discard(seat, card) {
    decks[seat][0] = card
  }

  var piles = Piles(decks)
  for seat, it in sizes { piles.draw(seat, it.hand) }
  referee.resume(duel.setup, Game { board: duel.board, piles })
}

test "hidden cards make no difference to the log, the table or who is asked what" (seed: u32) {
  var rng = random.stream(seed, 1)
  _ = play(seed, (before, choice, after) => {
    var twin = with_other_cards(before, choice, edit rng)
    give(edit twin, choice)
    expect twin.log == after.log and twin.board == after.board
    expect twin.piles.sizes() == after.piles.sizes()
  })
}

// What's notable about the question that's open, or about how the game ended.
fn milestones(duel: Referee) -> List<Text> {
  if duel.board.stage is :over(why) { return ["ended by {why.words().list().last() else ""}"] }
  var found: List<Text> = [
    playing.asked(duel).cut(' ').1 else "",
    "{duel.setup.players.size} players",
  ]
  replacers = offered(duel).filter_map(it => if it is :replace(one) { one } else { none })
  for at, one in replacers {
    for other in replacers[..at] {
      if one.held == other.held { found.push("conflict on one card") }
      if one.held.card == other.held.card and one.index == other.index {
        found.push("conflict between players' copies")
      }
    }
  }

  found
}

// So the tests above can't pass just because the games are dull.
test "generated games reach every kind of prompt, ruling, conflict and ending" {
  var reached = Set<Text>()
  for seed in 0..200 {
    _ = play(u32(seed), (_, _, after) => reached.extend(milestones(after)))
  }

  prompts: List<Text> = ["play", "respond", "order", "target", "discard"]
  conflicts: List<Text> = ["conflict on one card", "conflict between players' copies"]
  games: List<Text> = ["ended by life", "ended by fame", "2 players", "6 players"]
  for wanted in prompts + Issue.all.map(issue => Text(issue.name)) + conflicts + games {
    expect reached.has(wanted)
  }
}
