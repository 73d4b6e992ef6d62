// A plain referee, written from README.md and NOTES.md, which plays generated games beside the real
// one. Whenever it has a question, the real one has to be asking the same person the same thing,
// with the same options, at the same table, and after the same things have happened.
//
// It shares the real referee's data types, and mustn't call any of its rules.
import error
import random { Rng }
import ./action { Action, InPlay, Pending, Seat, Target }
import ./choices { Choice }
import ./design {
  CardId, Counter, Design, Effect, Happening, Name, Pattern, Replacement, Who, Whose,
}
import ./game { Ask, EntryKind, Player, Question, Role, Setup }
import ./issues { Issue, Remedy }
import ./playing
import ./prices { Price }
import ./random_games
import ./referee { Referee }
import ./resolution { Replacer }
import ./view

const max_answers = 200

// An effect is named by its position in `effects`, which has all of this chain's.
type Rulebook {
  design: Design,
  real: Referee,
  rng: Rng,
  players: List<Player>,
  decks: List<List<CardId>>,
  hands: List<List<CardId>>,
  in_play: List<InPlay> = [],
  cards_played: Int = 0,
  active: Seat = 0,
  phase: Name = "none",
  effects: List<Pending> = [],
  earlier_effects: Int = 0,
  stack: List<Size> = [],  // The first resolves next.
  triggered: List<Size> = [],  // These have yet to be ordered.
  placed: Size = 0,  // While those are ordered, how many that came with them are on the stack.
  may_respond: Bool = false,
  replaced: Int = 0,
  went_on_at: (Int, Int) = (0, 0),  // How many effects and replacements there had been by then.
  states: List<State> = [],
  history: List<(EntryKind, Int)> = [],
  entries_checked: Size = 0,
  skips: Set<Skip> = Set(),
}

type Skip = empty_hand | cannot_pay | all_seen

data State {
  players: List<Player>,
  decks: List<List<CardId>>,
  hands: List<List<CardId>>,
  in_play: List<InPlay>,
  stack: List<Pending>,
}

data Happened { what: Happening, to: Seat, counter: Name? = none, amount: Int = 1 }

type Interruption = chain_canceled | game_over | enough_answers

// Returns the reasons for which players were skipped.
fn play_beside_referee(
  seed: u32,
  deal: fn(edit Rng) -> (Setup, List<List<CardId>>) fails error.Error,
) -> Set<Skip> {
  var rng = random.new(seed)
  (setup, decks) = deal(edit rng)
  dealt = setup.design.starting_hand
  var book = Rulebook {
    design: setup.design,
    real: referee.start(setup, decks),
    rng,
    players: decks.map(_ => Player { counters: setup.design.counters.map(it => Int(it.start)) }),
    decks: decks.map(deck => copy deck[dealt..]),
    hands: decks.map(deck => copy deck[..dealt]),
  }

  book.take_turns() catch why {
    if why is :enough_answers { return book.skips }
    book.cancel_all()
    expect book.real.board.stage is :over(_)
    book.compare()
  }

  book.skips
}

test "the referee agrees with a plain rulebook" (seed: u32) {
  _ = play_beside_referee(seed, random_games.deal)
}

// promises.tests shows how much these seeds' designs cover.
test "the referee agrees with a plain rulebook in 200 fixed games" {
  set_time_limit(120s)
  var skips = Set<Skip>()
  for seed in 0..200 {
    skips.add_all(play_beside_referee(u32(seed), random_games.deal))
  }

  expect skips == Set.of(Skip.all)
}

test "the referee agrees with a plain rulebook on loops with many replacements" {
  set_time_limit(120s)
  for seed in 0..6 { _ = play_beside_referee(u32(seed), random_games.deal_loops) }
}

fn Rulebook.compare(edit self) {
  board = @real.board
  kinds: List<EntryKind> = [:added, :triggered, :replaced, :resolved, :canceled]
  entries = @real.log[@entries_checked..].filter(entry => kinds.has(entry.kind))
  expect entries.map(entry => (entry.kind, entry.effect else 0)) == @history
  expect board.players == @players and board.in_play == @in_play
  expect board.active() == @active and @real.setup.phase(board).name == @phase
  expect playing.pending(@real)
    == (@stack[..@placed] + @triggered + @stack[@placed..]).map(id => @earlier_effects + id + 1)
  expect board.chain.links.map(link => link.effect) == @effects
  for seat, hand in @hands {
    expect @real.piles.hand(seat) == hand and @real.piles.sizes()[seat].deck == @decks[seat].size
  }

  @entries_checked = @real.log.size
  @history.clear()
}

// Picks an option at random, and gives that answer to the real referee too.
fn Rulebook.ask(edit self, question: Question, options: [Choice]) -> Choice {
  @compare()
  expect @real.board.stage == :asking(question)
  expect playing.offered(@real) == options
  if @real.board.prompt > max_answers { fail Interruption.enough_answers }
  choice = random_games.any_answer(edit @rng, options)
  playing.give(edit @real, choice)
  choice
}

// Follows the design's `rule`, or else asks the designer.
fn Rulebook.rule_on(edit self, issue: Issue, remedies: [Remedy], rule: Remedy? = none) -> Remedy {
  if rule is some(:end_game) { fail Interruption.game_over }
  if rule is some(remedy) { return remedy }
  match @ask(:designer(issue), remedies.map(it => Choice.remedy(it))) {
    :remedy(:end_game) => fail Interruption.game_over
    :remedy(:cancel_chain) => fail Interruption.chain_canceled
    :remedy(remedy) => remedy
    _ => panic("only remedies were offered")
  }
}

fn Rulebook.note(edit self, kind: EntryKind, id: Size) {
  @history.push((kind, @earlier_effects + id + 1))
}

// Every seat, in turn order from `first`.
fn Rulebook.seats_from(self, first: Int) -> List<Seat> {
  List.filled_by(@players.size, step => Size((first + step) % @players.size))
}

fn Rulebook.cards_held(self, seat: Seat) -> List<CardId> { Set.of(@hands[seat]).keys() }

fn Rulebook.price(self, seat: Seat, id: CardId) -> Price {
  var totals = List.filled(@design.counters.size, 0)
  for cost in @design.cards[id].cost { totals[@counter_at(cost.counter)] += cost.amount }
  for held in @in_play {
    for change in @design.cards[held.card].cost_changes {
      if change.who == if held.owner == seat { Whose.opponent } else { Whose.you } { continue }
      totals[@counter_at(change.counter)] += change.plus
    }
  }

  Price {
    counters: totals.map(total => Size(max(total, 0))),
    discards: @design.cards[id].discard_cost,
  }
}

fn Rulebook.can_pay(self, seat: Seat, id: CardId) -> Bool {
  for at, amount in @price(seat, id).counters {
    left = @players[seat].counters[at] - amount
    if amount > 0 and (left < 0 or has_reached_end(@design.counters[at], left)) { return false }
  }

  @hands[seat].size > @price(seat, id).discards
}

fn Rulebook.with_price(self, seat: Seat, id: CardId) -> Text {
  price = @price(seat, id)
  parts = List.filled_by(
    price.counters.size,
    at => "{price.counters[at]} {@design.counters[at].name}",
  ) + [if price.discards == 1 { "1 card" } else { "{price.discards} cards" }]
  "{@design.cards[id].name} ({parts.filter(part => not part.starts_with("0")).join(", ")})"
}

// Asks for a play or a response, and returns whether a card was played.
fn Rulebook.offer(edit self, seat: Seat, ask: Ask) -> Bool {
  var options: List<Choice> = [if ask is :play { :pass } else { :decline }]
  var too_dear = List<Text>()
  for id in @cards_held(seat) {
    if ask is :respond and not @design.cards[id].is_response { continue }
    if not @can_pay(seat, id) {
      too_dear.push(@with_price(seat, id))
    } else if ask is :play {
      options.push(:play(seat, id, @price(seat, id)))
    } else {
      options.push(:respond(seat, id, @price(seat, id)))
    }
  }

  shown = view.of(@real.setup, @real.game(), Role { seat }).prompt
  expect shown is some(prompt) and (prompt.cannot_pay else []) == too_dear

  match @ask(:player(seat, ask), options) {
    :play(_, id, _) | :respond(_, id, _) => @play(seat, id)
    _ => return false
  }

  true
}

fn Rulebook.take_turns(edit self) {
  loop {
    for phase in copy @design.phases {
      @phase = phase.name
      @add_own_effects(phase.name, @active, phase.effects)
      @trigger(Happened { what: :phase, to: @active })
      @run_chain()
      for _ in 0..phase.plays {
        if not @offer(@active, :play) { break }
        @run_chain()
      }
    }

    @active = (@active + 1) % @players.size
  }
}

fn Rulebook.leave_hand(edit self, seat: Seat, card: CardId) {
  _ = @hands[seat].remove(@hands[seat].find(card) else panic("it isn't in the hand"))
}

fn Rulebook.play(edit self, seat: Seat, id: CardId) {
  card = copy @design.cards[id]
  price = @price(seat, id)
  others = copy @in_play
  @leave_hand(seat, id)
  @cards_played += 1
  @add_own_effects(card.name, seat, card.effects)
  @trigger(Happened { what: :play, to: seat })
  @may_respond = true
  if card.triggers.size + card.replacements.size + card.cost_changes.size > 0 {
    @in_play.push(InPlay { number: @cards_played, card: id, owner: seat })
  } else {
    @players[seat].discards.push(id)
  }

  @pay(seat, price, others)
}

// `others` is what was in play before the card that's being paid for.
fn Rulebook.pay(edit self, seat: Seat, price: Price, others: [InPlay]) {
  var paid = List<Happened>()
  for at, amount in price.counters {
    @players[seat].counters[at] -= amount
    paid.push(Happened { what: :lose, to: seat, counter: @design.counters[at].name, amount })
  }

  @choose_discards(seat, price.discards)
  paid.push(Happened { what: :discard, to: seat, amount: price.discards })
  matters = others.any(held => @design.cards[held.card].triggers.any(trigger => {
    paid.any(event => @is_about(trigger.when, held.owner, event))
  }))

  if not matters { return }
  ways: List<Remedy> = [:trigger_effects, :trigger_nothing]
  if @rule_on(:cost_triggers, ways, @design.rules.cost_triggers) is :trigger_nothing { return }
  for event in paid { @trigger_among(others, event) }
}

fn action_of(effect: Effect, you: Seat, event: Happened?) -> Action {
  var amount: Int = effect.amount else 1
  var target = Target.player(you)
  if event is some(cause) {
    if effect.of_event is some(by) { amount = max(0, by.times * cause.amount + by.plus) }
    if effect.who == Who.that_player { target = :player(cause.to) }
  }

  if effect.who == Who.chosen_player { target = :unchosen(:players) }
  if effect.who == Who.chosen_opponent { target = :unchosen(:opponents) }
  if effect.do is :destroy { target = :unchosen(:cards) }
  if effect.do is :cancel { target = :unchosen(:effects) }
  Action { verb: effect.do, counter: effect.counter, amount, target }
}

fn Rulebook.add(
  edit self,
  kind: EntryKind,
  source: Name,
  controller: Seat,
  action: Action,
) -> Size {
  @note(kind, @effects.size)
  @effects.push(Pending { source, controller, action })
  @effects.size - 1
}

fn Rulebook.add_own_effects(edit self, source: Name, you: Seat, effects: [Effect]) {
  added = effects.map(effect => @add(:added, source, you, action_of(effect, you, none)))
  @stack = added + @stack
}

fn Rulebook.is_about(self, when: Pattern, you: Seat, event: Happened) -> Bool {
  if event.amount == 0 or when.event != event.what { return false }
  if when.counter is some(name) and event.counter != name { return false }
  if when.phase is some(name) and @phase != name { return false }
  when.who != if event.to == you { Whose.opponent } else { Whose.you }
}

fn Rulebook.trigger(edit self, event: Happened) { @trigger_among(@in_play, event) }

fn Rulebook.trigger_among(edit self, cards: [InPlay], event: Happened) {
  for held in cards {
    card = copy @design.cards[held.card]
    for trigger in card.triggers {
      if not @is_about(trigger.when, held.owner, event) { continue }
      id = @add(:triggered, card.name, held.owner, action_of(trigger.effect, held.owner, event))
      @triggered.push(id)
      @may_respond = true
    }
  }
}

fn Rulebook.run_chain(edit self) {
  while @stack.size + @triggered.size > 0 {
    @respond_or_resolve() catch Interruption.chain_canceled { @cancel_all() }
  }

  @earlier_effects += @effects.size
  @effects.clear()
  @states.clear()
  @replaced = 0
  @went_on_at = (0, 0)
  @may_respond = false
}

fn Rulebook.respond_or_resolve(edit self) {
  @check_counts()
  @order_triggered()
  for id in copy @stack { @choose_target(id) }
  next = @stack.first() else return
  if @may_respond {
    for seat in @seats_from(@effects[next].controller + 1) {
      if @reason_to_skip(seat) is some(reason) {
        if @design.cards.any(card => card.is_response) { @skips.add(reason) }

        // Had they been asked, they could only have passed.
        expect not @hands[seat].any(id => @can_respond_with(seat, id))
      } else if @offer(seat, :respond) {
        return
      }
    }
  }

  @may_respond = false
  @resolve(next)
}

fn Rulebook.can_respond_with(self, seat: Seat, id: CardId) -> Bool {
  @design.cards[id].is_response and @can_pay(seat, id)
}

fn Rulebook.reason_to_skip(self, seat: Seat) -> Skip? {
  if @hands[seat].is_empty() { return :empty_hand }
  every_card = List.filled_by(@design.cards.size, id => CardId(id))
  payable = every_card.filter(id => @can_respond_with(seat, id))
  if payable.is_empty() { return :cannot_pay }
  if payable.any(id => @might_hold(seat, id)) { none } else { :all_seen }
}

// Anyone can work out which cards of a shuffled deck are still hidden, but not where they are.
fn Rulebook.might_hold(self, seat: Seat, id: CardId) -> Bool {
  @real.setup.is_stacked?.get(seat) is not some(false) or (@hands[seat] + @decks[seat]).has(id)
}

fn Rulebook.check_counts(edit self) {
  if @effects.size >= 1_000 { _ = @rule_on(:chain_limit, [:cancel_chain, :end_game]) }
  if @effects.size - @went_on_at.0 < 100 and @replaced - @went_on_at.1 < 1_000 { return }
  _ = @rule_on(:long_chain, [:go_on, :cancel_chain, :end_game])
  @went_on_at = (@effects.size, @replaced)
}

fn Rulebook.order_triggered(edit self) {
  var seats =
    @seats_from(@active).filter(seat => @triggered.any(id => @effects[id].controller == seat))
  if seats.size > 1 {
    ways: List<Remedy> = [:active_player_first, :active_player_last]
    if @rule_on(:trigger_order, ways, @design.rules.trigger_order) == ways[1] { seats.reverse() }
  }

  @triggered = seats.flat_map(seat => @triggered.filter(id => @effects[id].controller == seat))
  for seat in seats {
    loop {
      own = @triggered.filter(id => @effects[id].controller == seat)
      var next = own.first() else break
      if own.any(id => @effects[id] != @effects[next]) {
        options = own.map(id => Choice.put_next(id))
        if @ask(:player(seat, :order), options) is :put_next(id) { next = id }
      }

      @triggered.retain(id => id != next)
      @stack.insert(@placed, next)
      @placed += 1
    }
  }

  @placed = 0
}

fn Rulebook.choose_target(edit self, id: Size) {
  you = @effects[id].controller
  targets: List<Target> = match @effects[id].action.target {
    :unchosen(:players) => @seats_from(0).map(it => Target.player(it))
    :unchosen(:opponents) => @seats_from(0).filter(it => it != you).map(it => Target.player(it))
    :unchosen(:cards) => @in_play.map(it => Target.card(it))
    :unchosen(:effects) => @stack.filter(it => it != id).map(it => Target.effect(it))
    _ => return
  }

  var target = targets.first() else return @end(id, :canceled)
  if targets.size > 1 {
    options = targets.map(it => Choice.aim(id, it))
    if @ask(:player(you, :target(id)), options) is :aim(_, chosen) { target = chosen }
  }

  @effects[id].action.target = target
}

fn Rulebook.end(edit self, id: Size, how: EntryKind) {
  @stack.retain(it => it != id)
  @triggered.retain(it => it != id)
  @note(how, id)
}

fn Rulebook.cancel_all(edit self) {
  for id in (@stack + @triggered).sorted() { @end(id, :canceled) }
}

fn Rulebook.state(self) -> State {
  var stack = @stack.map(id => @effects[id])
  for edit effect in stack {
    if effect.action.target is :effect(id) {
      effect.action.target = :effect(@stack.find(id) else 9999)
    }
  }

  State { players: @players, decks: @decks, hands: @hands, in_play: @in_play, stack }
}

fn Rulebook.resolve(edit self, id: Size) {
  if @states.has(@state()) {
    remedy = @rule_on(:repeat, [:cancel_effect, :cancel_chain, :resolve_anyway, :end_game])
    if remedy is :cancel_effect { return @end(id, :canceled) }
  }

  @states.push(@state())
  action = copy @effects[id].action
  is_lost = (action.target is :card(card) and not @in_play.has(card))
    or (action.target is :effect(other) and not @stack.has(other))
  if is_lost {
    remedy = @rule_on(:lost_target, [:cancel_effect, :choose_again], @design.rules.lost_target)
    if remedy is :cancel_effect { return @end(id, :canceled) }
    @effects[id].action.target = :unchosen(if action.verb is :cancel { :effects } else { :cards })
    return
  }

  replaced = @apply_replacements(id, action) else return @end(id, :canceled)
  fitted = @fit(replaced) else return @end(id, :canceled)
  @end(id, :resolved)
  @carry_out(fitted)
}

fn Rulebook.event_of(self, action: Action) -> Happened {
  to = match action.target {
    :player(seat) => seat
    :card(card) => card.owner
    :effect(id) => @effects[id].controller
    :unchosen(_) => panic("it has no target yet")
  }

  what = Happening.from_name(action.verb.name) else panic("every verb is an event")
  Happened { what, to, counter: action.counter, amount: action.amount }
}

fn Rulebook.replacement(self, it: Replacer) -> Replacement {
  @design.cards[it.held.card].replacements[it.index]
}

// Returns what the effect does in the end, or none if it's canceled.
fn Rulebook.apply_replacements(edit self, id: Size, take action: Action) -> Action? {
  var unused = @in_play.flat_map(held => {
    List.filled_by(@design.cards[held.card].replacements.size, index => Replacer { held, index })
  })

  loop {
    if action.amount > 1_000_000_000 {
      _ = @rule_on(:huge_amount, [:cancel_effect, :cancel_chain, :end_game])
      return none
    }

    event = @event_of(action)
    matching = unused.filter(it => @is_about(@replacement(it).when, it.held.owner, event))
    top = matching.map(it => @replacement(it).priority).max() else return action
    rivals = matching
      .filter(it => @replacement(it).priority == top)
      .group_by(it => (it.held.owner, it.held.card, it.index))
      .map((_, copies) => copies[0])
    var next = rivals[0]
    if rivals.size > 1 {
      options = rivals.map(it => Choice.replace(it))
      if @ask(:designer(:replacement_order), options) is :replace(chosen) { next = chosen }
    }

    unused.retain(it => it != next)
    action = action_of(try @replacement(next).instead, next.held.owner, event)
    @note(:replaced, id)
    @replaced += 1
    @check_counts()
  }
}

fn has_reached_end(counter: Counter, value: Int) -> Bool {
  counter.ends_at is some(mark) and min(counter.start, value) <= mark <= max(counter.start, value)
}

fn Rulebook.counter_at(self, name: Name?) -> Size {
  @design.counters.find_where(it => name == it.name) else panic("there's no such counter")
}

// Cuts an action down to what there is to take. Returns none if it's canceled instead.
fn Rulebook.fit(edit self, take action: Action) -> Action? {
  :player(seat) = action.target else return action
  if action.verb is :discard { action.amount = min(action.amount, @hands[seat].size) }
  if action.verb is :draw and action.amount > @decks[seat].size {
    ways: List<Remedy> = [:draw_what_is_left, :cancel_effect, :end_game]
    if @rule_on(:empty_deck, ways, @design.rules.empty_deck) is :cancel_effect { return none }
    action.amount = @decks[seat].size
  }

  if action.verb is :lose {
    at = @counter_at(action.counter)
    had = max(@players[seat].counters[at], 0)
    is_final = has_reached_end(@design.counters[at], @players[seat].counters[at] - action.amount)
    var general = @design.rules.below_zero
    if is_final and general == Remedy.cancel_effect { general = none }
    rule = @design.counters[at].below_zero else general
    if action.amount <= had or (is_final and rule is none) { return action }
    remedy = @rule_on(:below_zero, [:stop_at_zero, :go_below_zero, :cancel_effect], rule)
    if remedy is :cancel_effect { return none }
    if remedy is :stop_at_zero { action.amount = had }
  }

  action
}

fn Rulebook.carry_out(edit self, action: Action) {
  event = @event_of(action)
  seat = event.to
  if action.verb is :gain | :lose {
    at = @counter_at(action.counter)
    @players[seat].counters[at] += if action.verb is :gain { event.amount } else { -event.amount }
    if has_reached_end(@design.counters[at], @players[seat].counters[at]) {
      fail Interruption.game_over
    }
  }

  if action.verb is :draw {
    for _ in 0..action.amount { @hands[seat].push(@decks[seat].remove(0)) }
  }

  if action.target is :effect(other) { @end(other, :canceled) }
  if action.target is :card(destroyed) {
    @in_play.retain(it => it.number != destroyed.number)
    @players[seat].discards.push(destroyed.card)
  }

  @trigger(event)
  if action.verb is :discard { @choose_discards(seat, action.amount) }
}

fn Rulebook.choose_discards(edit self, seat: Seat, count: Size) {
  for _ in 0..count {
    options = @cards_held(seat).map(card => Choice.discard(seat, card))
    :discard(_, card) = @ask(:player(seat, :discard), options) else panic("it wasn't a discard")
    @leave_hand(seat, card)
    @players[seat].discards.push(card)
  }
}
