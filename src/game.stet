// The state of a game in play. engine.stet changes it.
import ./action { Action, InPlay, Seat, Target }
import ./chain { Chain }
import ./design { CardId, Design, Name, Phase }
import ./events { Event }
import ./issues { Issue }
import ./piles { Piles }
import ./prices { Price }
import ./resolution { Replacer, Resolution }
import ./watch { Watch }

// What never changes during a game. `players` has their names, in turn order.
pub data Setup {
  design: Design,
  players: List<Text>,
  is_stacked: List<Bool>? = none,  // By seat. It's none if the game began before this was recorded.
}

pub data Game { board: Board, piles: Piles }

// Everything that all players may know. Hidden cards belong in Piles, and never here.
pub data Board {
  players: List<Player>,
  in_play: List<InPlay> = [],
  cards_played: Int = 0,
  turn: Int = 1,
  phase: Size = 0,
  plays_left: Size = 0,
  chain: Chain = Chain(),
  watch: Watch = Watch(),
  resolving: Resolution? = none,
  discarding: Discarding? = none,
  ordering: List<Seat> = [],  // Whose triggered effects go next, once that has been settled.
  declined: Size? = none,     // While players may respond, how many in a row haven't.
  stage: Stage = :running,
  prompt: Int = 1,  // The open question's number, which its answer has to give.
  paying: Payment? = none,
}

// `counters` is in the order of `Design.counters`.
pub data Player { counters: List<Int>, discards: List<CardId> = [] }

// Cards that a player still has to choose, for an effect that has just resolved or as a cost.
pub data Discarding { seat: Seat, count: Size }

// The card that was played last, until its discards are made and it's settled what paying triggers.
pub data Payment { seat: Seat, card: CardId, price: Price }

// A game is only `running` while the engine works on it.
pub type Stage = running | asking(Question) | over(Text)

pub type Question = player(Seat, Ask) | designer(Issue)
pub type Ask = play | respond | order | target(Size) | discard

// Someone's part in a playtest. One person may have several.
pub data Role { seat: Seat? = none, is_designer: Bool = false, is_instructor: Bool = false }

// A line of the log, which everyone in the playtest may read.
pub data Entry { turn: Int, phase: Name, kind: EntryKind, effect: Int?, text: Text }

pub type EntryKind =
  | phase
  | played
  | added
  | triggered
  | ordered
  | aimed
  | replaced
  | resolved
  | canceled
  | discarded
  | paused
  | ruled
  | over
  | paid

pub fn Question.is_for(self, role: Role) -> Bool {
  match self {
    :player(seat, _) => role.seat == seat
    :designer(_) => role.is_designer
  }
}

pub fn Board.active(self) -> Seat { (@turn - 1) % @players.size }

// Every seat, beginning with the active player's.
pub fn Board.turn_order(self) -> List<Seat> {
  claim every seat: Seat { result.has(seat) == (seat < @players.size) }

  (first, count) = (@active(), @players.size)
  seats = List.filled_by(count, step => Size((first + step) % count))
  prove every seat in 0..count {
    seats[if seat >= first { seat - first } else { seat + count - first }] == seat
  }

  seats
}

pub fn Board.resolution(self) -> read Resolution {
  @resolving else panic("this is only called while an effect resolves")
}

pub fn Board.payment(self) -> read Payment {
  @paying else panic("this is only called while a card is paid for")
}

pub fn Board.unordered_of(self, seat: Seat) -> List<Size> {
  @chain.unordered().filter(at => @chain.links[at].effect.controller == seat)
}

// The pending effects in the order that they'll resolve, as far as that has been settled.
pub fn Board.pending(self) -> List<Size> {
  stack = @chain.stack()
  placed = stack.count(at => @chain.is_newly_stacked(at))

  // `ordering` lists the players who still have effects to order, but only once that's settled.
  // It's empty before then, and stays so if just one player has any. Their effects are pending all
  // the same, so they go by number.
  unordered = if @ordering.is_empty() {
    @chain.unordered()
  } else {
    @ordering.flat_map(seat => @unordered_of(seat))
  }

  stack[..placed] + unordered + stack[placed..]
}

pub fn Board.has_target(self, target: Target) -> Bool {
  match target {
    :unchosen(_) => false
    :player(_) => true
    :card(card) => @in_play.has(card)
    :effect(at) => @chain.is_pending(at)
  }
}

pub fn Ask.kind(self) -> Str {
  match self {
    :play => "play"
    :respond => "respond"
    :order => "order"
    :target(_) => "target"
    :discard => "discard"
  }
}

pub fn Setup.phase(self, board: Board) -> read Phase { @design.phases[board.phase] }

pub fn Setup.card_name(self, card: CardId) -> Str { @design.cards[card].name }

// Whether this player is known to have the design's own deck. A stacked one may have any cards.
pub fn Setup.is_shuffled(self, seat: Seat) -> Bool {
  @is_stacked is some(by_seat) and not by_seat[seat]
}

// The position of the counter that a gain or a loss changes.
pub fn Setup.counter_of(self, change: Action) -> Size {
  @design.counters.find_where(counter => change.counter == counter.name)
    else panic("a checked design names only its own counters")
}

pub fn Setup.event_of(self, board: Board, done: Action) -> Event {
  player = match done.target {
    :player(seat) => seat
    :card(card) => card.owner
    :effect(at) => board.chain.links[at].effect.controller
    :unchosen(_) => panic("an effect has its target before it resolves")
  }

  Event {
    happening: done.verb.happening,
    player,
    phase: @phase(board).name,
    counter: done.counter,
    amount: done.amount,
  }
}

// The replacements that could apply next to the effect that's resolving.
pub fn Setup.replacers(self, board: Board) -> List<Replacer> {
  claim every replacer in result { board.may_apply(replacer) }

  open = board.resolution()
  open.candidates(@design, board.in_play, @event_of(board, open.action))
}

// What would happen instead of the effect that's resolving, or none if it would be prevented.
pub fn Setup.instead(self, board: Board, replacer: Replacer) -> Action? {
  event = @event_of(board, board.resolution().action)
  events.react(try replacer.rule(@design).instead, replacer.held.owner, event)
}

pub spec fn Board.may_apply(self, replacer: Replacer) -> Bool {
  @resolving is some(open) and not open.applied.has(replacer)
}

// This is the card's price for that player, who can pay it if they hold `other_cards` besides.
pub spec fn Board.may_charge(
  self,
  design: Design,
  seat: Seat,
  card: CardId,
  price: Price,
  other_cards: Int,
) -> Bool {
  price.is_right(design, @in_play, seat, card)
    and @players.get(seat) is some(player)
    and price.is_within(design, player.counters, other_cards)
}

// No effect is left pending when the game is over, or when a player is asked for their next play.
pub spec fn Board.is_tidy(self) -> Bool {
  if @stage is :over(_) | :asking(:player(_, :play)) { @chain.is_over() } else { true }
}

// Play is between one effect and the next, with no payment, discard, order or response to come.
pub spec fn Board.is_settled(self) -> Bool {
  @resolving is none
    and @paying is none
    and @discarding is none
    and @declined is none
    and every link in @chain.links { link.status is not :unordered }
}
