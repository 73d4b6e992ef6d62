// The game in English. Nothing here can see a hand or a deck.
import ./action { Action, InPlay, Target }
import ./choices { Choice }
import ./design { CardId }
import ./game { Board, Question, Setup }
import ./issues { Issue, Remedy }
import ./prices { Price }
import ./resolution { Replacer }
import ./watch { Counts }

// The most effects or options that one ruling keeps a list of, so that the trace stays small.
pub const max_listed = 20

pub fn question(setup: Setup, board: Board, asked: Question) -> Text {
  match asked {
    :player(_, :play) => "Play a card in {setup.phase(board).name}, or pass."
    :player(_, :respond) => "Respond to {effect(setup, board, board.chain.stack()[0])}, or pass."
    :player(_, :order) => "Choose which of your triggered effects resolves before the others."
    :player(_, :target(at)) => "Choose the target of {effect(setup, board, at)}."
    :player(_, :discard) => "Choose a card to discard."
    :designer(open) => issue(setup, board, open)
  }
}

pub fn issue(setup: Setup, board: Board, open: Issue) -> Text {
  match open {
    :trigger_order => {
      waiting = board.chain.unordered()
      var titles = waiting.first_items(max_listed).map(at => title(board, at)).join(", ")
      if waiting.size > max_listed { titles.add(" and {waiting.size - max_listed} more") }
      "Different players' effects triggered together: {titles}. Whose resolve first?"
    }
    :replacement_order =>
      "{resolving(setup, board)}, and several replacements match that. Which applies first?"
    :below_zero => "{resolving(setup, board)}, which would leave less than zero. What happens?"
    :empty_deck => "{resolving(setup, board)}, but the deck has too few. What happens?"
    :lost_target => "{resolving(setup, board)}, but that target is gone. What happens?"
    :repeat => "{resolving(setup, board)}, but the game was in this very state earlier in the chain. What happens?"
    :long_chain | :chain_limit => long_chain(board, open)
    :huge_amount => "{resolving(setup, board)}, which is too much to keep count of. What happens?"
    :cost_triggers => {
      paid = board.payment()
      "{setup.players[paid.seat]} paid for {priced(setup, paid.card, paid.price)}. Does paying trigger effects?"
    }
  }
}

// The replacements are only mentioned if there are enough of them to pause for.
fn long_chain(board: Board, open: Issue) -> Text {
  Counts { effects, replacements } = board.watch.counts(board.chain)
  had = if open is :chain_limit {
    "{effects} effects, and is too long to go on"
  } else if board.watch.has_many_replacements() {
    "{effects.with_noun("effect", "effects")} and {replacements} replacements, and may never end"
  } else {
    "{effects} effects, and may never end"
  }

  "This chain has had {had}. What happens?"
}

fn resolving(setup: Setup, board: Board) -> Text {
  resolution = board.resolution()
  "{title(board, resolution.at)} says: {action(setup, board, resolution.action)}"
}

table remedy(chosen: Remedy) -> Str {
  :active_player_first => "The active player's first, and then the others' in turn order"
  :active_player_last  => "The active player's last, after the others' in reverse turn order"
  :stop_at_zero        => "Stop at zero"
  :go_below_zero       => "Go below zero"
  :draw_what_is_left   => "Draw what is left"
  :choose_again        => "Choose another target"
  :cancel_effect       => "Cancel this effect"
  :cancel_chain        => "Cancel every pending effect"
  :resolve_anyway      => "Resolve this effect anyway"
  :go_on               => "Go on"
  :end_game            => "End the game"
  :trigger_effects     => "Paying triggers effects"
  :trigger_nothing     => "Paying triggers nothing"
}

pub fn choice(setup: Setup, board: Board, chosen: Choice) -> Text {
  match chosen {
    :pass | :decline => "Pass"
    :play(_, card, price) | :respond(_, card, price) => "Play {priced(setup, card, price)}"
    :put_next(at) | :aim(_, :effect(at)) => effect(setup, board, at)
    :aim(_, aimed) => target(setup, board, aimed)
    :discard(_, card) => "Discard {setup.card_name(card)}"
    :replace(replacer) => replacement(setup, board, replacer)
    :remedy(way_out) => remedy(way_out)
  }
}

// As in "Ritual (1 life, 2 mana, 2 cards)". A free card is just its name.
pub fn priced(setup: Setup, card: CardId, price: Price) -> Text {
  var parts = List<Text>()
  for at, amount in price.counters {
    if amount > 0 { parts.push("{amount} {setup.design.counters[at].name}") }
  }

  if price.discards > 0 { parts.push(price.discards.with_noun("card", "cards")) }
  name = setup.card_name(card)
  if parts.is_empty() { name } else { "{name} ({parts.join(", ")})" }
}

// Says what a replacement would do about the effect that's resolving.
pub fn replacement(setup: Setup, board: Board, replacer: Replacer) -> Text {
  has_several = setup.design.cards[replacer.held.card].replacements.size > 1
  which = if has_several { ", replacement {replacer.index + 1}" } else { "" }
  card = in_play(setup, replacer.held, which)
  instead = setup.instead(board, replacer) else return "{card} prevents it"
  "{card} replaces it: {action(setup, board, instead)}"
}

// As in "#3 (Spark)".
pub fn title(board: Board, at: Size) -> Text {
  "#{board.chain.number(at)} ({board.chain.links[at].effect.source})"
}

// As in "ann's #3 (Spark): bo loses 2 life".
pub fn effect(setup: Setup, board: Board, at: Size) -> Text {
  pending = board.chain.links[at].effect
  "{setup.players[pending.controller]}'s {title(board, at)}: {action(setup, board, pending.action)}"
}

pub fn action(setup: Setup, board: Board, done: Action) -> Text {
  subject = target(setup, board, done.target)
  amount = if done.counter is some(name) {
    "{done.amount} {name}"
  } else {
    done.amount.with_noun("card", "cards")
  }

  match done.verb {
    :gain | :lose | :draw | :discard => "{subject} {done.verb.name}s {amount}"
    :destroy | :cancel => "{done.verb.name} {subject}"
  }
}

fn target(setup: Setup, board: Board, aimed: Target) -> Text {
  match aimed {
    :unchosen(:players) => "a player"
    :unchosen(:opponents) => "an opponent"
    :unchosen(:cards) => "a card in play"
    :unchosen(:effects) => "an effect"
    :player(seat) => setup.players[seat]
    :card(it) => in_play(setup, it)
    :effect(at) => title(board, at)
  }
}

// As in "bo's Ward (card 2)". `detail` follows the number.
fn in_play(setup: Setup, held: InPlay, detail: Str = "") -> Text {
  "{setup.players[held.owner]}'s {setup.card_name(held.card)} (card {held.number}{detail})"
}
