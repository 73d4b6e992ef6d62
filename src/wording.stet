// The game in English. Nothing here can see a hand or a deck.
import ./action { Action, Target }
import ./choices { Choice }
import ./game { Board, Question, Setup }

pub fn question(setup: Setup, board: Board, asked: Question) -> Text {
  match asked {
    :player(_, :play) => "Play a card in {setup.phase(board).name}, or pass."
    :player(_, :respond) => "Respond to {effect(setup, board, board.chain.stack()[0])}, or pass."
    :player(_, :target(at)) => "Choose the target of {effect(setup, board, at)}."
    :player(_, :discard) => "Choose a card to discard."
  }
}

pub fn choice(setup: Setup, board: Board, chosen: Choice) -> Text {
  match chosen {
    :pass | :decline => "Pass"
    :play(_, card) | :respond(_, card) => "Play {setup.card_name(card)}"
    :aim(_, :effect(at)) => effect(setup, board, at)
    :aim(_, aimed) => target(setup, board, aimed)
    :discard(_, card) => "Discard {setup.card_name(card)}"
  }
}

// As in "#3 (Spark)".
pub fn title(board: Board, at: Size) -> Text {
  "#{board.chain.number(at)} ({board.chain.links[at].effect.source})"
}

// As in "ann's #3 (Spark): bo loses 2 life".
pub fn effect(setup: Setup, board: Board, at: Size) -> Text {
  pending = board.chain.links[at].effect
  "{setup.players[pending.controller]}'s {title(board, at)}: {action(setup, board, pending.action)}"
}

pub fn action(setup: Setup, board: Board, done: Action) -> Text {
  subject = target(setup, board, done.target)
  amount = if done.counter is some(name) {
    "{done.amount} {name}"
  } else {
    done.amount.with_noun("card", "cards")
  }

  match done.verb {
    :gain | :lose | :draw | :discard => "{subject} {done.verb.name}s {amount}"
    :destroy | :cancel => "{done.verb.name} {subject}"
  }
}

fn target(setup: Setup, board: Board, aimed: Target) -> Text {
  match aimed {
    :unchosen(:players) => "a player"
    :unchosen(:opponents) => "an opponent"
    :unchosen(:cards) => "a card in play"
    :unchosen(:effects) => "an effect"
    :player(seat) => setup.players[seat]
    :card(it) => "{setup.players[it.owner]}'s {setup.card_name(it.card)} (card {it.number})"
    :effect(at) => title(board, at)
  }
}
