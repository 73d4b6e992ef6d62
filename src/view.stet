// What one person is shown of a game.
import json { Json }
import ./action { Seat }
import ./choices
import ./design { CardId }
import ./game { Board, Game, Question, Role, Setup }
import ./piles { Sizes }
import ./wording

pub data View is Json {
  turn: Int,
  active_player: Text,
  phase: Text,
  players: List<PlayerView>,
  pending: List<Text>,  // The first resolves next, once their order is settled.
  hand: List<Text>,
  waiting_for: Waiting?,
  prompt: Prompt?,
  outcome: Text?,
}

pub data PlayerView {
  name: Text,
  counters: Map<Text, Int>,
  deck_size: Int,
  hand_size: Int,
  is_stacked: Bool?,
  in_play: List<Text>,
  discards: List<Text>,
}

pub data Waiting { player: Text?, kind: Text }
pub data Prompt { number: Int, text: Text, options: List<Option>, cannot_pay: List<Text>? }
pub data Option { choice: Int, text: Text }

pub fn of(setup: Setup, state: Game, role: Role) -> View {
  hand = if role.seat is some(seat) { state.piles.hand(seat) } else { [] }
  build(setup, state.board, state.piles.sizes(), role, hand)
}

// This isn't given the piles, so it can't show any hidden card but those in the viewer's `hand`.
fn build(setup: Setup, board: Board, sizes: [Sizes], role: Role, hand: [CardId]) -> View {
  question: Question? = if board.stage is :asking(open) { open } else { none }
  View {
    turn: board.turn,
    active_player: setup.players[board.active()],
    phase: setup.phase(board).name,
    players: List.filled_by(sizes.size, seat => player(setup, board, seat, sizes[seat])),
    pending: board.pending().map(at => wording.effect(setup, board, at)),
    hand: card_names(setup, hand),
    waiting_for: question.map(open => waiting(setup, open)),
    prompt: if question is some(open) and open.is_for(role) {
      prompt(setup, board, open, hand)
    } else {
      none
    },
    outcome: if board.stage is :over(why) { why } else { none },
  }
}

fn player(setup: Setup, board: Board, seat: Seat, sizes: Sizes) -> PlayerView {
  var counters = Map<Text, Int>()
  for at, value in board.players[seat].counters { counters[setup.design.counters[at].name] = value }
  in_play = board.in_play.filter(card => card.owner == seat).map(card => card.card)
  PlayerView {
    name: setup.players[seat],
    counters,
    deck_size: sizes.deck,
    hand_size: sizes.hand,
    is_stacked: setup.is_stacked.map(by_seat => by_seat[seat]),
    in_play: card_names(setup, in_play),
    discards: card_names(setup, board.players[seat].discards),
  }
}

fn waiting(setup: Setup, question: Question) -> Waiting {
  match question {
    :player(seat, ask) => Waiting { player: setup.players[seat], kind: ask.kind() }
    :designer(_) => Waiting { player: none, kind: "ruling" }
  }
}

fn prompt(setup: Setup, board: Board, question: Question, hand: [CardId]) -> Prompt {
  var options = List<Option>()
  for choice, each in choices.list(setup, board, question, hand) {
    options.push(Option { choice, text: wording.choice(setup, board, each) })
  }

  too_dear = choices.quotes(setup, board, question, hand)
    .filter(it => not it.is_payable)
    .map(it => wording.priced(setup, it.card, it.price))
  Prompt {
    number: board.prompt,
    text: wording.question(setup, board, question),
    options,
    cannot_pay: if too_dear.is_empty() { none } else { too_dear },
  }
}

fn card_names(setup: Setup, cards: [CardId]) -> List<Text> {
  cards.map(card => Text(setup.card_name(card)))
}

// Nobody's view changes if the decks and the other players' hands are swapped for any others of the
// same sizes. Nothing calls this: it's here to be proved.
pub fn hides_cards(setup: Setup, one: Game, other: Game, role: Role) -> ProofOnly<Bool> {
  proved require identical(one.board, other.board) and one.piles.sizes() == other.piles.sizes()
  proved require if role.seat is some(seat) { one.piles.hand(seat) == other.piles.hand(seat) }
  claim result

  (first, second) = (of(setup, one, role), of(setup, other, role))
  proof_only(identical(first, second))
}
