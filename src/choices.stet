// The answers that a question allows.
import ./action { Seat }
import ./design { CardId }
import ./game { Question }

pub type Choice = pass | play(Seat, CardId)

// `hand` is that of whoever is asked. It's the only hidden thing that this can see.
pub fn list(question: Question, hand: [CardId]) -> List<Choice> {
  match question {
    :player(seat, :play) => pass_or_play(seat, hand)
  }
}

fn pass_or_play(seat: Seat, cards: [CardId]) -> List<Choice> {
  [Choice.pass] + Set.of(cards).map(card => Choice.play(seat, card))
}
