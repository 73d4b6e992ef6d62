// The game in English. Nothing here can see a hand or a deck.
import ./choices { Choice }
import ./game { Setup }

pub fn choice(setup: Setup, chosen: Choice) -> Text {
  match chosen {
    :pass => "Pass"
    :play(_, card) => "Play {setup.card_name(card)}"
  }
}
