import random
import ./piles { Piles }
import ./random_games

// The whole game, hidden cards and all, with the pending effects in the order that they'd resolve.
data WholeState { players: List<Player>, in_play: List<InPlay>, piles: Piles, stack: List<Pending> }

fn Engine.whole_state(self, piles: Piles) -> WholeState {
  order = @board.chain.stack()
  var stack = order.map(at => @board.chain.links[at].effect)
  for edit effect in stack {
    if effect.action.target is :effect(at) {
      effect.action.target = :effect(order.find(at) else 9999)
    }
  }

  WholeState { players: @board.players, in_play: @board.in_play, piles, stack }
}

// This takes the engine's steps one at a time, and keeps a plain list of the chain's states.
test "in generated games, play pauses for a repeat exactly when there is one" (seed: u32) {
  var rng = random.new(seed)
  started = random_games.start(edit rng)
  var piles = copy started.piles
  var duel = Engine { setup: started.setup, board: started.board, sizes: piles.sizes() }
  var states = List<WholeState>(), chain_number = 0
  for _ in 0..2_000 {
    piles.draw_down_to(duel.sizes)
    match copy duel.board.stage {
      :over(_) => break
      :asking(question) => {
        hand = if question is :player(seat, _) { piles.hand(seat) } else { [] }
        chosen = random_games.pick(edit rng, choices.list(duel.setup, duel.board, question, hand))
        if chosen is :play(seat, card, _) | :respond(seat, card, _) | :discard(seat, card) {
          piles.remove(seat, card)
        }

        duel.sizes = piles.sizes()
        duel.board.stage = :running
        duel.apply(chosen)
      }
      :running => {
        was_resolving = duel.board.resolving is not none
        duel.step()
        if was_resolving or duel.board.resolving is none { continue }
        if duel.board.chain.first_number != chain_number { states.clear() }
        chain_number = duel.board.chain.first_number
        expect states.has(duel.whole_state(piles))
          == (duel.board.stage is :asking(:designer(:repeat)))
        expect duel.board.ordering.is_empty()
        states.push(duel.whole_state(piles))
      }
    }
  }
}
