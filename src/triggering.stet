// Finding the effects that an event triggers, and putting them in order.
part of engine

import ./chain

fn Engine.announce(edit self, event: Event) {
  spec earlier = (old @board).chain.links
  spec made = events.triggered((old @setup).design, (old @board).in_play, event)
  claim @board.chain.links
    == earlier + made.map(effect => chain.Link { effect, status: :unordered })

  for effect in events.triggered(@setup.design, @board.in_play, event) {
    _ = @add(:triggered, effect)
    @board.declined = 0
  }
}

// The players who have effects to order, in turn order from the active player.
fn Engine.triggered_seats(self) -> List<Seat> {
  claim every link in @board.chain.links {
    if link.status is :unordered and link.effect.controller < @board.players.size {
      result.has(link.effect.controller)
    }
  }

  controllers = Set.of(@board.chain.unordered().map(at => @board.chain.links[at].effect.controller))
  @board.turn_order().filter(seat => controllers.has(seat))
}

// The design or its designer orders the players, and each player orders their own effects.
fn Engine.order_triggers(edit self) {
  spec links = (old @board).chain.links
  claim if (old @board).stage is :running { @board.is_tidy() }

  // The referee only puts an effect ahead of one that's just like it, or of another player's once
  // the players' order has been settled.
  claim before chain.Chain.put_next(_, at) {
    every other in links {
      if other.status is :unordered and other.effect.controller < (old @board).players.size {
        if other.effect.controller == links[at].effect.controller {
          other.effect == links[at].effect
        } else {
          (old @board).ordering.first() == links[at].effect.controller
        }
      }
    }
  }

  seats = @triggered_seats()
  if @board.ordering.is_empty() and seats.size > 1 { return @settle(:trigger_order) }

  seat = @board.ordering.first() else seats[0]
  own = @board.unordered_of(seat)
  first = copy @board.chain.links[own[0]].effect
  if own.any(at => @board.chain.links[at].effect != first) { return @ask(:player(seat, :order)) }

  // They're all alike, so their order makes no difference.
  for at in own { @board.chain.put_next(at) }
  @board.ordering.retain(other => other != seat)
}

fn Engine.put_next(edit self, at: Size) {
  seat = @board.chain.links[at].effect.controller
  @board.chain.put_next(at)
  @record_effect(:ordered, at, "{@name(seat)} puts {wording.title(@board, at)} next")
}
