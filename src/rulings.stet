// Pausing for the designer, and doing what they or the design's rules say.
part of engine

// Follows the design's rule for this issue, or pauses if it has none.
fn Engine.settle(edit self, issue: Issue) {
  claim before Engine.remedy(_, remedy, _) { (old @setup).design.rules.remedy_for(issue) == remedy }

  claim if @setup.design.rules.remedy_for(issue) is none {
    identical(@board, Board { ..old @board, stage: :asking(:designer(issue)) })
  }

  match @setup.design.rules.remedy_for(issue) {
    some(remedy) => @remedy(remedy, "the design's rule for {issue.name}")
    none => @pause(issue)
  }
}

fn Engine.pause(edit self, issue: Issue) {
  @record(:paused, wording.issue(@setup, @board, issue))
  @ask(:designer(issue))
}

// `cause` tells the log who or what chose the remedy.
fn Engine.remedy(edit self, remedy: Remedy, cause: Str) {
  claim if (old @board).stage is :running { @board.is_tidy() }

  match remedy {
    :active_player_first => @board.ordering = @triggered_seats()
    :active_player_last => @board.ordering = @triggered_seats().reversed()
    :stop_at_zero => {
      var done = copy @board.resolution().action
      done.amount = min(done.amount, max(@counter_value(done), 0))
      @perform(done)
    }
    :go_below_zero | :draw_what_is_left => @perform(@board.resolution().action)
    :choose_again => {
      (at, verb) = (@board.resolution().at, @board.resolution().action.verb)
      @board.resolving = none
      @board.chain.aim(at, :unchosen(if verb is :destroy { :cards } else { :effects }))
    }
    :cancel_effect => @cancel_resolution("that was {cause}")
    :cancel_chain => @cancel_chain("the designer ended the chain")
    :resolve_anyway => {}
    :go_on => @board.watch.allow_more(@board.chain)
    :end_game => match @board.resolving {
      some(open) => @end_game("The game was ended at {wording.title(@board, open.at)} by {cause}")
      none => @end_game("The game was ended in a long chain by {cause}")
    }
  }
}

// Returns what keeps this action from being carried out as it's written.
fn Engine.obstacle(self, done: Action) -> Issue? {
  :player(seat) = done.target else return none
  if done.verb is :draw and done.amount > @sizes[seat].deck { return :empty_deck }
  if done.verb is not :lose or done.amount == 0 { return none }

  // A loss that ends the game needs no ruling, and the design's rule can only stop it at zero.
  left = @counter_value(done) - done.amount
  is_final = @setup.design.counters[@setup.counter_of(done)].ends_game(left)
  if left < 0 and (not is_final or @setup.design.rules.below_zero is some(:stop_at_zero)) {
    :below_zero
  } else {
    none
  }
}

fn Engine.counter_value(self, change: Action) -> Int {
  :player(seat) = change.target else panic("a gain or a loss is a player's")
  @board.players[seat].counters[@setup.counter_of(change)]
}
