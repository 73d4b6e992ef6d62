// Pausing for the designer, and doing what they or the design's rules say.
part of engine

// Follows the counter's own rule for this issue, or else the design's, or else pauses.
fn Engine.settle(edit self, issue: Issue) {
  spec own = if issue is :below_zero { (old self).counter_at_stake().below_zero } else { none }
  spec answer = own else (old @setup).design.rules.remedy_for(issue)
  claim before Engine.remedy(_, remedy, _) { answer == remedy }

  claim if answer is none {
    identical(@board, Board { ..old @board, stage: :asking(:designer(issue)) })
  }

  if issue is :below_zero and @counter_at_stake().below_zero is some(remedy) {
    return @remedy(remedy, "the {@counter_at_stake().name} counter's rule for below_zero")
  }

  match @setup.design.rules.remedy_for(issue) {
    some(remedy) => @remedy(remedy, "the design's rule for {issue.name}")
    none => @pause(issue)
  }
}

fn Engine.pause(edit self, issue: Issue) {
  @record(:paused, wording.issue(@setup, @board, issue))
  @ask(:designer(issue))
}

// `cause` tells the log who or what chose the remedy.
fn Engine.remedy(edit self, remedy: Remedy, cause: Str) {
  claim if (old @board).stage is :running { @board.is_tidy() }
  claim before Engine.announce_payment(_) { remedy is :trigger_effects }

  match remedy {
    :active_player_first => @board.ordering = @triggered_seats()
    :active_player_last => @board.ordering = @triggered_seats().reversed()
    :stop_at_zero => {
      var done = copy @board.resolution().action
      done.amount = min(done.amount, max(@counter_value(done), 0))
      @perform(done)
    }
    :go_below_zero | :draw_what_is_left => @perform(@board.resolution().action)
    :choose_again => {
      (at, verb) = (@board.resolution().at, @board.resolution().action.verb)
      @board.resolving = none
      @board.chain.aim(at, :unchosen(if verb is :destroy { :cards } else { :effects }))
    }
    :cancel_effect => @cancel_resolution("that was {cause}")
    :cancel_chain => @cancel_chain("the designer ended the chain")
    :resolve_anyway => {}
    :go_on => @board.watch.allow_more(@board.chain)
    :trigger_effects => @announce_payment()
    :trigger_nothing => @board.paying = none
    :end_game => match @board.resolving {
      some(open) => @end_game("The game was ended at {wording.title(@board, open.at)} by {cause}")
      none => @end_game("The game was ended in a long chain by {cause}")
    }
  }
}

// Returns what keeps this action from being carried out as it's written.
fn Engine.obstacle(self, done: Action) -> Issue? {
  :player(seat) = done.target else return none
  if done.verb is :draw and done.amount > @sizes[seat].deck { return :empty_deck }
  if done.verb is not :lose or done.amount == 0 { return none }

  left = @counter_value(done) - done.amount
  if left >= 0 { return none }

  // A loss that ends the game needs no ruling, and the design's rule can only stop it at zero.
  counter = @counter_at_stake()
  has_rule = counter.below_zero is not none or @setup.design.rules.below_zero is some(:stop_at_zero)
  if has_rule or not counter.ends_game(left) { :below_zero } else { none }
}

// The counter that the resolving gain or loss would change, after the replacements so far.
fn Engine.counter_at_stake(self) -> read Counter {
  @setup.design.counters[@setup.counter_of(@board.resolution().action)]
}

fn Engine.counter_value(self, change: Action) -> Int {
  :player(seat) = change.target else panic("a gain or a loss is a player's")
  @board.players[seat].counters[@setup.counter_of(change)]
}
