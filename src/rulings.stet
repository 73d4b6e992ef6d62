// Pausing for the designer, and doing what they or the design's rules say.
part of engine

// Follows the design's rule for this issue, or else pauses.
fn Engine.settle(edit self, issue: Issue) {
  spec answer = (old @setup).design.rules.remedy_for(issue)
  claim before Engine.remedy(_, remedy, _) { answer == remedy }

  claim if answer is none {
    identical(@board, Board { ..old @board, stage: :asking(:designer(issue)) })
  }

  match @setup.design.rules.remedy_for(issue) {
    some(remedy) => @remedy(remedy, "the design's rule for {issue.name}")
    none => @pause(issue)
  }
}

// The whole rule for a loss that would leave its counter below zero.
fn Engine.settle_below_zero(edit self, loss: Action) {
  spec own = (old self).counter_at_stake(loss).below_zero
  spec answer = own else (old @setup).design.rules.below_zero
  claim before Engine.remedy(_, remedy, _) { answer == remedy }

  claim if answer is none and not (old self).is_fatal(loss) {
    identical(@board, Board { ..old @board, stage: :asking(:designer(:below_zero)) })
  }

  // The counter's own answer comes first, even for a loss that ends the game.
  if @counter_at_stake(loss).below_zero is some(remedy) {
    return @remedy(remedy, "the {@counter_at_stake(loss).name} counter's rule for below_zero")
  }

  // Otherwise such a loss needs no ruling, and the design's answer can only stop it at zero.
  if @is_fatal(loss) and @setup.design.rules.below_zero is not some(:stop_at_zero) {
    return @perform(loss)
  }

  @settle(:below_zero)
}

fn Engine.pause(edit self, issue: Issue) {
  @record(:paused, wording.issue(@setup, @board, issue))
  @ask(:designer(issue))
}

// `cause` tells the log who or what chose the remedy.
fn Engine.remedy(edit self, remedy: Remedy, cause: Str) {
  claim if (old @board).stage is :running { @board.is_tidy() }
  claim before Engine.announce_payment(_) { remedy is :trigger_effects }

  match remedy {
    :active_player_first => @board.ordering = @triggered_seats()
    :active_player_last => @board.ordering = @triggered_seats().reversed()
    :stop_at_zero => {
      var done = copy @board.resolution().action
      done.amount = min(done.amount, max(@counter_value(done), 0))
      @perform(done)
    }
    :go_below_zero | :draw_what_is_left => @perform(@board.resolution().action)
    :choose_again => {
      (at, verb) = (@board.resolution().at, @board.resolution().action.verb)
      @board.resolving = none
      @board.chain.aim(at, :unchosen(if verb is :destroy { :cards } else { :effects }))
    }
    :cancel_effect => @cancel_resolution("that was {cause}")
    :cancel_chain => @cancel_chain("the designer ended the chain")
    :resolve_anyway => {}
    :go_on => @board.watch.allow_more(@board.chain)
    :trigger_effects => @announce_payment()
    :trigger_nothing => @board.paying = none
    :end_game => match @board.resolving {
      some(open) => @end_game("The game was ended at {wording.title(@board, open.at)} by {cause}")
      none => @end_game("The game was ended in a long chain by {cause}")
    }
  }
}

fn Engine.overdraws_deck(self, done: Action) -> Bool {
  done.verb is :draw and done.target is :player(seat) and done.amount > @sizes[seat].deck
}

fn Engine.goes_below_zero(self, done: Action) -> Bool {
  done.verb is :lose
    and done.target is :player(_)
    and done.amount > 0
    and done.amount > @counter_value(done)
}

fn Engine.is_fatal(self, loss: Action) -> Bool {
  // No mark is below zero, so a loss below zero passes any that the counter counts down to.
  spec counter = @counter_at_stake(loss)
  claim if loss.amount > @counter_value(loss) {
    result == (counter.ends_at is some(mark) and mark < counter.start)
  }

  @counter_at_stake(loss).ends_game(@counter_value(loss) - loss.amount)
}

fn Engine.counter_at_stake(self, change: Action) -> read Counter {
  @setup.design.counters[@setup.counter_of(change)]
}

fn Engine.counter_value(self, change: Action) -> Int {
  :player(seat) = change.target else panic("a gain or a loss is a player's")
  @board.players[seat].counters[@setup.counter_of(change)]
}
