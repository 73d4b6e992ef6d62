// The situations that a design may have no answer for, and the ways out of each.

pub type Issue =
  | trigger_order
  | replacement_order
  | below_zero
  | empty_deck
  | lost_target
  | repeat
  | long_chain
  | chain_limit
  | huge_amount
  | cost_triggers

pub type Remedy =
  | active_player_first
  | active_player_last
  | stop_at_zero
  | go_below_zero
  | draw_what_is_left
  | choose_again
  | cancel_effect
  | cancel_chain
  | resolve_anyway
  | go_on
  | end_game
  | trigger_effects
  | trigger_nothing

pub fn Issue.remedies(self) -> List<Remedy> {
  match self {
    :trigger_order => [:active_player_first, :active_player_last]
    :replacement_order => []  // The designer picks one of the replacements instead.
    :below_zero => [:stop_at_zero, :go_below_zero, :cancel_effect]
    :empty_deck => [:draw_what_is_left, :cancel_effect, :end_game]
    :lost_target => [:cancel_effect, :choose_again]
    :repeat => [:cancel_effect, :cancel_chain, :resolve_anyway, :end_game]
    :long_chain => [:go_on, :cancel_chain, :end_game]
    :chain_limit => [:cancel_chain, :end_game]
    :huge_amount => [:cancel_effect, :cancel_chain, :end_game]
    :cost_triggers => [:trigger_effects, :trigger_nothing]
  }
}
