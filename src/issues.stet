// The situations that a design may have no answer for, and the ways out of each.

pub type Issue = below_zero | empty_deck | lost_target

pub type Remedy =
  | stop_at_zero
  | go_below_zero
  | draw_what_is_left
  | choose_again
  | cancel_effect
  | end_game

pub fn Issue.remedies(self) -> List<Remedy> {
  match self {
    :below_zero => [:stop_at_zero, :go_below_zero, :cancel_effect]
    :empty_deck => [:draw_what_is_left, :cancel_effect, :end_game]
    :lost_target => [:cancel_effect, :choose_again]
  }
}
