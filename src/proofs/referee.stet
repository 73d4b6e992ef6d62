// Proofs that a game's hidden cards make no difference to what's public. Each does the same thing
// in two games that differ only in those cards. Nothing calls these: they're here to be proved.
part of referee

// The same table and log, with decks and hands of the same sizes but any cards in them.
pub spec fn look_alike(one: Referee, other: Referee) -> Bool {
  identical(one.setup, other.setup)
    and identical(one.board, other.board)
    and identical(one.log, other.log)
    and one.piles.sizes() == other.piles.sizes()
}

pub fn start_hides_cards(
  setup: Setup,
  one: [List<CardId>],
  other: [List<CardId>],
) -> ProofOnly<Bool> {
  proved require one.size == other.size
    and every seat, deck in one { deck.size == other[seat].size }
  claim result

  (first, second) = (start(setup, one), start(setup, other))
  proof_only(look_alike(first, second))
}

type Verdict = taken | refused(Refusal)

fn verdict(edit playing: Referee, role: Role, prompt: Int, choice: Int) -> Verdict {
  playing.answer(role, prompt, choice) catch why { return :refused(why) }
  :taken
}

// Whatever someone sends, neither a refusal nor what happens next tells them about any card that's
// outside their own hand.
pub fn answer_hides_others_cards(
  edit one: Referee,
  edit other: Referee,
  role: Role,
  prompt: Int,
  choice: Int,
) -> ProofOnly<Bool> fails nothing {
  proved require look_alike(one, other)
  proved require if role.seat is some(seat) { one.piles.hand(seat) == other.piles.hand(seat) }
  claim result

  first = verdict(edit one, role, prompt, choice)
  second = verdict(edit other, role, prompt, choice)
  proof_only(first == second and look_alike(one, other))
}

// Those who watch an answer learn what was chosen, and nothing of the hand that it was chosen from,
// nor of its position among the options.
pub fn answer_hides_own_cards(
  edit one: Referee,
  edit other: Referee,
  role: Role,
  prompt: Int,
  choice: Int,
  other_choice: Int,
) -> ProofOnly<Bool> fails nothing {
  proved require look_alike(one, other)
  claim result

  chosen = one.choice_of(role, prompt, choice) catch _ { return proof_only(true) }
  other_chosen = other.choice_of(role, prompt, other_choice) catch _ { return proof_only(true) }
  if chosen != other_chosen { return proof_only(true) }
  first = verdict(edit one, role, prompt, choice)
  second = verdict(edit other, role, prompt, other_choice)
  proof_only(first is :taken and second is :taken and look_alike(one, other))
}

pub fn stop_hides_cards(edit one: Referee, edit other: Referee) -> ProofOnly<Bool> fails nothing {
  proved require look_alike(one, other)
  claim result

  var first: Refusal? = none, second: Refusal? = none
  one.stop() catch why { first = why }
  other.stop() catch why { second = why }
  proof_only(first == second and look_alike(one, other))
}
