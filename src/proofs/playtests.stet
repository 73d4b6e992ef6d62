// Proofs that the routes keep hidden cards out of what they save and send. They go on from those in
// proofs/referee.stet. Nothing calls these: they're here to be proved.
part of playtests

// The log and the trace are the same, whatever is in the decks and the hands.
pub fn save_hides_cards(
  edit first: State,
  edit second: State,
  id: Str,
  one: Referee,
  other: Referee,
  now: Moment,
) -> ProofOnly<Bool> fails nothing {
  proved require identical(first, second) and referee.look_alike(one, other)
  claim result

  save(edit first, id, one, now)
  save(edit second, id, other, now)
  proof_only(
    identical(first.log, second.log)
      and identical(first.rulings, second.rulings)
      and identical(first.decisions, second.decisions)
  )
}

type Outcome<T, E> = replied(T) | refused(E)

fn outcome<T, E>(reply: fn() -> T fails E) -> Outcome<T, E> {
  :replied(reply() catch failure { return :refused(failure) })
}

// Swapping a saved game's decks and hands, apart from the caller's own hand, makes no difference to
// the view or the refusal that they get for any playtest.
pub fn view_hides_cards(
  edit state: State,
  caller: SignedIn<Text>,
  asked_id: Str,
  id: Str,
  swapped: Piles,
) -> ProofOnly<Bool> fails nothing {
  claim result

  stored = state.games.get(id) else return proof_only(true)
  saved = copy stored.read(private_rows.read_as(id)) else return proof_only(true)
  if swapped.sizes() != saved.piles.sizes() { return proof_only(true) }
  if state.roles.get((caller.id, id))?.seat is some(seat)
      and swapped.hand(seat) != saved.piles.hand(seat) {
    return proof_only(true)
  }

  before = outcome(() => view_for(state, caller, asked_id))
  state.games.put(id, Private(id, Game { board: saved.board, piles: swapped }))
  after = outcome(() => view_for(state, caller, asked_id))
  proof_only(identical(before, after))
}

// Nor does anything in a saved game make a difference to a page of the log or the trace.
pub fn pages_hide_cards(
  edit state: State,
  caller: SignedIn<Text>,
  asked_id: Str,
  wanted: Wanted,
  id: Str,
  swapped: Game,
) -> ProofOnly<Bool> fails nothing {
  claim result

  log_before = outcome(() => log_for(state, caller, asked_id, wanted))
  trace_before = outcome(() => trace.page_for(state, caller, asked_id, wanted))
  state.games.put(id, Private(id, swapped))
  log_after = outcome(() => log_for(state, caller, asked_id, wanted))
  trace_after = outcome(() => trace.page_for(state, caller, asked_id, wanted))
  proof_only(identical(log_before, log_after) and identical(trace_before, trace_after))
}
