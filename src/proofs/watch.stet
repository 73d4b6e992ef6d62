// Proofs that a fingerprint covers the whole state of a game, and nothing else.
part of watch

// A state is the counters, every card's place and the pending effects in order. The
// stacks have the positions of each board's pending effects.
pub spec fn is_same_state(
  one: Board,
  one_stack: [Size],
  other: Board,
  other_stack: [Size],
) -> Bool {
  // A new field won't compile until it's listed here, so decide whether it's part of the state.
  Board {
    players,
    in_play,
    chain,
    // These number things, or stay as they are for a whole chain.
    cards_played: _,
    prompt: _,
    turn: _,
    phase: _,
    plays_left: _,
    // These are the referee's notes. Apart from `watch`, they're blank when states are compared.
    watch: _,
    resolving: _,
    paying: _,
    discarding: _,
    ordering: _,
    declined: _,
    stage: _,
  } = one

  players == other.players
    and in_play == other.in_play
    and one_stack.size == other_stack.size
    and every depth, at in one_stack {
      chain.links.get(at) is some(mine)
        and other.chain.links.get(other_stack[depth]) is some(theirs)
        and is_same_effect(mine.effect, one_stack, theirs.effect, other_stack)
    }
}

// Two cancels are the same if they aim at the same depth in their stacks, or both at ended effects.
pub spec fn is_same_effect(
  one: Pending,
  one_stack: [Size],
  other: Pending,
  other_stack: [Size],
) -> Bool {
  Pending { source, controller, action: Action { verb, counter, amount, target } } = one
  is_same_target = match (target, other.action.target) {
    (:effect(mine), :effect(theirs)) => one_stack.find(mine) == other_stack.find(theirs)
    _ => target == other.action.target
  }

  (source, controller) == (other.source, other.controller)
    and (verb, counter, amount) == (other.action.verb, other.action.counter, other.action.amount)
    and is_same_target
}

// Two fingerprints are hashes of the same bytes exactly when their states are the same. So no
// repeat is missed, and short of a collision in SHA-256, nothing else is taken for one.
pub fn covers_the_state(
  one: Board,
  one_sizes: [Sizes],
  other: Board,
  other_sizes: [Sizes],
) -> ProofOnly<Bool> {
  claim result

  (one_stack, other_stack) = (one.chain.stack(), other.chain.stack())
  (first, second) = (situation(one, one_sizes), situation(other, other_sizes))
  (first_bytes, second_bytes) = (bytes.encode(first), bytes.encode(second))
  prints = (fingerprint(one, one_sizes), fingerprint(other, other_sizes))
  hashes = (sha256.sha256(first_bytes), sha256.sha256(second_bytes))
  spec is_same = one_sizes == other_sizes and is_same_state(one, one_stack, other, other_stack)
  prove is_same == (first == second)
  proof is_written_apart(first, second)
  proof_only(prints == hashes and is_same == (first_bytes == second_bytes))
}

proof fn is_written_apart(one: Situation, other: Situation) {
  claim if bytes.encode(one) == bytes.encode(other) {
    bytes.try_decode<Situation>(bytes.encode(one)) == one and one == other
  }
}
