// Noticing that a chain is going round in a loop.
part proofs/watch

import bytes { Bytes }
import sha256
import server/store
import ./action { Action, InPlay, Pending }
import ./chain { Chain }
import ./game { Board, Player }
import ./issues { Issue }
import ./piles { Sizes }

// A loop that changes something each time round never repeats exactly. So a chain also pauses each
// time it has grown by this many effects, and can't go on once it has `max_effects`.
const pause_every_effects = 100
const max_effects = 1_000

// An effect may be replaced thousands of times, so this keeps an answer from running long.
const pause_every_replacements = 1_000

// What a chain has had so far. An effect counts once, however often it's replaced.
pub data Counts { effects: Size, replacements: Size }

pub type Fingerprint = [u8; 32]

// `seen` has each state of the game in which one of this chain's effects was about to resolve.
pub type Watch {
  pub readonly seen: Set<Fingerprint> = Set(),
  replacements: Size = 0,
  pause_at_effects: Int = pause_every_effects,
  pause_at_replacements: Int = pause_every_replacements,
}
  claim every method {
    every state in old @seen { @seen.has(state) }
  }

pub Watch is store.Row { pause_at_effects as "pause_at" }

pub fn Watch.new() -> Watch { Watch {} }

// Remembers this state, and returns whether it has been seen before.
pub fn Watch.sees_again(edit self, state: Fingerprint) -> Bool {
  claim result == (old @seen).has(state) and @seen.has(state)

  is_repeat = @seen.has(state)
  @seen.add(state)
  is_repeat
}

pub fn Watch.count_replacement(edit self) { @replacements += 1 }

pub fn Watch.counts(self, watched: Chain) -> Counts {
  Counts { effects: watched.links.size, replacements: @replacements }
}

pub fn Watch.has_many_replacements(self) -> Bool { @replacements >= @pause_at_replacements }

// The ruling that either of the chain's counts calls for, if any.
pub fn Watch.count_issue(self, watched: Chain) -> Issue? {
  effects = @counts(watched).effects
  if effects >= max_effects { return :chain_limit }
  if effects >= @pause_at_effects or @has_many_replacements() { :long_chain } else { none }
}

pub fn Watch.allow_more(edit self, watched: Chain) {
  counts = @counts(watched)
  @pause_at_effects = counts.effects + pause_every_effects
  @pause_at_replacements = counts.replacements + pause_every_replacements
}

// All that can change within a chain, between one effect and the next.
//
// The piles' sizes stand for the hidden cards. That's exact because no effect returns a card to a
// deck or a hand (`Piles.follows`), and it means that a pause can't give a card away.
data Situation is Bytes {
  players: List<Player>,
  in_play: List<InPlay>,
  sizes: List<Sizes>,
  stack: List<Pending>,
}

pub fn fingerprint(board: Board, sizes: [Sizes]) -> Fingerprint {
  sha256.sha256(bytes.encode(situation(board, sizes)))
}

fn situation(board: Board, sizes: [Sizes]) -> Situation {
  stack = board.chain.stack()
  Situation {
    players: board.players,
    in_play: board.in_play,
    sizes,
    stack: stack.map(at => without_numbers(board.chain.links[at].effect, stack)),
  }
}

// Each time round a loop makes new effects, so one that's a target is named by its depth in the
// stack. Any that has ended gets the depth below the last.
fn without_numbers(take effect: Pending, stack: [Size]) -> Pending {
  if effect.action.target is :effect(at) {
    effect.action.target = :effect(stack.find(at) else stack.size)
  }

  effect
}
