// The effects of one chain, from its first until none is pending, and what became of each. Only
// this module can add an effect or end one.
import server/store
import ./action { Pending, Target }

pub type Fate = resolved | canceled

// Effects that arrive together are `unordered` until someone has said which goes first. Of those
// that are `stacked`, the one with the highest rank resolves next.
pub type Status = unordered | stacked(Rank) | ended(Fate)

// Effects that arrived later have a higher `batch`, and `place` orders those of one batch.
pub data Rank is Ordered { batch: Size, place: Size }

pub data Link { effect: Pending, status: Status }

pub type Chain { pub readonly first_number: Int = 1, pub readonly links: List<Link> = [] }
  // No effect is dropped, and once one has been resolved or canceled, that's final.
  claim every method except [close] {
    @first_number == old @first_number
      and @links.size >= old @links.size
      and every at, link in old @links {
        if link.status is :ended(_) { @links[at] == link }
      }
  }
  // Once an effect has its place in the order, it keeps it until it ends.
  claim every method except [close] {
    every at, link in old @links {
      if link.status is :stacked(_) and @links.get(at) is some(now) {
        now.status == link.status or now.status is :ended(_)
      }
    }
  }

  claim are_ranked(@links)

// Each stacked effect is of an earlier batch, or else outranks all that are still unordered.
spec fn are_ranked(links: [Link]) -> Bool {
  unordered = links.count(link => link.status is :unordered)
  every link in links {
    if link.status is :stacked(rank) {
      rank.batch < links.size or (rank.batch == links.size and rank.place > unordered)
    }
  }
}

pub Chain is store.Row

pub fn Chain.new() -> Chain { Chain {} }

// The number that people know an effect by, which no other effect in the game has.
pub fn Chain.number(self, at: Size) -> Int { @first_number + at }

pub fn Chain.is_pending(self, at: Size) -> Bool { @links[at].status is not :ended(_) }

pub fn Chain.is_over(self) -> Bool { @links.all(link => link.status is :ended(_)) }

// The positions of the effects that haven't been ordered yet.
pub fn Chain.unordered(self) -> List<Size> {
  claim result == range_list(0, @links.size).filter(at => @links[at].status is :unordered)

  var found = List<Size>()
  for at, link in @links {
    if link.status is :unordered { found.push(at) }
  }

  found
}

pub spec fn Chain.rank(self, at: Int) -> Rank? {
  if @links.get(at)?.status is some(:stacked(rank)) { rank } else { none }
}

pub spec fn Chain.fate(self, at: Int) -> Fate? {
  if @links.get(at)?.status is some(:ended(fate)) { fate } else { none }
}

// Both are stacked, and the effect at `first` resolves before the one at `second`.
pub spec fn Chain.is_above(self, first: Int, second: Int) -> Bool {
  @rank(first) is some(upper)
    and @rank(second) is some(lower)
    and (upper.batch > lower.batch or (upper.batch == lower.batch and upper.place > lower.place))
}

// The positions of the stacked effects, beginning with the one that resolves next.
pub fn Chain.stack(self) -> List<Size> {
  claim every at: Size { result.has(at) == (@rank(at) is not none) }
  claim every later in 0..result.size {
    every sooner in 0..later { not @is_above(result[later], result[sooner]) }
  }

  var ranked = List<(Rank, Size)>()
  for at, link in @links {
    invariant every pair in ranked { @rank(pair.1) == pair.0 }
    invariant every done in 0..at {
      if @rank(done) is some(rank) { ranked.has((rank, done)) }
    }

    if link.status is :stacked(rank) { ranked.push((rank, at)) }
  }

  spec found = ranked
  ordered = ranked.sorted().reversed()
  prove every pair in found { ordered.has(pair) }
  prove every pair in ordered { @rank(pair.1) == pair.0 }
  ordered.map(((_, at)) => at)
}

// Whether this effect has been stacked since the last one was added, and so goes before any that
// are still unordered.
pub fn Chain.is_newly_stacked(self, at: Size) -> Bool {
  @links[at].status is :stacked(rank) and rank.batch == @links.size
}

// Returns the new effect's position.
pub fn Chain.add(edit self, take effect: Pending) -> Size {
  claim result == old @links.size
  claim @links == old @links + [Link { effect, status: :unordered }]

  @links.push(Link { effect, status: :unordered })
  @links.size - 1
}

// Has this effect resolve before the ones that are still unordered, and before all older ones. A
// batch has to be ordered in full before another effect is added.
pub fn Chain.put_next(edit self, at: Size) {
  require @links[at].status is :unordered
  claim @links.size == old @links.size and @links[at].effect == (old @links)[at].effect
  claim every other, link in @links { other == at or link == (old @links)[other] }
  claim @rank(at)?.batch == @links.size

  // It goes below those that were ordered since the last effect was added, and above all others.
  claim every other in 0..@links.size {
    if (old self).rank(other) is some(rank) {
      if rank.batch == @links.size { @is_above(other, at) } else { @is_above(at, other) }
    }
  }

  @links[at].status = :stacked(Rank { batch: @links.size, place: @unordered().size })
}

pub fn Chain.aim(edit self, at: Size, target: Target) {
  require @is_pending(at)

  @links[at].effect.action.target = target
}

pub fn Chain.end(edit self, at: Size, fate: Fate) {
  require @is_pending(at)
  claim @links.size == old @links.size and @links[at].status == :ended(fate)
  claim every other, link in @links { other == at or link == (old @links)[other] }

  @links[at].status = :ended(fate)
}

// Makes way for the next chain.
pub fn Chain.close(edit self) {
  proved require @is_over()
  claim @links.is_empty() and @first_number == old @first_number + old @links.size

  @first_number += @links.size
  @links.clear()
}
