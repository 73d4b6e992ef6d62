// The terms in which `set_up` claims that everyone gets the part that the designer named.
part of seating

// The accounts that a request names. One is none if nobody has that name.
spec data Named { designer: Member?, instructor: Member?, players: List<Member?> }

spec fn NewPlaytest.named(self, tx: Tx) -> Named {
  Named {
    designer: tx.members.get(tx.user_id),
    instructor: tx.members.by_name(@instructor),
    players: @players.map(wanted => tx.members.by_name(wanted.name)),
  }
}

spec fn Named.everyone(self) -> [Member?] { [@designer, @instructor] + @players }

// The account with this id was named for exactly this role.
spec fn Named.gives(self, id: Text, role: Role) -> Bool {
  any person in @everyone() {
    person?.id == id
      and role.is_designer == (person == @designer)
      and role.is_instructor == (person == @instructor)
      and (role.seat else 0) < @players.size
      and every seat, player in @players { (role.seat == seat) == (person == player) }
  }
}

// Any deck will do for a player who wasn't given one.
spec fn NewPlayer.may_be_dealt(self, design: Design, deck: [CardId]) -> Bool {
  names = @deck else return true
  deck.size == names.size and every at, card in deck { design.cards.get(card)?.name == names[at] }
}
