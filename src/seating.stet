// The route that starts a playtest: who takes part, and with which decks.
part proofs/seating

import error
import json { Json }
import server/http { Created, Reply, Request, Response, SignedIn }
import server/members { Member }
import server/private_rows { Private }
import server/saved_state { Tx }
import server/verbs { Verbs }
import ./design { CardId, Design, max_deck_size }
import ./designs
import ./game { Role, Setup }
import ./playtests
import ./referee
import ./state { database, Playtest, State }

pub fn add_routes(edit router: http.Router<Text>) { router.write("POST /playtests", start) }

// People are given by the names of their accounts, and the players are in turn order.
data NewPlaytest is Json {
  design: Text,
  instructor: Text,
  players: List<NewPlayer> where 2 <= it.size <= 6,
}

// A `deck` is stacked: it names the player's cards from the top down, to set up a situation.
data NewPlayer { name: Text, deck: CardNames? = none }
type CardNames = List<Text> where it.size <= max_deck_size

data Started is Json { id: Text }

fn start(caller: SignedIn<Text>, request: Request, new: NewPlaytest) -> Response {
  database.write(request, caller, (state, tx) => {
    design = designs.find(state, caller, new.design)
    id = set_up(edit state, edit tx, design, new)
    Created(Started { id }).respond()
  })
}

// Seats everyone and deals. Returns the new playtest's id.
fn set_up(edit state: State, edit tx: Tx, design: Design, new: NewPlaytest) -> Text {
  spec named = new.named(old tx)

  // Everyone who was named has just the seat and the roles that they were named for.
  claim if succeeds {
    every person in named.everyone() {
      person is some(member)
        and state.roles.row((member.id, result)) is some(role)
        and named.gives(member.id, role)
    }
  }

  // Nobody else is given a part, in this playtest or in any other.
  claim if succeeds {
    every key: (Text, Text) {
      state.roles.row(key) == (old state).roles.row(key)
        or (key.1 == result and named.everyone().any(person => person?.id == key.0))
    }
  }

  // Each seat has its own player's name and stacked deck, and says whether there was one.
  claim before referee.start(setup, decks) {
    setup.players.size == new.players.size and every seat, wanted in new.players {
      setup.players.get(seat) == named.players[seat]?.name
        and setup.is_stacked?.get(seat) == (wanted.deck is not none)
        and decks.get(seat) is some(deck)
        and wanted.may_be_dealt(design, deck)
    }
  }

  designer = tx.members.get(tx.user_id) else panic("a caller is a member")
  instructor = find_member(tx, new.instructor, "instructor")
  var players = List<Member>(), decks = List<List<CardId>>()
  for seat, wanted in new.players {
    invariant decks.size == seat
      and every at, deck in decks { new.players[at].may_be_dealt(design, deck) }
    invariant players.size == seat and every at, seated in players { named.players[at] == seated }
    invariant every at in 0..players.size {
      every earlier in 0..at { players[earlier] != players[at] }
    }

    player = find_member(tx, wanted.name, "players[{seat}].name")
    if players.has(player) {
      fail invalid("players[{seat}].name", "this player has a seat")
    }

    players.push(player)
    decks.push(deck_for(design, wanted, "players[{seat}].deck"))
  }

  id = tx.new_id()
  if state.games.has(id) { panic("a new id has no game") }
  everyone = [designer, instructor] + players
  prove named.everyone().size == everyone.size
    and every at, member in everyone { named.everyone()[at] == member }
  for done, member in everyone {
    invariant every at in 0..done {
      state.roles.row((everyone[at].id, id)) is some(role) and named.gives(everyone[at].id, role)
    }

    seat = players.find(member).map(at => Size(at))
    role = Role { seat, is_designer: member == designer, is_instructor: member == instructor }
    prove named.everyone()[done] == member
    state.roles.put((member.id, id), role)
  }

  is_stacked = new.players.map(wanted => wanted.deck is not none)
  setup = Setup { design, players: players.map(player => player.name), is_stacked }
  playtest = Playtest { setup, designer: designer.name, instructor: instructor.name }
  state.playtests.insert(id, Private(id, playtest))
  playtests.save(edit state, id, referee.start(setup, decks), tx.now)
  id
}

fn find_member(tx: Tx, name: Str, field: Str) -> Member {
  tx.members.by_name(name) else fail invalid(field, "nobody has this name")
}

fn deck_for(design: Design, player: NewPlayer, field: Str) -> List<CardId> {
  names = player.deck else return shuffled(design.deck())
  if names.size < design.starting_hand { fail invalid(field, "this deck can't fill a hand") }
  names.map(name => {
    id = design.cards.find_where(card => card.name == name)
    Size(id else fail invalid(field, "the design has no such card"))
  })
}

// This doesn't use a seeded generator, whose state a player might work out from their own cards.
fn shuffled(take deck: List<CardId>) -> List<CardId> {
  for at in 1..deck.size { deck.swap(at, Random.below(at + 1)) }
  deck
}

fn invalid(field: Str, take reason: error.Sentence) -> error.Error {
  error.with_field(error.bad_request(reason), field)
}
