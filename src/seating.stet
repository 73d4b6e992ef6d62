// The route that starts a playtest: who takes part, and with which decks.
import error
import json { Json }
import server/http { Created, Reply, Request, Response, SignedIn }
import server/members { Member }
import server/private_rows { Private }
import server/saved_state { Tx }
import server/verbs { Verbs }
import ./design { CardId, Design, max_deck_size }
import ./designs
import ./game { Role, Setup }
import ./playtests
import ./referee
import ./state { database, Playtest, State }

pub fn add_routes(edit router: http.Router<Text>) { router.write("POST /playtests", start) }

// People are given by the names of their accounts, and the players are in turn order.
data NewPlaytest is Json {
  design: Text,
  instructor: Text,
  players: List<NewPlayer> where 2 <= it.size <= 6,
}

// A `deck` is stacked: it names the player's cards from the top down, to set up a situation.
data NewPlayer { name: Text, deck: CardNames? = none }
type CardNames = List<Text> where it.size <= max_deck_size

data Started is Json { id: Text }

fn start(caller: SignedIn<Text>, request: Request, new: NewPlaytest) -> Response {
  database.write(request, caller, (state, tx) => {
    design = designs.find(state, caller, new.design)
    designer = tx.members.get(tx.user_id) else panic("a caller is a member")
    instructor = find_member(tx, new.instructor, "instructor")
    var players = List<Member>(), decks = List<List<CardId>>()
    for seat, wanted in new.players {
      player = find_member(tx, wanted.name, "players[{seat}].name")
      if players.has(player) {
        fail invalid("players[{seat}].name", "this player has a seat")
      }

      players.push(player)
      decks.push(deck_for(design, wanted, "players[{seat}].deck"))
    }

    id = tx.new_id()
    if state.games.has(id) { panic("a new id has no game") }
    for member in [designer, instructor] + players {
      seat = players.find(member).map(at => Size(at))
      role = Role { seat, is_designer: member == designer, is_instructor: member == instructor }
      state.roles.put((member.id, id), role)
    }

    is_stacked = new.players.map(wanted => wanted.deck is not none)
    setup = Setup { design, players: players.map(player => player.name), is_stacked }
    playtest = Playtest { setup, designer: designer.name, instructor: instructor.name }
    state.playtests.insert(id, Private(id, playtest))
    playtests.save(edit state, id, referee.start(setup, decks), tx.now)
    Created(Started { id }).respond()
  })
}

fn find_member(tx: Tx, name: Str, field: Str) -> Member {
  tx.members.by_name(name) else fail invalid(field, "nobody has this name")
}

fn deck_for(design: Design, player: NewPlayer, field: Str) -> List<CardId> {
  names = player.deck else return shuffled(design.deck())
  if names.size < design.starting_hand { fail invalid(field, "this deck can't fill a hand") }
  names.map(name => {
    id = design.cards.find_where(card => card.name == name)
    Size(id else fail invalid(field, "the design has no such card"))
  })
}

// This doesn't use a seeded generator, whose state a player might work out from their own cards.
fn shuffled(take deck: List<CardId>) -> List<CardId> {
  for at in 1..deck.size { deck.swap(at, Random.below(at + 1)) }
  deck
}

fn invalid(field: Str, take reason: error.Sentence) -> error.Error {
  error.with_field(error.bad_request(reason), field)
}
