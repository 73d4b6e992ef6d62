// The people who call the built server, whose address is in URL, and the requests that they send.
import json { Json }
import settings
import uuid
import web
import /src/design { Design }

// Someone who `sends_keys` has a new idempotency key for each request.
pub data Person { name: Text, client: web.Client, sends_keys: Bool }

// A request fails with this unless it gets a 2xx.
pub data Refused { status: u16, reply: Text }

// A player with no `deck` gets a shuffled one.
pub data Seat is Json { name: Text, deck: List<Text>? = none }

// As much of a playtest's view as the scripts look at.
pub data View is Json {
  players: List<Player>,
  pending: List<Text>,
  waiting_for: Waiting?,
  prompt: Prompt?,
}

pub data Player { counters: Map<Text, Int> }
pub data Waiting { player: Text?, kind: Text }
pub data Prompt { number: Int, text: Text, options: List<Option> }
pub data Option { text: Text }

data Login is Json { name: Text, password: Text }
data Joined is Json { token: Text }
data Made is Json { id: Text }
data NewPlaytest is Json { design: Text, instructor: Text, players: List<Seat> }
data Answer is Json { prompt: Int, choice: Int, note: Text }

pub fn join(name: Str, sends_keys: Bool = false) -> Person {
  url = settings.url("URL") else panic("URL isn't set")
  var client = web.Client { site: web.site(url) }
  login = json.encode(Login { name, password: "a long password" })
  client.auth = web.bearer_from_secret(client.post_json<Joined>("/join", login).token, url)
  Person { name, client, sends_keys }
}

pub fn Refused.is_for_allowance(self) -> Bool { @status == 409 and @reply.contains("allowance") }

pub fn Person.get<T: Json + Owned>(self, path: Url) -> T {
  @client.get_json<T>(path) catch e { panic("{e}") }
}

fn Person.send<T: Json + Owned>(self, method: Str, path: Url, body: Text) -> T {
  key = "{uuid.v4(Random.bytes(16))}"
  headers: List<(Str, Str)> = if @sends_keys { [("idempotency-key", key)] } else { [] }
  :response(reply) = @client.send(path, web.Request { method, headers, body: :json(body) })
    else panic("the server didn't reply")
  if not reply.ok() {
    fail Refused { status: reply.status, reply: reply.lossy_text() }
  }

  reply.parse_json<T>() catch e { panic("{e}") }
}

// Returns the new design's id.
pub fn Person.save(self, design: Design) -> Text {
  @send<Made>("POST", "/designs", json.encode(design)).id
}

pub fn Person.revise(self, design_id: Str, design: Design) {
  _ = @send<Made>("PUT", "/designs/{design_id}", json.encode(design))
}

// Returns the id of a new playtest, in which the designer is also the instructor.
pub fn Person.begin(self, design_id: Str, take players: List<Seat>) -> Text {
  new = NewPlaytest { design: design_id, instructor: @name, players }
  @send<Made>("POST", "/playtests", json.encode(new)).id
}

pub fn Person.view(self, id: Str) -> View { @get<View>("/playtests/{id}") }

pub fn Person.answer(self, id: Str, prompt: Int, choice: Int, note: Str = "") -> View {
  @send<View>("POST", "/playtests/{id}/answers", json.encode(Answer { prompt, choice, note }))
}

// Answers the open prompt with the first option that starts with `words`.
pub fn Person.choose(self, id: Str, words: Str) {
  prompt = @view(id).prompt else panic("there's no prompt for {words}")
  choice = prompt.options.find_where(option => option.text.starts_with(words))
    else panic("{prompt.text} doesn't offer {words}")
  _ = @answer(id, prompt.number, choice)
}

pub fn Person.stop(self, id: Str) -> View { @send<View>("POST", "/playtests/{id}/stop", "\{}") }

pub const max_players = 6

// Dee, who is the designer, and as many players as a game can have.
pub data Class { dee: Person, players: List<Person> }

pub fn enroll() -> Class {
  Class { dee: join("dee"), players: List.filled_by(max_players, seat => join("player{seat}")) }
}

// Saves a design, and seats every player with the deck that's given for their seat. Returns the
// playtest's id.
pub fn Class.begin(self, design: Design, deck: fn(Int) -> List<Text>) -> Text {
  seats = List.filled_by(max_players, seat => Seat { name: @players[seat].name, deck: deck(seat) })
  @dee.begin(@dee.save(design), seats)
}

// Each player in turn plays `count` cards whose names start with `name`, and then passes.
pub fn Class.play_round(self, id: Str, name: Str, count: Size) {
  for player in @players {
    for _ in 0..count { player.choose(id, "Play {name}") }
    player.choose(id, "Pass")
  }
}
