// One designer saves as much as she can on a small server, in each table that she can make grow,
// with and without idempotency keys. Everyone else still has to be able to save, and she has to be
// able to stop her game.
import exec
import io
import json { Json }
import uuid
import web
import ./built { Made, join, start }

type Flood = designs | playtests | logs | rulings | passes

// Someone who `sends_keys` has a new idempotency key for each request.
pub data Person { name: Text, client: web.Client, sends_keys: Bool }

pub data Refused { status: u16, reply: Text }
data Seat is Json { name: Text }
pub data Answer is Json { prompt: Int, choice: Int, note: Text }
data View is Json { waiting_for: Waiting }
data Waiting { player: Text?, kind: Text }

pub const blank = `{"name":"Blank","phases":[{"name":"main","plays":1}]}`

// The longest name there can be.
fn long_name(number: Int) -> Text { "😀".repeat(57) + number.zero_pad(3) }

pub fn repeated(item: Str, count: Size) -> Text { "[" + List.filled(count, item).join(",") + "]" }

// Phases in which nobody plays, each with eight of this effect.
fn busy_phases(effect: Str) -> Text {
  List
    .filled_by(11, at => `{"name":"` + long_name(at) + `","effects":` + repeated(effect, 8) + "}")
    .join(",")
}

// Once the hand has been played, each pass adds 2,000 lines to the log.
fn long_log() -> Text {
  gain = `{"do":"gain","counter":"` + long_name(0) + `"}`
  `{"name":"Log","starting_hand":22,"counters":[{"name":"`
    + long_name(0)
    + `"}],"phases":[{"name":"main","plays":22},`
    + busy_phases(gain)
    + `],"cards":[{"name":"`
    + long_name(0)
    + `","copies":22,"triggers":`
    + repeated(`{"when":{"event":"phase"},"effect":` + gain + "}", 4)
    + "}]}"
}

// The decks are empty, so each draw needs a ruling.
fn many_rulings() -> Text {
  `{"name":"Rulings","phases":[{"name":"main","plays":1},` + busy_phases(`{"do":"draw"}`) + "]}"
}

// Every card has all that a card may have.
fn many_cards() -> Text {
  (gain, when) = (`{"do":"gain","counter":"a"}`, `{"event":"gain","counter":"a","phase":"a"}`)
  powers = `","effects":`
    + repeated(gain, 8)
    + `,"triggers":`
    + repeated(`{"when":` + when + `,"effect":` + gain + "}", 4)
    + `,"replacements":`
    + repeated(`{"when":` + when + `,"instead":` + gain + "}", 4)
    + `,"cost":[{"counter":"a"}],"discard_cost":1,"cost_changes":`
    + repeated(`{"counter":"a","plus":1}`, 4)
  cards = List.filled_by(120, at => `{"name":"` + "{at}" + powers + "}").join(",")
  `{"name":"Cards","counters":[{"name":"a"}],"phases":[{"name":"a","plays":1}],"cards":[`
    + cards
    + "]}"
}

// A pass adds one line to the log, but its reply has 28 KB.
fn large_hands() -> Text {
  cards = List.filled_by(120, at => json.object().put("name", long_name(at)).finish()).join(",")
  `{"name":"Hands","starting_hand":120,"phases":[{"name":"`
    + long_name(0)
    + `","plays":1}],"cards":[`
    + cards
    + "]}"
}

pub fn send<T: Json + Owned>(person: Person, path: Url, body: Text, method: Str = "POST") -> T {
  key = "{uuid.v4(Random.bytes(16))}"
  headers: List<(Str, Str)> = if person.sends_keys { [("idempotency-key", key)] } else { [] }
  :response(reply) = person.client.send(path, web.Request { method, headers, body: :json(body) })
    else panic("the server didn't reply")
  if not reply.ok() {
    fail Refused { status: reply.status, reply: reply.lossy_text() }
  }

  reply.parse_json<T>() catch e { panic("{e}") }
}

pub fn save(designer: Person, design: Text) -> Text { send<Made>(designer, "/designs", design).id }

// Returns the id of a new playtest between its designer and Eve.
pub fn begin(designer: Person, design_id: Str) -> Text {
  name = designer.name
  players = [Seat { name }, Seat { name: "eve" }]
  new = json.object().put("design", design_id).put("instructor", name).put("players", players)
  send<Made>(designer, "/playtests", new.finish()).id
}

// Plays the first `cards` cards, and then takes each prompt's first option, until the log is full.
fn play(dee: Person, eve: Person, id: Str, cards: Int) {
  var waiting = Waiting { player: dee.name, kind: "play" }, prompt = 1
  loop {
    person = if waiting.player == "eve" { eve } else { dee }
    note = if waiting.kind == "ruling" { "😀".repeat(2_000) } else { "" }
    answer = Answer { prompt, choice: if prompt <= cards { 1 } else { 0 }, note }
    seen = send<View>(person, "/playtests/{id}/answers", json.encode(answer)) catch refused {
      if refused.reply.contains("log_full") { return }
      fail refused
    }

    waiting = seen.waiting_for
    prompt += 1
  }
}

fn pass(player: Person, id: Str, prompt: Int) {
  answer = json.encode(Answer { prompt, choice: 0, note: "" })
  _ = send<View>(player, "/playtests/{id}/answers", answer)
}

fn Flood.design(self) -> Text {
  match self {
    :designs | :playtests => many_cards()
    :logs => long_log()
    :rulings => many_rulings()
    :passes => large_hands()
  }
}

// Returns the refusal that ends it.
fn Flood.pour(self, dee: Person, eve: Person, design_id: Str) -> Refused {
  loop {
    match self {
      :designs => _ = save(dee, @design())
      :playtests => _ = begin(dee, design_id)
      :logs => play(dee, eve, begin(dee, design_id), 22)
      :rulings => play(dee, eve, begin(dee, design_id), 0)
      :passes => {
        id = begin(dee, design_id)
        for prompt in 1..=6_000 {
          pass(if prompt % 2 == 1 { dee } else { eve }, id, prompt)
        }

        return fill_logs(dee, eve)
      }
    } catch refused {
      return refused
    }
  }
}

// Fills the logs of new playtests with Eve, and returns the refusal that ends it.
pub fn fill_logs(designer: Person, eve: Person) -> Refused {
  design_id = save(designer, long_log()) catch refused { return refused }
  Flood.logs.pour(designer, eve, design_id)
}

// A revision adds no row, but its key is kept. So these have to be refused too, in the little room
// that a flood leaves.
fn revise_until_refused(dee: Person, design_id: Str) -> Refused {
  for _ in 0..10_000 {
    _ = send<Made>(dee, "/designs/{design_id}", blank, "PUT") catch refused { return refused }
  }

  Refused { status: 200, reply: "to each of 10,000 revisions" }
}

pub fn Refused.is_for_allowance(self) -> Bool { @status == 409 and @reply.contains("allowance") }

fn Flood.is_contained(self, sends_keys: Bool) -> Bool {
  server = start([exec.EnvVar { name: "STET_MEMORY", value: "320M" }])
  person = ["dee", "eve", "ann"].map(name => Person { name, client: join(name), sends_keys })
  (dee, eve, ann) = (person[0], person[1], person[2])
  unrelated = begin(ann, save(ann, large_hands()))
  (design_id, to_revise) = (save(dee, @design()), save(dee, blank))
  first = begin(dee, design_id)
  var refused = @pour(dee, eve, design_id)
  if sends_keys and refused.is_for_allowance() { refused = revise_until_refused(dee, to_revise) }
  if refused.is_for_allowance() {
    _ = begin(ann, save(ann, @design()))
    pass(ann, unrelated, 1)
    _ = send<json.RawJson>(ann, "/playtests/{unrelated}/stop", "\{}")
    _ = send<json.RawJson>(dee, "/playtests/{first}/stop", "\{}")
  } else {
    keys = if sends_keys { "with" } else { "without" }
    Console.print("her {@name} {keys} keys ended in {refused.status} {refused.reply}")
  }

  _ = exec.stop(server, :kill, 0s)
  io.remove_tree("data")
  refused.is_for_allowance()
}

fn main() -> u8 {
  var failures = 0
  for flood in Flood.all {
    for sends_keys in [false, true] {
      if not flood.is_contained(sends_keys) { failures += 1 }
    }
  }

  u8(failures)
}
