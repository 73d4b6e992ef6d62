// One designer leaves as many of the largest chains pending as she can on a small server. She has
// to be able to stop every one of those playtests, and an ordinary one even if the server is full.
import exec
import io
import json { Json }
import ./built { Made, Seat, join, start }
import ./flood { Answer, Person, Refused, begin, blank, fill_logs, repeated, save, send }

const players = 6
const counters = 16
const engines = 119
const largest_chain = counters * players * engines * 4

data Log is Json { items: List<Line>, next: Text? }
data Line { kind: Text, effect: Int? }

// Paying for Ritual triggers each engine four times for each counter. The engine, the phase and the
// first counter all have this name.
fn design(name: Str) -> Text {
  names = [Text(name)] + List.filled_by(counters - 1, at => "counter {at}")
  each_counter = names.map(it => json.object().put("name", it).put("start", 9).finish())
  cost = names.map(it => json.object().put("counter", it).finish())
  trigger = `{"when":{"event":"lose"},"effect":{"do":"gain","counter":"` + name + `"}}`
  `{"name":"Chains","starting_hand":120,"phases":[{"name":"`
    + name
    + `","plays":120}],"counters":[`
    + each_counter.join(",")
    + `],"cards":[{"name":"`
    + name
    + `","copies":119,"triggers":`
    + repeated(trigger, 4)
    + `},{"name":"Ritual","cost":[`
    + cost.join(",")
    + "]}]}"
}

// `open` has the playtests that Dee has begun, and the first `chained` have their chain pending.
type Class { dee: Person, seated: List<Person>, open: List<Text> = [], chained: Size = 0 }

fn person(name: Str) -> Person { Person { name, client: join(name), sends_keys: false } }

fn answer(asked: Person, id: Str, edit prompt: Int, choice: Int) {
  _ = send<json.RawJson>(asked, "/playtests/{id}/answers", json.encode(Answer {
    prompt,
    choice,
    note: "",
  }))

  prompt += 1
}

fn Class.add_chain(edit self, name: Str) {
  deck = List<Text>.filled(engines, name) + ["Ritual"]
  seats = List.filled_by(players, seat => Seat { name: "player{seat}", deck })
  new = json.object().put("design", save(@dee, design(name))).put("instructor", "dee")
  id = send<Made>(@dee, "/playtests", new.put("players", seats).finish()).id
  @open.push(id)

  var prompt = 1
  for player in @seated {
    for _ in 0..engines { answer(player, id, edit prompt, 1) }
    answer(player, id, edit prompt, 0)
  }

  answer(@seated[0], id, edit prompt, 1)  // Play Ritual
  answer(@dee, id, edit prompt, 0)        // Paying triggers effects
  @chained += 1
}

// Returns the refusal that ends it.
fn Class.add_chains(edit self, name: Str) -> Refused {
  loop {
    @add_chain(name) catch refused { return refused }
  }
}

// The numbers of the effects that the log says were canceled.
fn Class.canceled(self, id: Str) -> List<Int> {
  var found = List<Int>(), from = ""
  loop {
    page = @dee.client.get_json<Log>("/playtests/{id}/log?limit=200&from={from}")
    found.append(page.items.filter(line => line.kind == "canceled").filter_map(line => line.effect))
    from = page.next else return found
  }
}

fn Class.stop_all(self) {
  for at, id in @open {
    _ = send<json.RawJson>(@dee, "/playtests/{id}/stop", "\{}") catch refused {
      panic("stop {at + 1} of {@open.size} got {refused.status} {refused.reply}")
    }

    pending = if at < @chained { largest_chain } else { 0 }
    if @canceled(id) != List.filled_by(pending, number => number + 1) {
      panic("each pending effect should be canceled once")
    }
  }
}

fn start_small() -> exec.Child { start([exec.EnvVar { name: "STET_MEMORY", value: "320M" }]) }

fn enroll() -> Class {
  Class { dee: person("dee"), seated: List.filled_by(players, seat => person("player{seat}")) }
}

fn expect_allowance(refused: Refused) {
  if not refused.is_for_allowance() { panic("she ended with {refused.status} {refused.reply}") }
}

// If she `fills_up`, she spends the rest of her allowance on logs before she stops anything.
fn stop_after_chains(name: Str, fills_up: Bool, restarts: Bool) {
  var server = start_small(), class = enroll()
  refused = class.add_chains(name)
  if fills_up { expect_allowance(fill_logs(class.dee, person("eve"))) }
  if restarts {
    _ = exec.stop(server, :kill, 0s)
    server = start_small()
  }

  class.stop_all()
  expect_allowance(refused)
  if class.chained == 0 { panic("her first chain should be accepted") }
  _ = exec.stop(server, :kill, 0s)
  io.remove_tree("data")
}

fn fill_playtests(designer: Person) -> Refused {
  design_id = save(designer, blank) catch refused { return refused }
  loop {
    _ = begin(designer, design_id) catch refused { return refused }
  }
}

// It takes several designers to fill a server, after which nothing else can be saved.
fn stop_when_full() {
  var server = start_small(), class = enroll()
  (eve, others) = (person("eve"), List.filled_by(30, at => person("other{at}")))
  design_id = save(class.dee, blank)
  class.open = List.filled_by(100, _ => begin(class.dee, design_id))
  for other in others {
    if not fill_logs(other, eve).is_for_allowance() { break }
  }

  // Those answers were large, so they leave room for small writes.
  if others.all(it => fill_playtests(it).status == 409) { panic("the server isn't full") }
  class.stop_all()
  _ = exec.stop(server, :kill, 0s)
  io.remove_tree("data")
}

fn main() {
  for restarts in [false, true] { stop_after_chains("n".repeat(60), false, restarts) }
  for name in ["n", "n".repeat(60), "é".repeat(60)] { stop_after_chains(name, true, false) }
  stop_when_full()
}
