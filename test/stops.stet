// One designer leaves as many of the largest chains pending as she can on a small server. She has
// to be able to stop every one of those playtests, and an ordinary one even if the server is full.
import json { Json }
import /src/design { Card, Cost, Counter, Design, Effect, Pattern, Phase, Trigger }
import ./built
import ./filling { begin_with_eve, blank, fill_logs, until_refused }
import ./people { Class, Person, Refused, enroll, join, max_players }

const counters = 16
const engines = 119
const largest_chain = counters * max_players * engines * 4

data Log is Json { items: List<Line>, next: Text? }
data Line { kind: Text, effect: Int? }

// Paying for Ritual triggers each engine four times for each counter. The engine, the phase and the
// first counter all have this name.
fn largest_design(name: Str) -> Design {
  names = [Text(name)] + List.filled_by(counters - 1, at => "counter {at}")
  trigger = Trigger { when: Pattern { event: :lose }, effect: Effect { do: :gain, counter: name } }
  Design {
    name: "Chains",
    phases: [Phase { name, plays: 120 }],
    counters: names.map(it => Counter { name: it, start: 9 }),
    cards: [
      Card { name, copies: engines, triggers: List.filled(4, trigger) },
      Card { name: "Ritual", cost: names.map(it => Cost { counter: it }) },
    ],
    starting_hand: 120,
  }
}

// A playtest that Dee has begun, and how many effects it has pending.
data Begun { id: Text, pending: Size = 0 }

// The playtest is added to `begun` even if its chain is refused, since it still has to be stopped.
fn add_chain(class: Class, name: Str, edit begun: List<Begun>) {
  id = class.begin(largest_design(name), _ => List<Text>.filled(engines, name) + ["Ritual"])
  at = begun.size
  begun.push(Begun { id })
  class.play_round(id, name, engines)
  class.players[0].choose(id, "Play Ritual")
  class.dee.choose(id, "Paying triggers effects")
  begun[at].pending = largest_chain
}

// The numbers of the effects that the log says were canceled.
fn canceled(dee: Person, id: Str) -> List<Int> {
  var found = List<Int>(), from = ""
  loop {
    page = dee.get<Log>("/playtests/{id}/log?limit=200&from={from}")
    found.append(page.items.filter(line => line.kind == "canceled").filter_map(line => line.effect))
    from = page.next else return found
  }
}

fn stop_all(dee: Person, begun: [Begun]) {
  for at, playtest in begun {
    _ = dee.stop(playtest.id) catch refused {
      panic("stop {at + 1} of {begun.size} got {refused.status} {refused.reply}")
    }

    if canceled(dee, playtest.id) != List.filled_by(playtest.pending, number => number + 1) {
      panic("each pending effect should be canceled once")
    }
  }
}

fn expect_allowance(refused: Refused) {
  if not refused.is_for_allowance() { panic("she ended with {refused.status} {refused.reply}") }
}

// If she `fills_up`, she spends the rest of her allowance on logs before she stops anything.
fn stop_after_chains(name: Str, fills_up: Bool, restarts: Bool) {
  var server = built.start_small(), begun = List<Begun>()
  class = enroll()
  refused = until_refused(() => add_chain(class, name, edit begun))
  if fills_up { expect_allowance(fill_logs(class.dee, join("eve"))) }
  if restarts { server.kill_and_restart() }

  stop_all(class.dee, begun)
  expect_allowance(refused)
  if begun.all(it => it.pending == 0) { panic("her first chain should be accepted") }
  server.wipe()
}

fn fill_playtests(designer: Person) -> Refused {
  design_id = designer.save(blank) catch refused { return refused }
  until_refused(() => _ = begin_with_eve(designer, design_id))
}

// It takes several designers to fill a server, after which nothing else can be saved.
fn stop_when_full() {
  server = built.start_small()
  (dee, eve, others) = (join("dee"), join("eve"), List.filled_by(30, at => join("other{at}")))
  design_id = dee.save(blank)
  begun = List.filled_by(100, _ => Begun { id: begin_with_eve(dee, design_id) })
  for other in others {
    if not fill_logs(other, eve).is_for_allowance() { break }
  }

  // Those answers were large, so they leave room for small writes.
  if others.all(it => fill_playtests(it).status == 409) { panic("the server isn't full") }
  stop_all(dee, begun)
  server.wipe()
}

fn main() {
  for restarts in [false, true] { stop_after_chains("n".repeat(60), false, restarts) }
  for name in ["n", "n".repeat(60), "é".repeat(60)] { stop_after_chains(name, true, false) }
  stop_when_full()
}
