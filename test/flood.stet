// One designer saves as much as she can on a small server. Everyone else still has to be able to
// save, and she has to be able to stop her game.
import exec
import json { Json }
import web
import ./built { Made, join, start }

data Refused { status: u16, reply: Text }
data Seat is Json { name: Text }
data Answer is Json { prompt: Int, choice: Int, note: Text }
data View is Json { waiting_for: Waiting }
data Waiting { player: Text?, kind: Text }

// The longest name there can be.
fn long_name(number: Int) -> Text { "😀".repeat(57) + number.zero_pad(3) }

fn repeated(item: Str, count: Size) -> Text { "[" + List.filled(count, item).join(",") + "]" }

// Phases in which nobody plays, each with eight of this effect.
fn busy_phases(effect: Str) -> Text {
  List
    .filled_by(11, at => `{"name":"` + long_name(at) + `","effects":` + repeated(effect, 8) + "}")
    .join(",")
}

// Once the hand has been played, each pass adds 2,000 lines to the log.
fn long_log() -> Text {
  gain = `{"do":"gain","counter":"` + long_name(0) + `"}`
  `{"name":"Log","starting_hand":22,"counters":[{"name":"`
    + long_name(0)
    + `"}],"phases":[{"name":"main","plays":22},`
    + busy_phases(gain)
    + `],"cards":[{"name":"`
    + long_name(0)
    + `","copies":22,"triggers":`
    + repeated(`{"when":{"event":"phase"},"effect":` + gain + "}", 4)
    + "}]}"
}

fn post<T: Json + Owned>(client: web.Client, path: Url, body: Text) -> T {
  :response(reply) = client.send(path, web.Request { method: "POST", body: :json(body) })
    else panic("the server didn't reply")
  if not reply.ok() {
    fail Refused { status: reply.status, reply: reply.lossy_text() }
  }

  reply.parse_json<T>() catch e { panic("{e}") }
}

// Saves a design, and returns the id of a playtest of it between Dee and Eve.
fn begin(designer: web.Client, design: Text) -> Text {
  id = post<Made>(designer, "/designs", design).id
  players = [Seat { name: "dee" }, Seat { name: "eve" }]
  new = json.object().put("design", id).put("instructor", "dee").put("players", players)
  post<Made>(designer, "/playtests", new.finish()).id
}

// Plays the first `cards` cards, and then takes each prompt's first option, until one is refused.
fn play(dee: web.Client, eve: web.Client, id: Str, cards: Int) {
  var waiting = Waiting { player: "dee", kind: "play" }, prompt = 1
  loop {
    client = if waiting.player == "eve" { eve } else { dee }
    answer = Answer { prompt, choice: if prompt <= cards { 1 } else { 0 }, note: "" }
    waiting = post<View>(client, "/playtests/{id}/answers", json.encode(answer)).waiting_for
    prompt += 1
  }
}

// Fills one playtest's log after another, and returns the first refusal that isn't for that.
fn fill_logs(dee: web.Client, eve: web.Client) -> Refused {
  loop {
    play(dee, eve, begin(dee, long_log()), 22) catch refused {
      if not refused.reply.contains("log_full") { return refused }
    }
  }
}

fn main() {
  server = start([exec.EnvVar { name: "STET_MEMORY", value: "320M" }])
  (dee, eve, ann) = (join("dee"), join("eve"), join("ann"))
  first = begin(dee, long_log())
  refused = fill_logs(dee, eve)
  if refused.status != 409 or not refused.reply.contains("allowance") {
    panic("she was only stopped by {refused.status} {refused.reply}")
  }

  _ = begin(ann, long_log())
  _ = post<json.RawJson>(dee, "/playtests/{first}/stop", "\{}")
  _ = exec.stop(server, :kill, 0s)
}
