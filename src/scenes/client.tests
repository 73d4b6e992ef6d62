// What the tests in this folder share. Each runs the real server, on a simulated network, disk and
// clock.
import json
import server/scenarios { Reply, TestClient, anonymous, as_user }
import /src/drafts { Draft }
import /src/main

pub fn with_server(scene: fn()) { scenarios.run(main.main, scene) }

pub fn sign_up(name: Str) -> TestClient {
  as_user(name).with_login(anonymous().post("/join", "name={name}&password={name}+password", :form))
}

pub fn log_in(name: Str) -> TestClient {
  as_user(name)
    .with_login(anonymous().post("/login", "name={name}&password={name}+password", :form))
}

// Dee is the designer and Ivy the instructor. Ann and Bo play.
pub data Class { dee: TestClient, ivy: TestClient, ann: TestClient, bo: TestClient, design: Text }

const class_cards = "Blank Idol Spark Heal Study Rob Smash Doom Spend Ebb Flow Double Armor"

pub fn enroll(prefix: Str = "", hand: Int = 2) -> Class {
  dee = sign_up("{prefix}dee")
  design = Draft { name: "{prefix}Test", cards: class_cards, starting_hand: hand }
  Class {
    dee,
    ivy: sign_up("{prefix}ivy"),
    ann: sign_up("{prefix}ann"),
    bo: sign_up("{prefix}bo"),
    design: dee.post("/designs", design.json()).text_at("id"),
  }
}

// The same people, with this design.
pub fn enroll_for(design: Draft) -> Class {
  class = enroll()
  Class { ..class, design: class.dee.post("/designs", design.json()).text_at("id") }
}

data Player is json.Json { name: Text, deck: List<Text>? }

// Each deck is its cards' names from the top down, or "" for a shuffled one. " " is an empty one.
pub fn Class.post_playtest(self, ann_deck: Str, bo_deck: Str) -> Reply {
  @post_table([(@ann, ann_deck), (@bo, bo_deck)])
}

// The same for any players, each with their deck.
pub fn Class.post_table(self, seats: [(TestClient, Str)]) -> Reply {
  players = seats.map(((client, deck)) => Player {
    name: client.name,
    deck: if deck == "" { none } else { deck.words().map(name => Text(name)) },
  })

  body = json.object().put("design", @design).put("instructor", @ivy.name).put("players", players)
  @dee.post("/playtests", body.finish())
}

// Returns the new playtest's path.
pub fn Class.start(self, ann_deck: Str, bo_deck: Str) -> Text {
  @start_table([(@ann, ann_deck), (@bo, bo_deck)])
}

// The same for any players, each with their deck.
pub fn Class.start_table(self, seats: [(TestClient, Str)]) -> Text {
  "/playtests/" + @post_table(seats).text_at("id")
}

// Starts a game of `chain_duel`, with each deck filled up with Blank, in which Ann plays her cards.
// If Bo has any, she then passes and he plays his. Returns the playtest's path.
pub fn Class.play_out(self, ann_cards: Str, bo_cards: Str = "") -> Text {
  decks = [ann_cards, bo_cards].map(named => named + " Blank".repeat(14 - named.words().count()))
  path = @start(decks[0], decks[1])
  for card in ann_cards.words() { _ = choose(@ann, path, card) }
  if bo_cards != "" { _ = choose(@ann, path, "Pass") }
  for card in bo_cards.words() { _ = choose(@bo, path, card) }
  path
}

pub fn answer(prompt: Int, choice: Int) -> Text {
  json.object().put("prompt", prompt).put("choice", choice).finish()
}

// The words of each option of the prompt in this view.
pub fn options(seen: Reply) -> List<Text> {
  List.filled_by(seen.int_at("prompt.options.size"), at => seen.text_at("prompt.options.{at}.text"))
}

data LogPage is json.Json { items: List<Line>, next: Text? }
data Line { kind: Text, text: Text }

// The words of the log's entries of this kind, from all of its pages.
pub fn logged(client: TestClient, path: Str, kind: Str) -> List<Text> {
  var found = List<Text>(), from = ""
  loop {
    page = json.decode<LogPage>(client.get("{path}/log?from={from}").body)
    found.append(page.items.filter(line => line.kind == kind).map(line => line.text))
    from = page.next else return found
  }
}

// Answers the client's open prompt with the first option that contains `words`.
pub fn choose(client: TestClient, path: Str, words: Str) -> Reply {
  seen = client.get(path)
  texts = options(seen)
  choice = texts.find_where(text => text.contains(words)) else panic("{texts} lacks {words}")
  client.post("{path}/answers", answer(seen.int_at("prompt.number"), choice))
}

// The same, after which Ann and Bo pass for as long as either is asked to respond. Returns what
// the client then sees.
pub fn Class.choose_unopposed(self, client: TestClient, path: Str, words: Str) -> Reply {
  var seen = choose(client, path, words)
  while seen.text_at("waiting_for.kind") == "respond" {
    asked = if seen.text_at("waiting_for.player") == @ann.name { @ann } else { @bo }
    seen = choose(asked, path, "Pass")
  }

  client.get(path)
}

// The prompt in this view, as in "3, respond: Pass, Play Veto (1 mana)".
pub fn prompt_in(seen: Reply) -> Text {
  "{seen.int_at("prompt.number")}, {seen.text_at("waiting_for.kind")}: {options(seen).join(", ")}"
}

pub fn save_and_revise(designer: TestClient, design: Str) {
  path = "/designs/" + designer.post("/designs", design).text_at("id")
  expect designer.put(path, design.replace("main", "day")).status() == 200
}
