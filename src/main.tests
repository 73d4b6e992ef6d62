// These tests run the real server on a simulated network, disk and clock.
import tasks
import server/access_test { Customer }
import server/request_search
import server/scenarios { Reply, TestClient, anonymous, kill, start }
import server/two_worlds
import ./cards
import ./drafts { Draft, chain_duel, duel, mana_duel, response_duel }
import ./scenes/client {
  Class, answer, choose, enroll, enroll_for, log_in, logged, options, prompt_in, save_and_revise,
  sign_up, with_server,
}

test "a game goes on from its open prompt after a crash, until it's stopped" with scenarios {
  with_server(() => {
    class = enroll()
    path = class.start("Spark Heal", "Blank Blank")
    expect choose(class.ann, path, "Heal").text_at("waiting_for.kind") == "target"

    kill()
    start([])
    expect class.bo.post("{path}/answers", answer(2, 0)).text_at("error") == "not_asked"
    expect class.ann.post("{path}/answers", answer(1, 0)).text_at("error") == "stale_prompt"
    expect class.ann.post("{path}/answers", answer(2, 2)).text_at("error") == "no_such_choice"
    expect choose(class.ann, path, "bo").int_at("players.1.counters.life") == 11

    first = class.ivy.get("{path}/log?limit=4")
    rest = class.ivy.get("{path}/log?from={first.text_at("next")}")
    expect rest.text_at("items.0.text") == "#1 (Heal) resolves: bo gains 1 life"

    expect class.ann.post("{path}/stop", "").status() == 403
    expect class.dee.post("{path}/stop", "").text_at("outcome").contains("stopped")
    expect class.ann.post("{path}/answers", answer(3, 0)).text_at("error") == "game_over"
  })
}

test "the trace has every ruling that was needed, even one that was never made" with scenarios {
  with_server(() => {
    class = enroll()
    path = class.start("Spend Study", "Blank Blank")
    expect choose(class.ann, path, "Spend").text_at("waiting_for.kind") == "ruling"
    ruling = `{"prompt":2,"choice":1,"note":"Debts are fun."}`
    expect class.ann.post("{path}/answers", ruling).status() == 403
    expect class.ivy.post("{path}/answers", ruling).status() == 403
    expect class.dee.post("{path}/answers", ruling).int_at("players.0.counters.gold") == -2
    expect class.ann.post("{path}/answers", `{"prompt":3,"choice":0,"note":"a"}`).status() == 400
    _ = choose(class.ann, path, "Study")
    _ = class.dee.post("{path}/stop", "")

    kill()
    start([])
    seen = class.ivy.get("{path}/trace")
    expect seen.int_at("items.size") == 2 and seen.text_at("items.0.issue") == "below_zero"
    expect seen.text_at("items.0.decision.text") == "Go below zero"
    expect seen.text_at("items.0.decision.note") == "Debts are fun."
    expect seen.text_at("items.1.issue") == "empty_deck"
      and seen.int_at("items.1.pending.size") == 2
    expect not seen.json_at("items.1").contains("decision")

    entry = seen.int_at("items.1.log_entry") - 1
    expect class.ivy.get("{path}/log").text_at("items.{entry}.text")
      == seen.text_at("items.1.question")
    expect class.ivy.get("/playtests").int_at("items.0.rulings_needed") == 2
    expect class.ann.get("{path}/trace").status() == 403
  })
}

const three_bolts = "Bolt Bolt Bolt"
const three_vetoes = "Veto Veto Veto"

test "nobody is asked to respond if nobody could pay for a response" with scenarios {
  with_server(() => {
    class = enroll_for(response_duel())
    path = class.start(three_bolts, three_vetoes)
    seen = choose(class.ann, path, "Bolt")
    expect seen.int_at("players.1.counters.life") == 4 and seen.json_at("pending") == "[]"
    expect prompt_in(seen) == "2, play: Pass"
    expect seen.json_at("prompt.cannot_pay") == `["Bolt (1 mana)"]`

    // These are the phase, the play, its effect, the payment, the target and the loss.
    expect class.ivy.get("{path}/log").int_at("items.size") == 6
    expect class.ivy.get("{path}/trace").int_at("items.size") == 0
  })
}

test "only the player who can pay is asked, whether they pass or respond" with scenarios {
  (words, counters, canceled) = each(
    ("Pass", `{"life":4,"mana":2}`, ""),
    ("Veto", `{"life":5,"mana":0}`, "#1 (Bolt) is canceled: #2 (Veto) canceled it"),
  )

  with_server(() => {
    class = enroll_for(response_duel().with_start("mana", 2))
    path = class.start(three_bolts, three_vetoes)
    _ = choose(class.ann, path, "Bolt")
    expect prompt_in(class.bo.get(path)) == "2, respond: Pass, Play Veto (2 mana)"
    expect choose(class.bo, path, words).json_at("players.1.counters") == counters
    expect logged(class.bo, path, "canceled").join("") == canceled
    expect prompt_in(class.ann.get(path)) == "3, play: Pass, Play Bolt (1 mana)"
  })
}

test "a player is skipped if a cost change puts every response out of reach" with scenarios {
  with_server(() => {
    class = enroll_for(response_duel().with_start("mana", 2))
    path = class.start("Tax Bolt Bolt", three_vetoes)
    _ = choose(class.ann, path, "Tax")
    seen = choose(class.ann, path, "Bolt")
    expect seen.int_at("players.1.counters.life") == 4
    expect prompt_in(seen) == "3, play: Pass, Play Bolt (1 mana)"
  })
}

test "a round goes on past a player who was skipped, even across a restart" with scenarios {
  with_server(() => {
    class = enroll_for(response_duel())
    path = class.start("Prism Bolt Veto", three_vetoes)
    _ = choose(class.ann, path, "Prism")
    asked = choose(class.ann, path, "Bolt")
    expect prompt_in(asked) == "3, respond: Pass, Play Veto (1 mana)"

    kill()
    start([])
    expect class.ann.get(path).body == asked.body
    expect choose(class.ann, path, "Pass").int_at("players.1.counters.life") == 4
  })
}

test "of three players, only the one who can pay is asked" with scenarios {
  with_server(() => {
    (class, cy) = (enroll_for(response_duel()), sign_up("cy"))
    path = class.start_table([
      (class.ann, three_bolts),
      (class.bo, three_vetoes),
      (cy, "Prism Veto Veto"),
    ])
    for player in [class.ann, class.bo] { _ = choose(player, path, "Pass") }
    for words in ["Prism", "Pass"] { _ = choose(cy, path, words) }
    for words in ["Bolt", "bo"] { _ = choose(class.ann, path, words) }
    expect prompt_in(cy.get(path)) == "7, respond: Pass, Play Veto (1 mana)"
    expect choose(cy, path, "Pass").int_at("players.1.counters.life") == 4
    expect prompt_in(class.ann.get(path)) == "8, play: Pass"
  })
}

test "gaining mana begins no round, but a skipped player is asked in the next" with scenarios {
  with_server(() => {
    class = enroll_for(response_duel())
    path = class.start("Jab Jab Jab", "Spy Veto Veto")
    _ = choose(class.ann, path, "Pass")
    for words in ["Spy", "Pass"] { _ = choose(class.bo, path, words) }
    seen = choose(class.ann, path, "Jab")
    expect seen.json_at("players.1.counters") == `{"life":4,"mana":2}`
    expect prompt_in(seen) == "5, play: Pass, Play Jab"

    _ = choose(class.ann, path, "Jab")
    expect prompt_in(class.bo.get(path)) == "6, respond: Pass, Play Veto (2 mana)"
  })
}

test "a player is asked if they hold enough cards to pay for a response" with scenarios {
  with_server(() => {
    class = enroll_for(response_duel("Bribe"))
    path = class.start(three_bolts, "Bribe Veto Veto")
    _ = choose(class.ann, path, "Bolt")
    asked = class.bo.get(path)
    expect prompt_in(asked) == "2, respond: Pass, Play Bribe (2 cards)"
    expect asked.json_at("prompt.cannot_pay") == `["Veto (2 mana)"]`

    _ = choose(class.bo, path, "Pass")
    expect prompt_in(class.ann.get(path)) == "3, play: Pass"
  })
}

test "a player is skipped if paying would take too many cards, or end the game" with scenarios {
  response = each("Ransom", "Martyr")
  with_server(() => {
    class = enroll_for(response_duel(response))
    path = class.start(three_bolts, "{response} Veto Veto")
    seen = choose(class.ann, path, "Bolt")
    expect prompt_in(seen) == "2, play: Pass" and seen.int_at("players.1.counters.life") == 4
  })
}

// Skipping Bo here would tell everyone that he holds no Veto.
test "a player who could pay for a response is asked, even if they hold none" with scenarios {
  with_server(() => {
    class = enroll_for(response_duel().with_start("mana", 2))
    path = class.start(three_bolts, three_bolts)
    _ = choose(class.ann, path, "Bolt")
    expect prompt_in(class.bo.get(path)) == "2, respond: Pass"
  })
}

// The deck is just one hand, so a shuffle deals each player the Deny and both Sparks.
test "a player is skipped once every response of a shuffled deck has been seen" with scenarios {
  bo_deck = each("", "Deny Spark Spark")
  with_server(() => {
    class = enroll_for(Draft { cards: "Spark Spark Deny", starting_hand: 3 })
    path = class.start("", bo_deck)
    _ = choose(class.ann, path, "Spark")
    _ = class.choose_unopposed(class.bo, path, "Deny")

    // Bo's Deny is in his discards, but a stacked deck could have another. Ann still has hers.
    seen = choose(class.ann, path, "Spark")
    expect seen.text_at("waiting_for.player") == if bo_deck == "" { "ann" } else { "bo" }
    expect seen.text_at("waiting_for.kind") == "respond"
  })
}

test "a loop or a conflict is taken up again after a restart" with scenarios {
  with_server(() => {
    class = enroll(hand: 3)
    looping = class.start("Ebb Flow Heal", "")
    replacing = class.start("Double Armor Spark", "")
    for words in ["Ebb", "Flow", "Heal", "bo"] { _ = choose(class.ann, looping, words) }
    for words in ["Double", "Armor", "Spark"] { _ = choose(class.ann, replacing, words) }

    kill()
    start([])
    _ = choose(class.dee, looping, "anyway")
    expect class.ivy.get("{looping}/trace").text_at("items.1.issue") == "repeat"
    expect class.ivy.get("{looping}/trace").int_at("items.1.log_entry")
      == class.ivy.get("{looping}/trace").int_at("items.0.log_entry") + 4
    expect choose(class.dee, replacing, "Double").int_at("players.1.counters.life") == 7
  })
}

// Starts a game of `chain_duel`, in which Ann plays her cards. If Bo has any, she then passes
// and he plays his. Returns the playtest's path.
fn play_out(class: Class, ann_cards: Str, bo_cards: Str = "") -> Text {
  decks = [ann_cards, bo_cards].map(named => named + " Go".repeat(14 - named.words().count()))
  path = class.start(decks[0], decks[1])
  for card in ann_cards.words() { _ = choose(class.ann, path, card) }
  if bo_cards != "" { _ = choose(class.ann, path, "Pass") }
  for card in bo_cards.words() { _ = choose(class.bo, path, card) }
  path
}

// The pending effects' numbers, as in "#4 #2 #3".
fn pending_in(seen: Reply) -> Text {
  texts = List.filled_by(seen.int_at("pending.size"), at => seen.text_at("pending.{at}"))
  texts.map(text => text.words().get(1) else panic("{text} has no number")).join(" ")
}

fn expect_pause(seen: Reply, pending: Str, mana: Int, question: Str) {
  expect pending_in(seen) == pending and seen.int_at("players.0.counters.mana") == mana
  expect seen.text_at("prompt.text") == "This chain has had {question}. What happens?"
}

test "a short chain needs no ruling, though each effect is replaced many times" with scenarios {
  with_server(() => {
    class = enroll_for(chain_duel())
    path = play_out(class, "Plus ".repeat(12) + "Feast")
    seen = class.ann.get(path)
    expect seen.int_at("players.0.counters.mana") == 104 and pending_in(seen) == ""
    expect prompt_in(seen) == "14, play: Pass, Play Go"
    expect class.ivy.get("{path}/trace").int_at("items.size") == 0
  })
}

test "a replaced effect counts once toward a chain's pauses and its limit" with scenarios {
  with_server(() => {
    class = enroll_for(chain_duel())
    path = play_out(class, "Echo Boost Go")
    expect_pause(class.dee.get(path), "#100", 198, "100 effects, and may never end")
    expect_pause(choose(class.dee, path, "Go on"), "#200", 398, "200 effects, and may never end")
    for _ in 0..8 { _ = choose(class.dee, path, "Go on") }
    expect_pause(class.dee.get(path), "#1000", 1_998, "1000 effects, and is too long to go on")
    expect class.ivy.get("{path}/trace").text_at("items.9.issue") == "chain_limit"
  })
}

test "a chain pauses at each 1,000 replacements, even across a restart" with scenarios {
  with_server(() => {
    class = enroll_for(chain_duel())
    path = play_out(class, "Plus ".repeat(12) + "Echo Go")
    first = class.dee.get(path)
    expect_pause(first, "#84", 1_079, "84 effects and 1000 replacements, and may never end")
    _ = choose(class.dee, path, "Go on")

    kill()
    start([])
    second = class.dee.get(path)
    expect_pause(second, "#167", 2_158, "167 effects and 2000 replacements, and may never end")
    traced = class.ivy.get("{path}/trace")
    for at, seen in [first, second] {
      expect traced.text_at("items.{at}.issue") == "long_chain"
      expect traced.text_at("items.{at}.question") == seen.text_at("prompt.text")
    }
  })
}

test "while a player orders their effects, pending shows whose go first" with scenarios {
  (rule, shown, resolved) = each(
    ("active_player_first", "#4 #2 #3", "#1 #4 #3 #2"),
    ("active_player_last", "#2 #3 #4", "#1 #3 #2 #4"),
  )

  with_server(() => {
    class = enroll_for(chain_duel().with_rule("trigger_order", rule))
    path = play_out(class, "Mend Tap", "Mend Jab")
    asked = class.ann.get(path)
    expect options(asked)
      == ["ann's #2 (Mend): ann gains 1 life", "ann's #3 (Tap): ann gains 1 mana"]
    expect pending_in(asked) == shown

    _ = choose(class.ann, path, "Tap")
    expect logged(class.ann, path, "resolved").map(line => line.cut(' ').0).join(" ") == resolved
  })
}

test "pending follows a ruling on whose effects go first, and then each pick" with scenarios {
  with_server(() => {
    class = enroll_for(chain_duel())
    path = play_out(class, "Mend Tap", "Mend Tap Jab")
    expect pending_in(class.dee.get(path)) == "#2 #3 #4 #5"

    ruled = choose(class.dee, path, "The active player's first")
    expect ruled.json_at("waiting_for") == `{"player":"bo","kind":"order"}`
    expect pending_in(ruled) == "#4 #5 #2 #3"

    picked = choose(class.bo, path, "Tap")
    expect picked.json_at("waiting_for") == `{"player":"ann","kind":"order"}`
    expect pending_in(picked) == "#5 #4 #2 #3"
  })
}

test "a playtest whose log has 50,000 entries can only be stopped" with scenarios {
  set_time_limit(2m)
  with_server(() => {
    // The log begins with one entry, and each pass adds 188: 12 phases, and 2 for each of 88
    // effects.
    effects = cards.repeated(8, `{"do":"gain","counter":"gold"}`)
    busy = List.filled_by(11, at => `{"name":"` + "p{at}" + `","effects":` + effects + "}")
    design = Draft { phases: `[{"name":"main","plays":1},` + busy.join(",") + "]" }.json()
    class = enroll()
    expect class.dee.put("/designs/{class.design}", design).status() == 200

    path = class.start("", "")
    for prompt in 1..=266 {
      player = if prompt % 2 == 1 { class.ann } else { class.bo }
      expect player.post("{path}/answers", answer(prompt, 0)).status() == 200
    }

    expect class.ann.post("{path}/answers", answer(267, 0)).text_at("error") == "log_full"
    expect class.dee.post("{path}/stop", "").status() == 200
  })
}

test "of several answers at once to one prompt, only one counts" with scenarios {
  with_server(() => {
    class = enroll()
    path = class.start("Spark Spark", "Blank Blank")
    statuses = simulate(only: [], () => {
      tasks.map(
        [class.ann, class.ann, class.bo],
        it => it.post("{path}/answers", answer(1, 1)).status(),
      )
    })

    expect statuses[..2].sorted() == [200, 409] and statuses[2] is 403 | 409
    expect class.bo.get(path).int_at("players.0.hand_size") == 1
  })
}

test "whatever fails, an answer that's sent again takes effect once" with scenarios {
  with_server(() => {
    class = enroll()
    path = class.start("Heal Heal", "Blank Blank")
    _ = choose(class.ann, path, "Heal")
    first = simulate(() => class.ann.post("{path}/answers", answer(2, 1)))

    again = class.ann.post("{path}/answers", answer(2, 1)).status()
    expect again == 409 or (again == 200 and first.end is not :status(200))
    expect class.bo.get(path).int_at("players.1.counters.life") == 11
    expect class.bo.get("{path}/log").int_at("items.size") == 5
  })
}

fn with_key(client: TestClient, key: Str) -> TestClient {
  client.with_header("idempotency-key", key)
}

test "a design, a revision or a start that's sent again with its key gets its first reply"
    with scenarios {
  with_server(() => {
    class = enroll()

    // JSON takes six bytes for each of these, so no reply is longer.
    design = duel.replace("Duel", `\u0001`.repeat(60))
    saved = with_key(class.dee, "save").post("/designs", design)
    path = "/designs/" + saved.text_at("id")
    revised = with_key(class.dee, "revise").put(path, design)
    expect class.dee.put(path, duel).status() == 200
    starting = Class { ..class, dee: with_key(class.dee, "start") }
    started = starting.start("", "")

    kill()
    start([])
    expect with_key(class.dee, "save").post("/designs", design).body == saved.body
    expect with_key(class.dee, "revise").put(path, design).body == revised.body
    expect starting.start("", "") == started
    expect class.dee.get("/designs").int_at("items.size") == 2
    expect class.dee.get(path).text_at("name") == "Duel"
    expect class.dee.get("/playtests").int_at("items.size") == 1
  })
}

// These replies have no bound on their size, and a stop mustn't need any room for its key.
test "an answer or a stop that's sent again with its key counts once, with nothing kept for it"
    with scenarios {
  with_server(() => {
    class = enroll()
    path = class.start("Spark Spark", "Blank Blank")
    (ann, dee) = (with_key(class.ann, "play"), with_key(class.dee, "stop"))
    expect ann.post("{path}/answers", answer(1, 1)).status() == 200
    again = ann.post("{path}/answers", answer(1, 1))
    expect again.status() == 409 and again.text_at("error") == "stale_prompt"
    expect logged(class.bo, path, "played") == ["ann plays Spark"]

    expect dee.post("{path}/stop", "").status() == 200
    stopped = dee.post("{path}/stop", "")
    expect stopped.status() == 409 and stopped.text_at("error") == "game_over"
    expect logged(class.bo, path, "over").size == 1
  })
}

// The two worlds differ in Bo's hidden cards. Everyone else then tries every route.
test "nobody else can tell what Bo holds" with scenarios {
  set_time_limit(3m)
  two_worlds.run(with_server, worlds => {
    class = enroll()
    started = worlds.secretly_either(
      owner: class.bo,
      outsiders: [class.ann, class.dee, class.ivy, anonymous()],
      () => class.post_playtest("Spend Rob Spark", "Blank Blank Blank"),
      () => class.post_playtest("Spend Rob Spark", "Smash Doom Study"),
    )

    path = "/playtests/" + started.text_at("id")
    _ = choose(class.ann, path, "Spend")
    _ = choose(class.dee, path, "Stop at zero")
    _ = choose(class.ann, path, "Rob")
    for outsider in [class.ann, class.dee, class.ivy] { save_and_revise(outsider, duel) }
  })
}

// In one world Bo could pay for a response, and in the other he can't pay for anything.
test "nobody else can tell what Bo can pay for" with scenarios {
  set_time_limit(3m)
  two_worlds.run(with_server, worlds => {
    class = enroll_for(mana_duel().with_start("mana", 3))
    started = worlds.secretly_either(
      owner: class.bo,
      outsiders: [class.ann, class.dee, class.ivy, anonymous()],
      () => class.post_playtest("Bolt Bolt Bolt Bolt", "Veto Veto Veto Veto"),
      () => class.post_playtest("Bolt Bolt Bolt Bolt", "Fireball Fireball Fireball Fireball"),
    )

    path = "/playtests/" + started.text_at("id")
    expect choose(class.ann, path, "Bolt").text_at("waiting_for.player") == class.bo.name
    for outsider in [class.ann, class.dee, class.ivy] { save_and_revise(outsider, duel) }
  })
}

// In both worlds Bo could pay for Veto, but in one he holds nothing that he could respond with.
test "nobody else can tell from the skips whether Bo holds a response" with scenarios {
  set_time_limit(3m)
  two_worlds.run(with_server, worlds => {
    class = enroll_for(response_duel().with_start("mana", 2))
    started = worlds.secretly_either(
      owner: class.bo,
      outsiders: [class.ann, class.dee, class.ivy, anonymous()],
      () => class.post_playtest(three_bolts, three_vetoes),
      () => class.post_playtest(three_bolts, three_bolts),
    )

    path = "/playtests/" + started.text_at("id")
    _ = choose(class.ann, path, "Bolt")
    for outsider in [class.ann, class.dee, class.ivy] { save_and_revise(outsider, duel) }
  })
}

// The next two tests find each route by themselves, and copy the requests that are sent here.
fn set_up_customer(name: Str) -> Customer {
  class = enroll(name)
  save_and_revise(class.dee, drafts.full_design(name))
  for is_stopped in [false, true] {
    path = class.start("Spend Heal", "")
    _ = choose(class.ann, path, "Spend")
    _ = class.dee.post("{path}/answers", `{"prompt":2,"choice":0,"note":"` + name + `"}`)
    _ = choose(class.ann, path, "Heal")
    if is_stopped { _ = class.dee.post("{path}/stop", "") }
  }

  _ = choose(class.ann, class.start("Spend Spend", ""), "Spend")
  expect class.post_table([(class.bo, ""), (class.ann, ""), (class.dee, "")]).status() == 201
  spare = log_in(class.dee.name)
  Customer {
    people: [class.dee, class.ivy, class.ann, class.bo],
    refused: [
      (class.ann, "GET /playtests/:id/trace"),
      (class.ann, "POST /playtests/:id/stop"),
      (class.ivy, "POST /playtests/:id/stop"),
    ],
    leavers: [(spare, spare.new_request("POST", "/logout", ""))],
  }
}

test "each route keeps strangers apart" with scenarios {
  set_time_limit(5m)

  // A designer may name anyone as a player or as the instructor.
  named = ["instructor", "name"].map(
    field => access_test.Exception.shared_input("POST /playtests", field)
  )
  access_test.run(with_server, set_up_customer, named)
}

test "no sequence of requests breaks a rule" (seed: request_search.Seed) with scenarios {
  request_search.run(with_server, seed, set_up_customer)
}
