// These tests find each route by themselves, and copy the requests that `set_up_customer` sends.
// The server's other tests are in scenes/, by subject.
import server/access_test { Customer }
import server/request_search
import server/scenarios { anonymous, kill, start }
import server/two_worlds
import ./drafts { Draft, duel, mana_duel, response_duel }
import ./scenes/client {
  choose, enroll, enroll_for, log_in, logged, prompt_in, save_and_revise, sign_up, with_server,
}

const three_bolts = "Bolt Bolt Bolt"
const three_vetoes = "Veto Veto Veto"

test "nobody is asked to respond if nobody could pay for a response" with scenarios {
  with_server(() => {
    class = enroll_for(response_duel())
    path = class.start(three_bolts, three_vetoes)
    seen = choose(class.ann, path, "Bolt")
    expect seen.int_at("players.1.counters.life") == 4 and seen.json_at("pending") == "[]"
    expect prompt_in(seen) == "2, play: Pass"
    expect seen.json_at("prompt.cannot_pay") == `["Bolt (1 mana)"]`

    // These are the phase, the play, its effect, the payment, the target and the loss.
    expect class.ivy.get("{path}/log").int_at("items.size") == 6
    expect class.ivy.get("{path}/trace").int_at("items.size") == 0
  })
}

test "only the player who can pay is asked, whether they pass or respond" with scenarios {
  (words, counters, canceled) = each(
    ("Pass", `{"life":4,"mana":2}`, ""),
    ("Veto", `{"life":5,"mana":0}`, "#1 (Bolt) is canceled: #2 (Veto) canceled it"),
  )

  with_server(() => {
    class = enroll_for(response_duel().with_start("mana", 2))
    path = class.start(three_bolts, three_vetoes)
    _ = choose(class.ann, path, "Bolt")
    expect prompt_in(class.bo.get(path)) == "2, respond: Pass, Play Veto (2 mana)"
    expect choose(class.bo, path, words).json_at("players.1.counters") == counters
    expect logged(class.bo, path, "canceled").join("") == canceled
    expect prompt_in(class.ann.get(path)) == "3, play: Pass, Play Bolt (1 mana)"
  })
}

test "a player is skipped if a cost change puts every response out of reach" with scenarios {
  with_server(() => {
    class = enroll_for(response_duel().with_start("mana", 2))
    path = class.start("Tax Bolt Bolt", three_vetoes)
    _ = choose(class.ann, path, "Tax")
    seen = choose(class.ann, path, "Bolt")
    expect seen.int_at("players.1.counters.life") == 4
    expect prompt_in(seen) == "3, play: Pass, Play Bolt (1 mana)"
  })
}

test "a round goes on past a player who was skipped, even across a restart" with scenarios {
  with_server(() => {
    class = enroll_for(response_duel())
    path = class.start("Prism Bolt Veto", three_vetoes)
    _ = choose(class.ann, path, "Prism")
    asked = choose(class.ann, path, "Bolt")
    expect prompt_in(asked) == "3, respond: Pass, Play Veto (1 mana)"

    kill()
    start([])
    expect class.ann.get(path).body == asked.body
    expect choose(class.ann, path, "Pass").int_at("players.1.counters.life") == 4
  })
}

test "of three players, only the one who can pay is asked" with scenarios {
  with_server(() => {
    (class, cy) = (enroll_for(response_duel()), sign_up("cy"))
    path = class.start_table([
      (class.ann, three_bolts),
      (class.bo, three_vetoes),
      (cy, "Prism Veto Veto"),
    ])
    for player in [class.ann, class.bo] { _ = choose(player, path, "Pass") }
    for words in ["Prism", "Pass"] { _ = choose(cy, path, words) }
    for words in ["Bolt", "bo"] { _ = choose(class.ann, path, words) }
    expect prompt_in(cy.get(path)) == "7, respond: Pass, Play Veto (1 mana)"
    expect choose(cy, path, "Pass").int_at("players.1.counters.life") == 4
    expect prompt_in(class.ann.get(path)) == "8, play: Pass"
  })
}

test "gaining mana begins no round, but a skipped player is asked in the next" with scenarios {
  with_server(() => {
    class = enroll_for(response_duel())
    path = class.start("Jab Jab Jab", "Spy Veto Veto")
    _ = choose(class.ann, path, "Pass")
    for words in ["Spy", "Pass"] { _ = choose(class.bo, path, words) }
    seen = choose(class.ann, path, "Jab")
    expect seen.json_at("players.1.counters") == `{"life":4,"mana":2}`
    expect prompt_in(seen) == "5, play: Pass, Play Jab"

    _ = choose(class.ann, path, "Jab")
    expect prompt_in(class.bo.get(path)) == "6, respond: Pass, Play Veto (2 mana)"
  })
}

test "a player is asked if they hold enough cards to pay for a response" with scenarios {
  with_server(() => {
    class = enroll_for(response_duel("Bribe"))
    path = class.start(three_bolts, "Bribe Veto Veto")
    _ = choose(class.ann, path, "Bolt")
    asked = class.bo.get(path)
    expect prompt_in(asked) == "2, respond: Pass, Play Bribe (2 cards)"
    expect asked.json_at("prompt.cannot_pay") == `["Veto (2 mana)"]`

    _ = choose(class.bo, path, "Pass")
    expect prompt_in(class.ann.get(path)) == "3, play: Pass"
  })
}

test "a player is skipped if paying would take too many cards, or end the game" with scenarios {
  response = each("Ransom", "Martyr")
  with_server(() => {
    class = enroll_for(response_duel(response))
    path = class.start(three_bolts, "{response} Veto Veto")
    seen = choose(class.ann, path, "Bolt")
    expect prompt_in(seen) == "2, play: Pass" and seen.int_at("players.1.counters.life") == 4
  })
}

// Skipping Bo here would tell everyone that he holds no Veto.
test "a player who could pay for a response is asked, even if they hold none" with scenarios {
  with_server(() => {
    class = enroll_for(response_duel().with_start("mana", 2))
    path = class.start(three_bolts, three_bolts)
    _ = choose(class.ann, path, "Bolt")
    expect prompt_in(class.bo.get(path)) == "2, respond: Pass"
  })
}

// The deck is just one hand, so a shuffle deals each player the Deny and both Sparks.
test "a player is skipped once every response of a shuffled deck has been seen" with scenarios {
  bo_deck = each("", "Deny Spark Spark")
  with_server(() => {
    class = enroll_for(Draft { cards: "Spark Spark Deny", starting_hand: 3 })
    path = class.start("", bo_deck)
    _ = choose(class.ann, path, "Spark")
    _ = class.choose_unopposed(class.bo, path, "Deny")

    // Bo's Deny is in his discards, but a stacked deck could have another. Ann still has hers.
    seen = choose(class.ann, path, "Spark")
    expect seen.text_at("waiting_for.player") == if bo_deck == "" { "ann" } else { "bo" }
    expect seen.text_at("waiting_for.kind") == "respond"
  })
}

// The two worlds differ in Bo's hidden cards. Everyone else then tries every route.
test "nobody else can tell what Bo holds" with scenarios {
  set_time_limit(3m)
  two_worlds.run(with_server, worlds => {
    class = enroll()
    started = worlds.secretly_either(
      owner: class.bo,
      outsiders: [class.ann, class.dee, class.ivy, anonymous()],
      () => class.post_playtest("Spend Rob Spark", "Blank Blank Blank"),
      () => class.post_playtest("Spend Rob Spark", "Smash Doom Study"),
    )

    path = "/playtests/" + started.text_at("id")
    _ = choose(class.ann, path, "Spend")
    _ = choose(class.dee, path, "Stop at zero")
    _ = choose(class.ann, path, "Rob")
    for outsider in [class.ann, class.dee, class.ivy] { save_and_revise(outsider, duel) }
  })
}

// In one world Bo could pay for a response, and in the other he can't pay for anything.
test "nobody else can tell what Bo can pay for" with scenarios {
  set_time_limit(3m)
  two_worlds.run(with_server, worlds => {
    class = enroll_for(mana_duel().with_start("mana", 3))
    started = worlds.secretly_either(
      owner: class.bo,
      outsiders: [class.ann, class.dee, class.ivy, anonymous()],
      () => class.post_playtest("Bolt Bolt Bolt Bolt", "Veto Veto Veto Veto"),
      () => class.post_playtest("Bolt Bolt Bolt Bolt", "Fireball Fireball Fireball Fireball"),
    )

    path = "/playtests/" + started.text_at("id")
    expect choose(class.ann, path, "Bolt").text_at("waiting_for.player") == class.bo.name
    for outsider in [class.ann, class.dee, class.ivy] { save_and_revise(outsider, duel) }
  })
}

// In both worlds Bo could pay for Veto, but in one he holds nothing that he could respond with.
test "nobody else can tell from the skips whether Bo holds a response" with scenarios {
  set_time_limit(3m)
  two_worlds.run(with_server, worlds => {
    class = enroll_for(response_duel().with_start("mana", 2))
    started = worlds.secretly_either(
      owner: class.bo,
      outsiders: [class.ann, class.dee, class.ivy, anonymous()],
      () => class.post_playtest(three_bolts, three_vetoes),
      () => class.post_playtest(three_bolts, three_bolts),
    )

    path = "/playtests/" + started.text_at("id")
    _ = choose(class.ann, path, "Bolt")
    for outsider in [class.ann, class.dee, class.ivy] { save_and_revise(outsider, duel) }
  })
}

fn set_up_customer(name: Str) -> Customer {
  class = enroll(name)
  save_and_revise(class.dee, drafts.full_design(name))
  for is_stopped in [false, true] {
    path = class.start("Spend Heal", "")
    _ = choose(class.ann, path, "Spend")
    _ = class.dee.post("{path}/answers", `{"prompt":2,"choice":0,"note":"` + name + `"}`)
    _ = choose(class.ann, path, "Heal")
    if is_stopped { _ = class.dee.post("{path}/stop", "") }
  }

  _ = choose(class.ann, class.start("Spend Spend", ""), "Spend")
  expect class.post_table([(class.bo, ""), (class.ann, ""), (class.dee, "")]).status() == 201
  spare = log_in(class.dee.name)
  Customer {
    people: [class.dee, class.ivy, class.ann, class.bo],
    refused: [
      (class.ann, "GET /playtests/:id/trace"),
      (class.ann, "POST /playtests/:id/stop"),
      (class.ivy, "POST /playtests/:id/stop"),
    ],
    leavers: [(spare, spare.new_request("POST", "/logout", ""))],
  }
}

test "each route keeps strangers apart" with scenarios {
  set_time_limit(5m)

  // A designer may name anyone as a player or as the instructor.
  named = ["instructor", "name"].map(
    field => access_test.Exception.shared_input("POST /playtests", field)
  )
  access_test.run(with_server, set_up_customer, named)
}

test "no sequence of requests breaks a rule" (seed: request_search.Seed) with scenarios {
  request_search.run(with_server, seed, set_up_customer)
}
