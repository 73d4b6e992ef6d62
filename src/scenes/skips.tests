// Who is asked, and who is skipped, in a round of responses.
import server/scenarios { kill, start }
import /src/drafts { Draft, response_duel }
import ./client { choose, enroll_for, logged, prompt_in, sign_up, with_server }

const three_bolts = "Bolt Bolt Bolt"
const three_vetoes = "Veto Veto Veto"

test "nobody is asked to respond if nobody could pay for a response" with scenarios {
  with_server(() => {
    class = enroll_for(response_duel())
    path = class.start(three_bolts, three_vetoes)
    seen = choose(class.ann, path, "Bolt")
    expect seen.int_at("players.1.counters.life") == 4 and seen.json_at("pending") == "[]"
    expect prompt_in(seen) == "2, play: Pass"
    expect seen.json_at("prompt.cannot_pay") == `["Bolt (1 mana)"]`

    // These are the phase, the play, its effect, the payment, the target and the loss.
    expect class.ivy.get("{path}/log").int_at("items.size") == 6
    expect class.ivy.get("{path}/trace").int_at("items.size") == 0
  })
}

test "only the player who can pay is asked, whether they pass or respond" with scenarios {
  (words, counters, canceled) = each(
    ("Pass", `{"life":4,"mana":2}`, ""),
    ("Veto", `{"life":5,"mana":0}`, "#1 (Bolt) is canceled: #2 (Veto) canceled it"),
  )

  with_server(() => {
    class = enroll_for(response_duel().with_start("mana", 2))
    path = class.start(three_bolts, three_vetoes)
    _ = choose(class.ann, path, "Bolt")
    expect prompt_in(class.bo.get(path)) == "2, respond: Pass, Play Veto (2 mana)"
    expect choose(class.bo, path, words).json_at("players.1.counters") == counters
    expect logged(class.bo, path, "canceled").join("") == canceled
    expect prompt_in(class.ann.get(path)) == "3, play: Pass, Play Bolt (1 mana)"
  })
}

test "a player is skipped if a cost change puts every response out of reach" with scenarios {
  with_server(() => {
    class = enroll_for(response_duel().with_start("mana", 2))
    path = class.start("Tax Bolt Bolt", three_vetoes)
    _ = choose(class.ann, path, "Tax")
    seen = choose(class.ann, path, "Bolt")
    expect seen.int_at("players.1.counters.life") == 4
    expect prompt_in(seen) == "3, play: Pass, Play Bolt (1 mana)"
  })
}

test "a round goes on past a player who was skipped, even across a restart" with scenarios {
  with_server(() => {
    class = enroll_for(response_duel())
    path = class.start("Prism Bolt Veto", three_vetoes)
    _ = choose(class.ann, path, "Prism")
    asked = choose(class.ann, path, "Bolt")
    expect prompt_in(asked) == "3, respond: Pass, Play Veto (1 mana)"

    kill()
    start([])
    expect class.ann.get(path).body == asked.body
    expect choose(class.ann, path, "Pass").int_at("players.1.counters.life") == 4
  })
}

test "of three players, only the one who can pay is asked" with scenarios {
  with_server(() => {
    (class, cy) = (enroll_for(response_duel()), sign_up("cy"))
    path = class.start_table([
      (class.ann, three_bolts),
      (class.bo, three_vetoes),
      (cy, "Prism Veto Veto"),
    ])
    for player in [class.ann, class.bo] { _ = choose(player, path, "Pass") }
    for words in ["Prism", "Pass"] { _ = choose(cy, path, words) }
    for words in ["Bolt", "bo"] { _ = choose(class.ann, path, words) }
    expect prompt_in(cy.get(path)) == "7, respond: Pass, Play Veto (1 mana)"
    expect choose(cy, path, "Pass").int_at("players.1.counters.life") == 4
    expect prompt_in(class.ann.get(path)) == "8, play: Pass"
  })
}

test "gaining mana begins no round, but a skipped player is asked in the next" with scenarios {
  with_server(() => {
    class = enroll_for(response_duel())
    path = class.start("Jab Jab Jab", "Spy Veto Veto")
    _ = choose(class.ann, path, "Pass")
    for words in ["Spy", "Pass"] { _ = choose(class.bo, path, words) }
    seen = choose(class.ann, path, "Jab")
    expect seen.json_at("players.1.counters") == `{"life":4,"mana":2}`
    expect prompt_in(seen) == "5, play: Pass, Play Jab"

    _ = choose(class.ann, path, "Jab")
    expect prompt_in(class.bo.get(path)) == "6, respond: Pass, Play Veto (2 mana)"
  })
}

test "a player is asked if they hold enough cards to pay for a response" with scenarios {
  with_server(() => {
    class = enroll_for(response_duel("Bribe"))
    path = class.start(three_bolts, "Bribe Veto Veto")
    _ = choose(class.ann, path, "Bolt")
    asked = class.bo.get(path)
    expect prompt_in(asked) == "2, respond: Pass, Play Bribe (2 cards)"
    expect asked.json_at("prompt.cannot_pay") == `["Veto (2 mana)"]`

    _ = choose(class.bo, path, "Pass")
    expect prompt_in(class.ann.get(path)) == "3, play: Pass"
  })
}

test "a player is skipped if paying would take too many cards, or end the game" with scenarios {
  response = each("Ransom", "Martyr")
  with_server(() => {
    class = enroll_for(response_duel(response))
    path = class.start(three_bolts, "{response} Veto Veto")
    seen = choose(class.ann, path, "Bolt")
    expect prompt_in(seen) == "2, play: Pass" and seen.int_at("players.1.counters.life") == 4
  })
}

// Skipping Bo here would tell everyone that he holds no Veto.
test "a player who could pay for a response is asked, even if they hold none" with scenarios {
  with_server(() => {
    class = enroll_for(response_duel().with_start("mana", 2))
    path = class.start(three_bolts, three_bolts)
    _ = choose(class.ann, path, "Bolt")
    expect prompt_in(class.bo.get(path)) == "2, respond: Pass"
  })
}

// The deck is just one hand, so a shuffle deals each player the Deny and both Sparks.
test "a player is skipped once every response of a shuffled deck has been seen" with scenarios {
  bo_deck = each("", "Deny Spark Spark")
  with_server(() => {
    class = enroll_for(Draft { cards: "Spark Spark Deny", starting_hand: 3 })
    path = class.start("", bo_deck)
    _ = choose(class.ann, path, "Spark")
    _ = class.choose_unopposed(class.bo, path, "Deny")

    // Bo's Deny is in his discards, but a stacked deck could have another. Ann still has hers.
    seen = choose(class.ann, path, "Spark")
    expect seen.text_at("waiting_for.player") == if bo_deck == "" { "ann" } else { "bo" }
    expect seen.text_at("waiting_for.kind") == "respond"
  })
}
