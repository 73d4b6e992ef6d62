// Each of these plays in two worlds that differ in Bo's hidden cards. Everyone else then tries
// every route, and mustn't be able to tell the worlds apart.
import server/scenarios { anonymous }
import server/two_worlds
import /src/drafts { duel, mana_duel, response_duel }
import ./client { choose, enroll, enroll_for, save_and_revise, with_server }

test "nobody else can tell what Bo holds" with scenarios {
  set_time_limit(3m)
  two_worlds.run(with_server, worlds => {
    class = enroll()
    started = worlds.secretly_either(
      owner: class.bo,
      outsiders: [class.ann, class.dee, class.ivy, anonymous()],
      () => class.post_playtest("Spend Rob Spark", "Blank Blank Blank"),
      () => class.post_playtest("Spend Rob Spark", "Smash Doom Study"),
    )

    path = "/playtests/" + started.text_at("id")
    _ = choose(class.ann, path, "Spend")
    _ = choose(class.dee, path, "Stop at zero")
    _ = choose(class.ann, path, "Rob")
    for outsider in [class.ann, class.dee, class.ivy] { save_and_revise(outsider, duel) }
  })
}

// In one world Bo could pay for a response, and in the other he can't pay for anything.
test "nobody else can tell what Bo can pay for" with scenarios {
  set_time_limit(3m)
  two_worlds.run(with_server, worlds => {
    class = enroll_for(mana_duel().with_start("mana", 3))
    started = worlds.secretly_either(
      owner: class.bo,
      outsiders: [class.ann, class.dee, class.ivy, anonymous()],
      () => class.post_playtest("Bolt Bolt Bolt Bolt", "Veto Veto Veto Veto"),
      () => class.post_playtest("Bolt Bolt Bolt Bolt", "Fireball Fireball Fireball Fireball"),
    )

    path = "/playtests/" + started.text_at("id")
    expect choose(class.ann, path, "Bolt").text_at("waiting_for.player") == class.bo.name
    for outsider in [class.ann, class.dee, class.ivy] { save_and_revise(outsider, duel) }
  })
}

// In both worlds Bo could pay for Veto, but in one he holds nothing that he could respond with.
test "nobody else can tell from the skips whether Bo holds a response" with scenarios {
  set_time_limit(3m)
  two_worlds.run(with_server, worlds => {
    class = enroll_for(response_duel().with_start("mana", 2))
    started = worlds.secretly_either(
      owner: class.bo,
      outsiders: [class.ann, class.dee, class.ivy, anonymous()],
      () => class.post_playtest("Bolt Bolt Bolt", "Veto Veto Veto"),
      () => class.post_playtest("Bolt Bolt Bolt", "Bolt Bolt Bolt"),
    )

    path = "/playtests/" + started.text_at("id")
    _ = choose(class.ann, path, "Bolt")
    for outsider in [class.ann, class.dee, class.ivy] { save_and_revise(outsider, duel) }
  })
}
