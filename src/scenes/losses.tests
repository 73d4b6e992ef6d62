// Which answer applies to a loss that would go below zero.
import server/scenarios
import /src/drafts { chain_duel, skirmish }
import ./client { choose, enroll_for, with_server }

test "the design's cancel_effect stops an overspend, but not a killing blow" with scenarios {
  with_server(() => {
    class = enroll_for(skirmish().with_rule("below_zero", "cancel_effect"))
    path = class.start("Steal Blast", "")
    expect choose(class.ann, path, "Steal").int_at("players.1.counters.gold") == 1
    expect class.bo.get("{path}/log")
      .contains("#1 (Steal) is canceled: that was the design's rule for below_zero")

    seen = choose(class.ann, path, "Blast")
    expect seen.int_at("players.1.counters.life") == -2
    expect seen.text_at("outcome") == "bo has -2 life"
    expect class.bo.get("{path}/log").contains("#2 (Blast) resolves: bo loses 5 life")
    expect class.ivy.get("{path}/trace").int_at("items.size") == 0
  })
}

test "whether a loss would end the game is judged after its replacements" with scenarios {
  with_server(() => {
    class = enroll_for(skirmish().with_rule("below_zero", "cancel_effect"))
    path = class.start("Fury Spark", "")
    _ = choose(class.ann, path, "Fury")
    seen = choose(class.ann, path, "Spark")
    expect class.bo.get("{path}/log").contains("#1 (Spark) resolves: bo loses 4 life")
    expect seen.text_at("outcome") == "bo has -1 life"
  })
}

test "a counter's own rule can cancel a killing blow, and covers no other counter" with scenarios {
  with_server(() => {
    class = enroll_for(skirmish().with_own_rule("life", "cancel_effect"))
    path = class.start("Blast Steal", "")
    expect choose(class.ann, path, "Blast").int_at("players.1.counters.life") == 3
    expect class.bo.get("{path}/log")
      .contains("#1 (Blast) is canceled: that was the life counter's rule for below_zero")

    expect choose(class.ann, path, "Steal").text_at("waiting_for.kind") == "ruling"
    traced = class.ivy.get("{path}/trace")
    expect traced.int_at("items.size") == 1 and traced.text_at("items.0.issue") == "below_zero"
  })
}

test "a game can be won on an exact count" with scenarios {
  with_server(() => {
    class = enroll_for(skirmish().with_own_rule("life", "cancel_effect").with_start("life", 2))
    path = class.start("Blast Spark", "")
    expect choose(class.ann, path, "Blast").int_at("players.1.counters.life") == 2
    expect choose(class.ann, path, "Spark").text_at("outcome") == "bo has 0 life"
  })
}

test "a counter's own rule outranks the design's" with scenarios {
  with_server(() => {
    class = enroll_for(
      skirmish().with_rule("below_zero", "stop_at_zero").with_own_rule("gold", "go_below_zero")
    )
    path = class.start("Steal Blast", "")
    expect choose(class.ann, path, "Steal").int_at("players.1.counters.gold") == -1
    expect choose(class.ann, path, "Blast").text_at("outcome") == "bo has 0 life"
    expect class.ivy.get("{path}/trace").int_at("items.size") == 0
  })
}

test "a loss of more than a billion pauses before its counter's own rule is looked at"
    with scenarios {
  with_server(() => {
    class = enroll_for(chain_duel().with_own_rule("life", "stop_at_zero"))
    expect class.ann.get(class.play_out("Frenzy Ruin")).text_at("outcome") == "bo has 0 life"

    path = class.play_out("Frenzy Frenzy Ruin")
    seen = class.dee.get(path)
    expect class.ivy.get("{path}/trace").text_at("items.0.issue") == "huge_amount"
    expect seen.int_at("players.1.counters.life") == 5
    expect seen.text_at("prompt.text")
      == "#1 (Ruin) says: bo loses 10000000000 life, which is too much to keep count of. What happens?"
  })
}
