// Long chains, loops, replacements and the order of pending effects.
import server/scenarios { Reply, kill, start }
import /src/drafts { chain_duel }
import ./client { choose, enroll, enroll_for, logged, options, prompt_in, with_server }

// The numbers of the pending effects in a view or a ruling, as in "#4 #2 #3".
fn pending_in(seen: Reply, field: Str = "pending") -> Text {
  texts = List.filled_by(seen.int_at("{field}.size"), at => seen.text_at("{field}.{at}"))
  texts.map(text => text.words().get(1) else panic("{text} has no number")).join(" ")
}

// The same for these consecutive effects.
fn numbers(first: Int, last: Int) -> Text {
  List.filled_by(last - first + 1, at => "#{first + at}").join(" ")
}

fn expect_pause(seen: Reply, pending: Str, mana: Int, question: Str) {
  expect pending_in(seen) == pending and seen.int_at("players.0.counters.mana") == mana
  expect seen.text_at("prompt.text") == "This chain has had {question}. What happens?"
}

test "a loop or a conflict is taken up again after a restart" with scenarios {
  with_server(() => {
    class = enroll(hand: 3)
    looping = class.start("Ebb Flow Heal", "")
    replacing = class.start("Double Armor Spark", "")
    for words in ["Ebb", "Flow", "Heal", "bo"] { _ = choose(class.ann, looping, words) }
    for words in ["Double", "Armor", "Spark"] { _ = choose(class.ann, replacing, words) }

    kill()
    start([])
    _ = choose(class.dee, looping, "anyway")
    expect class.ivy.get("{looping}/trace").text_at("items.1.issue") == "repeat"
    expect class.ivy.get("{looping}/trace").int_at("items.1.log_entry")
      == class.ivy.get("{looping}/trace").int_at("items.0.log_entry") + 4
    expect choose(class.dee, replacing, "Double").int_at("players.1.counters.life") == 7
  })
}

test "a short chain needs no ruling, though each effect is replaced many times" with scenarios {
  with_server(() => {
    class = enroll_for(chain_duel())
    path = class.play_out("Plus ".repeat(12) + "Feast")
    seen = class.ann.get(path)
    expect seen.int_at("players.0.counters.mana") == 104 and pending_in(seen) == ""
    expect prompt_in(seen) == "14, play: Pass, Play Blank"
    expect class.ivy.get("{path}/trace").int_at("items.size") == 0
  })
}

test "a replaced effect counts once toward a chain's pauses and its limit" with scenarios {
  with_server(() => {
    class = enroll_for(chain_duel())
    path = class.play_out("Echo Boost Go")
    expect_pause(class.dee.get(path), "#100", 198, "100 effects, and may never end")
    expect_pause(choose(class.dee, path, "Go on"), "#200", 398, "200 effects, and may never end")
    for _ in 0..8 { _ = choose(class.dee, path, "Go on") }
    expect_pause(class.dee.get(path), "#1000", 1_998, "1000 effects, and is too long to go on")
    expect class.ivy.get("{path}/trace").text_at("items.9.issue") == "chain_limit"
  })
}

test "a chain pauses at each 1,000 replacements, even across a restart" with scenarios {
  with_server(() => {
    class = enroll_for(chain_duel())
    path = class.play_out("Plus ".repeat(12) + "Echo Go")
    first = class.dee.get(path)
    expect_pause(first, "#84", 1_079, "84 effects and 1000 replacements, and may never end")
    _ = choose(class.dee, path, "Go on")

    kill()
    start([])
    second = class.dee.get(path)
    expect_pause(second, "#167", 2_158, "167 effects and 2000 replacements, and may never end")
    traced = class.ivy.get("{path}/trace")
    for at, seen in [first, second] {
      expect traced.text_at("items.{at}.issue") == "long_chain"
      expect traced.text_at("items.{at}.question") == seen.text_at("prompt.text")
    }
  })
}

test "ending the game at a pause for replacements cancels the effect that was resolving"
    with scenarios {
  with_server(() => {
    class = enroll_for(chain_duel())
    path = class.play_out("Plus ".repeat(12) + "Echo Go")
    expect class.ivy.get("{path}/trace").text_at("items.0.issue") == "long_chain"

    seen = choose(class.dee, path, "End the game")
    expect seen.text_at("outcome") == "The game was ended at #84 (Echo) by the designer's ruling"
    expect seen.int_at("players.0.counters.mana") == 1_079
    expect logged(class.ann, path, "canceled") == ["#84 (Echo) is canceled: the game is over"]
  })
}

test "a draw that's replaced needs no ruling on an empty deck" with scenarios {
  with_server(() => {
    class = enroll_for(chain_duel())
    path = class.play_out("Trade Cram")
    seen = class.ann.get(path)
    expect seen.int_at("players.0.deck_size") == 0 and seen.int_at("players.0.counters.mana") == 5
    expect class.ivy.get("{path}/trace").int_at("items.size") == 0
  })
}

test "while a player orders their effects, pending shows whose go first" with scenarios {
  (rule, shown, resolved) = each(
    ("active_player_first", "#4 #2 #3", "#1 #4 #3 #2"),
    ("active_player_last", "#2 #3 #4", "#1 #3 #2 #4"),
  )

  with_server(() => {
    class = enroll_for(chain_duel().with_rule("trigger_order", rule))
    path = class.play_out("Mend Tap", "Mend Jab")
    asked = class.ann.get(path)
    expect options(asked)
      == ["ann's #2 (Mend): ann gains 1 life", "ann's #3 (Tap): ann gains 1 mana"]
    expect pending_in(asked) == shown

    _ = choose(class.ann, path, "Tap")
    expect logged(class.ann, path, "resolved").map(line => line.cut(' ').0).join(" ") == resolved
  })
}

test "pending follows a ruling on whose effects go first, and then each pick" with scenarios {
  with_server(() => {
    class = enroll_for(chain_duel())
    path = class.play_out("Mend Tap", "Mend Tap Jab")
    expect pending_in(class.dee.get(path)) == "#2 #3 #4 #5"

    ruled = choose(class.dee, path, "The active player's first")
    expect ruled.json_at("waiting_for") == `{"player":"bo","kind":"order"}`
    expect pending_in(ruled) == "#4 #5 #2 #3"

    picked = choose(class.bo, path, "Tap")
    expect picked.json_at("waiting_for") == `{"player":"ann","kind":"order"}`
    expect pending_in(picked) == "#5 #4 #2 #3"
  })
}

test "a ruling lists 20 of the pending effects, and the table lists them all" with scenarios {
  with_server(() => {
    class = enroll_for(chain_duel())
    path = class.play_out("Swarm Swarm Swarm", "Swarm Swarm Swarm Jab")
    (seen, traced) = (class.dee.get(path), class.ivy.get("{path}/trace"))
    expect pending_in(seen) == numbers(2, 25)
    expect seen.text_at("prompt.text").ends_with("#21 (Swarm) and 4 more. Whose resolve first?")

    expect traced.text_at("items.0.issue") == "trigger_order"
    expect traced.text_at("items.0.question") == seen.text_at("prompt.text")
    expect pending_in(traced, "items.0.pending") == numbers(2, 21)
  })
}
