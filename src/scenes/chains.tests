// Long chains, loops, and the order of pending effects.
import server/scenarios { Reply, kill, start }
import /src/drafts { chain_duel }
import ./client { Class, choose, enroll, enroll_for, logged, options, prompt_in, with_server }

// Starts a game of `chain_duel`, in which Ann plays her cards. If Bo has any, she then passes
// and he plays his. Returns the playtest's path.
fn play_out(class: Class, ann_cards: Str, bo_cards: Str = "") -> Text {
  decks = [ann_cards, bo_cards].map(named => named + " Go".repeat(14 - named.words().count()))
  path = class.start(decks[0], decks[1])
  for card in ann_cards.words() { _ = choose(class.ann, path, card) }
  if bo_cards != "" { _ = choose(class.ann, path, "Pass") }
  for card in bo_cards.words() { _ = choose(class.bo, path, card) }
  path
}

// The pending effects' numbers, as in "#4 #2 #3".
fn pending_in(seen: Reply) -> Text {
  texts = List.filled_by(seen.int_at("pending.size"), at => seen.text_at("pending.{at}"))
  texts.map(text => text.words().get(1) else panic("{text} has no number")).join(" ")
}

fn expect_pause(seen: Reply, pending: Str, mana: Int, question: Str) {
  expect pending_in(seen) == pending and seen.int_at("players.0.counters.mana") == mana
  expect seen.text_at("prompt.text") == "This chain has had {question}. What happens?"
}

test "a loop or a conflict is taken up again after a restart" with scenarios {
  with_server(() => {
    class = enroll(hand: 3)
    looping = class.start("Ebb Flow Heal", "")
    replacing = class.start("Double Armor Spark", "")
    for words in ["Ebb", "Flow", "Heal", "bo"] { _ = choose(class.ann, looping, words) }
    for words in ["Double", "Armor", "Spark"] { _ = choose(class.ann, replacing, words) }

    kill()
    start([])
    _ = choose(class.dee, looping, "anyway")
    expect class.ivy.get("{looping}/trace").text_at("items.1.issue") == "repeat"
    expect class.ivy.get("{looping}/trace").int_at("items.1.log_entry")
      == class.ivy.get("{looping}/trace").int_at("items.0.log_entry") + 4
    expect choose(class.dee, replacing, "Double").int_at("players.1.counters.life") == 7
  })
}

test "a short chain needs no ruling, though each effect is replaced many times" with scenarios {
  with_server(() => {
    class = enroll_for(chain_duel())
    path = play_out(class, "Plus ".repeat(12) + "Feast")
    seen = class.ann.get(path)
    expect seen.int_at("players.0.counters.mana") == 104 and pending_in(seen) == ""
    expect prompt_in(seen) == "14, play: Pass, Play Go"
    expect class.ivy.get("{path}/trace").int_at("items.size") == 0
  })
}

test "a replaced effect counts once toward a chain's pauses and its limit" with scenarios {
  with_server(() => {
    class = enroll_for(chain_duel())
    path = play_out(class, "Echo Boost Go")
    expect_pause(class.dee.get(path), "#100", 198, "100 effects, and may never end")
    expect_pause(choose(class.dee, path, "Go on"), "#200", 398, "200 effects, and may never end")
    for _ in 0..8 { _ = choose(class.dee, path, "Go on") }
    expect_pause(class.dee.get(path), "#1000", 1_998, "1000 effects, and is too long to go on")
    expect class.ivy.get("{path}/trace").text_at("items.9.issue") == "chain_limit"
  })
}

test "a chain pauses at each 1,000 replacements, even across a restart" with scenarios {
  with_server(() => {
    class = enroll_for(chain_duel())
    path = play_out(class, "Plus ".repeat(12) + "Echo Go")
    first = class.dee.get(path)
    expect_pause(first, "#84", 1_079, "84 effects and 1000 replacements, and may never end")
    _ = choose(class.dee, path, "Go on")

    kill()
    start([])
    second = class.dee.get(path)
    expect_pause(second, "#167", 2_158, "167 effects and 2000 replacements, and may never end")
    traced = class.ivy.get("{path}/trace")
    for at, seen in [first, second] {
      expect traced.text_at("items.{at}.issue") == "long_chain"
      expect traced.text_at("items.{at}.question") == seen.text_at("prompt.text")
    }
  })
}

test "while a player orders their effects, pending shows whose go first" with scenarios {
  (rule, shown, resolved) = each(
    ("active_player_first", "#4 #2 #3", "#1 #4 #3 #2"),
    ("active_player_last", "#2 #3 #4", "#1 #3 #2 #4"),
  )

  with_server(() => {
    class = enroll_for(chain_duel().with_rule("trigger_order", rule))
    path = play_out(class, "Mend Tap", "Mend Jab")
    asked = class.ann.get(path)
    expect options(asked)
      == ["ann's #2 (Mend): ann gains 1 life", "ann's #3 (Tap): ann gains 1 mana"]
    expect pending_in(asked) == shown

    _ = choose(class.ann, path, "Tap")
    expect logged(class.ann, path, "resolved").map(line => line.cut(' ').0).join(" ") == resolved
  })
}

test "pending follows a ruling on whose effects go first, and then each pick" with scenarios {
  with_server(() => {
    class = enroll_for(chain_duel())
    path = play_out(class, "Mend Tap", "Mend Tap Jab")
    expect pending_in(class.dee.get(path)) == "#2 #3 #4 #5"

    ruled = choose(class.dee, path, "The active player's first")
    expect ruled.json_at("waiting_for") == `{"player":"bo","kind":"order"}`
    expect pending_in(ruled) == "#4 #5 #2 #3"

    picked = choose(class.bo, path, "Tap")
    expect picked.json_at("waiting_for") == `{"player":"ann","kind":"order"}`
    expect pending_in(picked) == "#5 #4 #2 #3"
  })
}
