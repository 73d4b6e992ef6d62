// Starting a playtest: who gets which seat, role and deck.
import json
import server/scenarios { TestClient, anonymous, kill, start }
import /src/drafts { Draft, skirmish }
import ./client { Class, answer, choose, enroll, enroll_for, sign_up, with_server }

const six_hands: List<Str> = [
  "Blast Blast", "Spark Spark", "Steal Steal", "Fury Fury", "Blast Spark", "Steal Fury",
]

// These are in neither the order of their names nor that of their accounts.
fn sign_up_eight() -> List<TestClient> {
  people = ["ann", "bo", "cy", "dan", "dee", "ed", "flo", "ivy"].map(name => sign_up(name))
  [3, 0, 6, 2, 5, 1, 4, 7].map(at => people[at])
}

// Starts a playtest, and expects each of `people` to have just the part that they were named for.
// Each deck is one hand, and no two are alike.
fn expect_parts_as_named(class: Class, seats: [(TestClient, Str)], people: [TestClient]) {
  path = class.start_table(seats)
  players = seats.map(((player, _)) => player.name)
  staff = [class.dee.name, class.ivy.name]
  for person in people.filter(it => not (players + staff).has(it.name)) {
    expect person.get(path).status() == 404
  }

  named = people.filter(it => (players + staff).has(it.name))
  for person in named {
    seen = person.get(path)
    hand = if players.find(person.name) is some(seat) { seats[seat].1 } else { "" }
    expect seen.json_at("hand") == json.encode(hand.words().map(card => Text(card)))
    expect List.filled_by(seen.int_at("players.size"), at => seen.text_at("players.{at}.name"))
      == players
    expect person.get("{path}/trace").status() == if staff.has(person.name) { 200 } else { 403 }
    if person.name != class.dee.name { expect person.post("{path}/stop", "").status() == 403 }
  }

  for seat, (player, _) in seats {
    pass = answer(seat + 1, 0)
    for other in named.filter(it => it.name != player.name) {
      expect other.post("{path}/answers", pass).text_at("error") == "not_asked"
    }

    expect player.post("{path}/answers", pass).text_at("waiting_for.player")
      == players[(seat + 1) % players.size]
  }

  listed = class.ivy.get("/playtests?limit=1")
  expect [listed.text_at("items.0.designer"), listed.text_at("items.0.instructor")] == staff
  expect class.dee.post("{path}/stop", "").status() == 200
}

fn stacked_as_seen_by(person: TestClient, path: Str) -> List<Text> {
  seen = person.get(path)
  List.filled_by(seen.int_at("players.size"), seat => seen.json_at("players.{seat}.is_stacked"))
}

test "each player is dealt a hand, and the first is asked to play" with scenarios {
  with_server(() => {
    class = enroll()
    path = class.start("Spark Heal Doom", "")
    seen = class.ann.get(path)
    expect seen.json_at("hand") == `["Spark","Heal"]` and seen.int_at("players.1.hand_size") == 2
    expect seen.text_at("prompt.options.1.text") == "Play Spark"
    expect seen.int_at("players.0.counters.life") == 10

    expect class.ann.get("/playtests").json_at("items.0.waits_for_you") == "true"
    expect class.ivy.get("/playtests").json_at("items.0.waits_for_you") == "false"
    eve = sign_up("eve")
    for page in ["", "/design", "/log", "/trace"] { expect eve.get(path + page).status() == 404 }
  })
}

test "decks are shuffled" with scenarios {
  with_server(() => {
    class = enroll()
    hands = List.filled_by(8, _ => class.ann.get(class.start("", "")).json_at("hand"))
    expect Set.of(hands).size > 4
  })
}

test "a playtest needs real people, different players and decks of real cards" with scenarios {
  with_server(() => {
    class = enroll()
    expect class.post_playtest("Spark", "").text_at("field") == "players[0].deck"
    expect class.post_playtest("", "Spark Nonesuch").text_at("field") == "players[1].deck"
    expect Class { ..class, bo: class.ann }.post_playtest("", "").text_at("field")
      == "players[1].name"
    expect Class { ..class, ivy: anonymous() }.post_playtest("", "").text_at("field")
      == "instructor"
    expect Class { ..class, dee: class.ann }.post_playtest("", "").status() == 404
  })
}

test "four players each get their own cards and turn, and no other role" with scenarios {
  with_server(() => {
    class = enroll_for(skirmish())
    (cy, dan) = (sign_up("cy"), sign_up("dan"))
    expect_parts_as_named(
      class,
      [
        (class.ann, "Blast Blast"),
        (class.bo, "Spark Spark"),
        (cy, "Steal Steal"),
        (dan, "Fury Fury"),
      ],
      [class.ann, class.bo, cy, dan, class.dee, class.ivy],
    )
  })
}

// The designer and the instructor each take every seat, or none, and may be the same person.
test "at every table of 2 to 6, everyone has just the seat and role they were named for"
    with scenarios {
  set_time_limit(3m)
  count = each(2..=6)
  with_server(() => {
    people = sign_up_eight()
    seats = List.filled_by(count, seat => (people[seat], six_hands[seat]))
    for dee in people[..count + 1] {
      design = dee.post("/designs", skirmish().json()).text_at("id")
      for ivy in people[..count + 2] {
        class = Class { dee, ivy, ann: people[0], bo: people[1], design }
        expect_parts_as_named(class, seats, people)
      }
    }
  })
}

test "a designer who plays gets both kinds of prompt, and sees no other hand" with scenarios {
  with_server(() => {
    enrolled = enroll()
    class = Class { ..enrolled, ann: enrolled.dee }
    path = class.start("Spend Blank", "Doom Doom")
    paused = choose(class.dee, path, "Spend")
    expect paused.text_at("prompt.options.0.text") == "Stop at zero" and not paused.contains("Doom")
    expect choose(class.dee, path, "Stop at zero").text_at("prompt.options.1.text") == "Play Blank"
  })
}

test "everyone sees which decks were stacked, even after a restart" with scenarios {
  with_server(() => {
    class = enroll_for(skirmish())
    everyone = [class.ann, class.bo, class.dee, class.ivy]
    path = class.start("Steal Blast", "")
    for person in everyone { expect stacked_as_seen_by(person, path) == ["true", "false"] }

    kill()
    start([])
    for person in everyone { expect stacked_as_seen_by(person, path) == ["true", "false"] }
  })
}

test "at every table of 2 to 6, just the players who were given a deck are marked" with scenarios {
  with_server(() => {
    people = sign_up_eight()
    (dee, ivy) = (people[6], people[7])
    design = dee.post("/designs", skirmish().json()).text_at("id")
    class = Class { dee, ivy, ann: people[0], bo: people[1], design }
    for count in 2..=6 {
      for bits in 0..(1 << count) {
        given = List.filled_by(count, seat => (bits >> seat) % 2 == 1)
        seats =
          List.filled_by(count, at => (people[at], if given[at] { six_hands[at] } else { "" }))
        expect stacked_as_seen_by(ivy, class.start_table(seats)) == given.map(it => "{it}")
      }
    }
  })
}

test "a deck counts as stacked even if it's empty, or just what a shuffle gives" with scenarios {
  with_server(() => {
    one_card = enroll_for(Draft { cards: "Blank" })
    expect stacked_as_seen_by(one_card.ivy, one_card.start("", "Blank")) == ["false", "true"]
    expect stacked_as_seen_by(one_card.ivy, one_card.start(" ", "")) == ["true", "false"]
  })
}
