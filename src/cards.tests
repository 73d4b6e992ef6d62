// The cards that tests play with.

pub const one_phase = `"phases":[{"name":"main","plays":9}]`

// A design with all the cards, in which each player has 10 life. `more` is its other members.
pub fn design(more: Str) -> Text {
  head = `{"name":"Test","counters":[{"name":"life","start":10,"ends_at":0},{"name":"gold"}],`
  head + `"cards":[` + all.join(",") + "]," + more + "}"
}

const all: List<Str> = [
  `{"name":"Blank"}`,
  `{"name":"Idol","triggers":[{"when":{"event":"cancel","who":"you"},"effect":{"do":"draw"}}]}`,
  `{"name":"Spark","effects":[{"do":"lose","counter":"life","amount":2,"who":"chosen_opponent"}]}`,
  `{"name":"Heal","effects":[{"do":"gain","counter":"life","who":"chosen_player"}]}`,
  `{"name":"Study","effects":[{"do":"draw","amount":2},{"do":"discard"}]}`,
  `{"name":"Rob","effects":[{"do":"discard","amount":2,"who":"chosen_opponent"}]}`,
  `{"name":"Smash","effects":[{"do":"destroy"}]}`,
  `{"name":"Doom","effects":[{"do":"lose","counter":"life","amount":10},{"do":"draw"}]}`,
]
