// The cards that tests play with.

pub const one_phase = `"phases":[{"name":"main","plays":9}]`

// A design with the cards that `names` mentions, in which each player has 10 life. `more` is its
// other members.
pub fn design(names: Str, more: Str) -> Text {
  cards = all.filter(card => names.words().any(name => card.starts_with(`{"name":"` + name + `"`)))
  head = `{"name":"Test","counters":[{"name":"life","start":10,"ends_at":0},{"name":"gold"}],`
  head + `"cards":[` + cards.join(",") + "]," + more + "}"
}

const all: List<Str> = [
  `{"name":"Blank"}`,
  `{"name":"Idol","triggers":[{"when":{"event":"cancel","who":"you"},"effect":{"do":"draw"}}]}`,
  `{"name":"Spark","effects":[{"do":"lose","counter":"life","amount":2,"who":"chosen_opponent"}]}`,
  `{"name":"Heal","effects":[{"do":"gain","counter":"life","who":"chosen_player"}]}`,
  `{"name":"Study","effects":[{"do":"draw","amount":2},{"do":"discard"}]}`,
  `{"name":"Rob","effects":[{"do":"discard","amount":2,"who":"chosen_opponent"}]}`,
  `{"name":"Smash","effects":[{"do":"destroy"}]}`,
  `{"name":"Doom","effects":[{"do":"lose","counter":"life","amount":10},{"do":"draw"}]}`,
  `{"name":"Deny","is_response":true,"effects":[{"do":"cancel"}]}`,
  `{"name":"Salve","is_response":true,"effects":[{"do":"gain","counter":"life","amount":3}]}`,
  `{"name":"Spend","effects":[{"do":"gain","counter":"gold"},{"do":"lose","counter":"gold","amount":3}]}`,
]
