// The cards that tests play with.

pub const one_phase = `"phases":[{"name":"main","plays":9}]`

// A design with the cards that `names` mentions, in which each player has 10 life. `more` is its
// other members.
pub fn design(names: Str, more: Str) -> Text {
  cards = all.filter(card => names.words().any(name => card.starts_with(`{"name":"` + name + `"`)))
  head = `{"name":"Test","counters":[{"name":"life","start":10,"ends_at":0},{"name":"gold"}],`
  head + `"cards":[` + cards.join(",") + "]," + more + "}"
}

const all: List<Str> = [
  `{"name":"Blank"}`,
  `{"name":"Idol","triggers":[{"when":{"event":"cancel","who":"you"},"effect":{"do":"draw"}}]}`,
  `{"name":"Spark","effects":[{"do":"lose","counter":"life","amount":2,"who":"chosen_opponent"}]}`,
  `{"name":"Heal","effects":[{"do":"gain","counter":"life","who":"chosen_player"}]}`,
  `{"name":"Study","effects":[{"do":"draw","amount":2},{"do":"discard"}]}`,
  `{"name":"Rob","effects":[{"do":"discard","amount":2,"who":"chosen_opponent"}]}`,
  `{"name":"Smash","effects":[{"do":"destroy"}]}`,
  `{"name":"Doom","effects":[{"do":"lose","counter":"life","amount":10},{"do":"draw"}]}`,
  `{"name":"Deny","is_response":true,"effects":[{"do":"cancel"}]}`,
  `{"name":"Salve","is_response":true,"effects":[{"do":"gain","counter":"life","amount":3}]}`,
  `{"name":"Spend","effects":[{"do":"gain","counter":"gold"},{"do":"lose","counter":"gold","amount":3}]}`,
  `{"name":"Leech","triggers":[{"when":{"event":"lose"},"effect":{"do":"gain","counter":"life","of_event":{}}}]}`,
  `{"name":"Toll","triggers":[{"when":{"event":"lose"},"effect":{"do":"gain","counter":"gold"}}]}`,
  `{"name":"Mine","triggers":[{"when":{"event":"phase","who":"you"},"effect":{"do":"gain","counter":"gold"}}]}`,
  `{"name":"Trap","triggers":[{"when":{"event":"play"},"effect":{"do":"gain","counter":"gold","who":"chosen_player"}}]}`,
  `{"name":"Ebb","triggers":[{"when":{"event":"gain","counter":"life"},"effect":{"do":"lose","counter":"life","who":"that_player"}}]}`,
  `{"name":"Flow","triggers":[{"when":{"event":"lose","counter":"life"},"effect":{"do":"gain","counter":"life","who":"that_player"}}]}`,
  `{"name":"Coin","effects":[{"do":"gain","counter":"gold"}]}`,
  `{"name":"Greed","triggers":[{"when":{"event":"gain"},"effect":{"do":"gain","counter":"gold"}}]}`,
  `{"name":"Boom","triggers":[{"when":{"event":"gain"},"effect":{"do":"gain","counter":"gold","of_event":{"times":100}}}]}`,
  `{"name":"Seesaw","effects":[{"do":"gain","counter":"gold"},{"do":"lose","counter":"gold"},{"do":"gain","counter":"gold"}]}`,
  `{"name":"Echo","triggers":[{"when":{"event":"cancel"},"effect":{"do":"cancel"}},{"when":{"event":"cancel"},"effect":{"do":"draw"}}]}`,
  `{"name":"Fizzle","effects":[{"do":"cancel"},{"do":"draw"}]}`,
  `{"name":"Double","replacements":[{"when":{"event":"lose"},"instead":{"do":"lose","counter":"life","who":"that_player","of_event":{"times":2}}}]}`,
  `{"name":"Armor","replacements":[{"when":{"event":"lose"},"instead":{"do":"lose","counter":"life","who":"that_player","of_event":{"plus":-1}}}]}`,
  `{"name":"Ward","replacements":[{"when":{"event":"lose"},"priority":1}]}`,
  `{"name":"Bless","replacements":[{"when":{"event":"lose"},"instead":{"do":"gain","counter":"life","who":"that_player"}}]}`,
  `{"name":"Curse","replacements":[{"when":{"event":"gain"},"instead":{"do":"lose","counter":"life","who":"that_player"}}]}`,
  `{"name":"Gamble","replacements":[{"when":{"event":"lose"}},{"when":{"event":"lose"},"instead":{"do":"gain","counter":"gold"}}]}`,
  `{"name":"Rooted","replacements":[{"when":{"event":"destroy","who":"you"}}]}`,
]
