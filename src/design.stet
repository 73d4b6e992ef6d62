// A card game as its designer enters it.
import error { Sentence }
import json { Json }
import unicode

pub type Name = Text
  where 1 <= it.char_count() <= 60 and not unicode.trim(it).is_empty(), "needs 1 to 60 characters"

pub type Amount = Int where 0 <= it <= 1_000_000
pub type Plays = Int where 0 <= it <= 100

pub data Design is Json {
  name: Name,
  phases: List<Phase> where 1 <= it.size <= 12,
  counters: List<Counter> where it.size <= 16 = [],
}

// A part of each turn, in which the active player may play up to `plays` cards.
pub data Phase { name: Name, plays: Plays = 0 }

// A number that each player has, such as life. The game ends when anyone's reaches `ends_at`.
pub data Counter { name: Name, start: Amount = 0, ends_at: Amount? = none }

// Fails with 400, and the path of the field at fault, unless the design can be played.
pub fn Design.check(self) {
  check_unique("phases", @phases.map(phase => phase.name))
  check_unique("counters", @counters.map(counter => counter.name))

  // Otherwise turns would go by for ever, with nobody to ask.
  demand(@phases.any(phase => phase.plays > 0), "phases", "one phase has to allow plays")
  for at, counter in @counters {
    demand(counter.ends_at != counter.start, "counters[{at}].ends_at", "must differ from start")
  }
}

fn check_unique(path: Str, names: [Name]) {
  for at, name in names {
    demand(not names[..at].has(name), "{path}[{at}].name", "this name is used twice")
  }
}

fn demand(holds: Bool, path: Str, take reason: Sentence) {
  if not holds { fail error.with_field(error.bad_request(reason), path) }
}
