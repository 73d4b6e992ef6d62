// Ways for a designer to use up her allowance, which flood.stet and stops.stet both need.
import /src/design { Card, Counter, Design, Effect, Pattern, Phase, Trigger }
import ./names { long_name }
import ./people { Person, Refused, Seat, Waiting }

pub const blank = Design { name: "Blank", phases: [Phase { name: "main", plays: 1 }] }

// Phases in which nobody plays, each with eight of this effect.
pub fn busy_phases(effect: Effect) -> List<Phase> {
  List.filled_by(11, at => Phase { name: long_name(at), effects: List.filled(8, effect) })
}

pub const long_log_hand = 22

// Once the hand has been played, each pass adds 2,000 lines to the log.
pub fn long_log() -> Design {
  gain = Effect { do: :gain, counter: long_name(0) }
  triggers = List.filled(4, Trigger { when: Pattern { event: :phase }, effect: gain })
  Design {
    name: "Log",
    phases: [Phase { name: "main", plays: long_log_hand }] + busy_phases(gain),
    counters: [Counter { name: long_name(0) }],
    cards: [Card { name: long_name(0), copies: long_log_hand, triggers }],
    starting_hand: long_log_hand,
  }
}

// Returns the id of a new playtest between its designer and Eve.
pub fn begin_with_eve(designer: Person, design_id: Str) -> Text {
  designer.begin(design_id, [Seat { name: designer.name }, Seat { name: "eve" }])
}

// Plays the first `cards` cards, and then takes each prompt's first option, until the log is full.
pub fn fill_log(designer: Person, eve: Person, id: Str, cards: Int) {
  var waiting = Waiting { player: designer.name, kind: "play" }, prompt = 1
  loop {
    person = if waiting.player == "eve" { eve } else { designer }
    note = if waiting.kind == "ruling" { "😀".repeat(2_000) } else { "" }
    seen = person.answer(id, prompt, if prompt <= cards { 1 } else { 0 }, note) catch refused {
      if refused.reply.contains("log_full") { return }
      fail refused
    }

    waiting = seen.waiting_for else panic("this game has no end")
    prompt += 1
  }
}

// Repeats these requests, and returns the refusal that ends them.
pub fn until_refused(send: fn() fails Refused) -> Refused {
  loop {
    send() catch refused { return refused }
  }
}

// Fills the logs of new playtests with Eve, and returns the refusal that ends it.
pub fn fill_logs(designer: Person, eve: Person) -> Refused {
  design_id = designer.save(long_log()) catch refused { return refused }
  until_refused(() => fill_log(designer, eve, begin_with_eve(designer, design_id), long_log_hand))
}
