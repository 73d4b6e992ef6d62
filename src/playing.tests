// Helpers for tests that play a game by the words of its prompts.
import json
import ./choices { Choice }
import ./design { Design }
import ./drafts { Draft }
import ./game { EntryKind, Question, Role, Setup }
import ./referee { Referee }
import ./view
import ./wording

pub const names: List<Text> = ["ann", "bo", "cy", "di", "ed", "flo"]

// Starts a game in which each player holds the cards that are named for them, as in "Spark Spark".
// Any cards after a "/" are their deck. The design has one copy of each, after the draft's own.
pub fn deal(held: [Str], draft: Draft = Draft {}) -> Referee {
  named = "{draft.cards} {held.join(" ")}".replace("/", " ")
  cards = Set.of(named.words().map(name => Text(name))).keys().join(" ")
  var design = json.decode_strict<Design>(Draft { ..draft, cards }.json())
  design.check()
  design.starting_hand = held[0].cut('/').0.words().count()
  decks = held.map(list => list.replace("/", " ").words().map(name => {
    Size(design.cards.find_where(card => card.name == name) else panic("no card is named {name}"))
  }))

  referee.start(Setup { design, players: copy names[..held.size] }, decks)
}

fn open_question(duel: Referee) -> Question {
  :asking(question) = duel.board.stage else panic("the game is over")
  question
}

pub fn role_asked(duel: Referee) -> Role {
  match open_question(duel) {
    :player(seat, _) => Role { seat }
    :designer(_) => Role { is_designer: true }
  }
}

// Says who is asked for what, as in "ann: play".
pub fn asked(duel: Referee) -> Text {
  if duel.board.stage is :over(why) { return "over: {why}" }
  match open_question(duel) {
    :player(seat, ask) => "{names[seat]}: {ask.kind()}"
    :designer(issue) => "designer: {issue.name}"
  }
}

pub fn offered(duel: Referee) -> List<Choice> {
  :asking(question) = duel.board.stage else return []
  hand = if question is :player(seat, _) { duel.piles.hand(seat) } else { [] }
  choices.list(duel.setup, duel.board, question, hand)
}

pub fn give(edit duel: Referee, choice: Choice) {
  at = offered(duel).find(choice) else panic("that choice isn't offered")
  duel.answer(role_asked(duel), duel.board.prompt, at)
}

pub fn options(duel: Referee) -> List<Text> {
  offered(duel).map(choice => wording.choice(duel.setup, duel.board, choice))
}

// Gives each answer in turn, by choosing the first option that contains it.
pub fn say(edit duel: Referee, answers: [Str]) {
  for answer in answers {
    texts = options(duel)
    choice = texts.find_where(option => option.contains(answer))
      else panic("{asked(duel)} offers {texts}, and not {answer}")
    duel.answer(role_asked(duel), duel.board.prompt, choice)
  }
}

pub fn logged(duel: Referee, kind: EntryKind) -> List<Text> {
  duel.log.filter(entry => entry.kind == kind).map(entry => entry.text)
}

// The numbers of the effects that the table shows as pending, as in "ann's #3 (Spark): …".
pub fn pending(duel: Referee) -> List<Int> {
  view.of(duel.setup, duel.game(), Role {}).pending.map(text => {
    text.cut('#').1?.cut(' ').0.to_int() else panic("{text} has no number")
  })
}

pub fn life(duel: Referee) -> List<Int> { duel.board.players.map(player => player.counters[0]) }

pub fn gold(duel: Referee) -> List<Int> { duel.board.players.map(player => player.counters[1]) }
