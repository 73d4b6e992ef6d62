// The instructor's trace: every ruling that a playtest needed, and what the designer decided.
import error
import json { Json }
import server/http { Request, SignedIn }
import server/private_rows { Private }
import server/verbs { Verbs }
import ./access
import ./choices
import ./game { Board, Setup }
import ./issues { Issue }
import ./paging { Listing, Wanted }
import ./state { database, Decision, Note, Ruling, State }
import ./wording

pub fn add_routes(edit router: http.Router<Text>) { router.read("GET /playtests/:id/trace", show) }

// Call this once the log is saved. A ruling is on the trace as soon as it's needed, so it stays
// there even if the designer never makes it.
pub fn add_if_paused(edit state: State, id: Str, setup: Setup, board: Board, now: Moment) {
  :asking(:designer(issue)) = board.stage else return
  ruling = ruling_on(issue, setup, board, state.log.count_under(id), now)
  state.rulings.insert((id, board.prompt), Private(id, ruling))
}

fn ruling_on(issue: Issue, setup: Setup, board: Board, log_entry: Int, now: Moment) -> Ruling {
  offered = choices.list(setup, board, :designer(issue), [])
  Ruling {
    issue,
    turn: board.turn,
    phase: setup.phase(board).name,
    question: wording.issue(setup, board, issue),
    options: offered.first_items(wording.max_listed)
      .map(choice => wording.choice(setup, board, choice)),
    pending: board.pending()
      .first_items(wording.max_listed)
      .map(at => wording.effect(setup, board, at)),
    log_entry,
    asked_at: now,
  }
}

// Records the answer to a prompt, if it was a ruling. `board` is the game before the answer.
pub fn add_decision(
  edit state: State,
  id: Str,
  setup: Setup,
  board: Board,
  choice: Int,
  note: Note,
  now: Moment,
) {
  :asking(:designer(issue)) =
    board.stage else return error.check(note.is_empty(), "only a ruling takes a note")

  chosen = choices.list(setup, board, :designer(issue), [])[choice]
  decision = Decision { text: wording.choice(setup, board, chosen), note, at: now }
  state.decisions.insert((id, board.prompt), Private(id, decision))
}

pub data Traced is Json {
  prompt: Int,
  issue: Issue,
  turn: Int,
  phase: Text,
  question: Text,
  options: List<Text>,
  pending: List<Text>,
  log_entry: Int,
  asked_at: Moment,
  decision: Decided?,
}

pub data Decided { text: Text, note: Text, at: Moment }

fn show(caller: SignedIn<Text>, request: Request, id: Str, wanted: Wanted) -> Listing<Traced> {
  database.read(request, state => page_for(state, caller, id, wanted))
}

pub fn page_for(state: State, caller: SignedIn<Text>, id: Str, wanted: Wanted) -> Listing<Traced> {
  viewer = access.viewer_for(state, caller, id)
  viewer.must_see_trace()
  rows = state.rulings.all().under(id)
  paging.listing(rows.page(wanted.from, wanted.limit, (key, stored) => {
    decision = state.decisions.get(key).map(row => viewer.open(row))
    traced(key.1, viewer.open(stored), decision)
  }))
}

fn traced(prompt: Int, ruling: Ruling, made: Decision?) -> Traced {
  Ruling { issue, turn, phase, question, options, pending, log_entry, asked_at } = ruling
  decision = made.map(it => Decided { text: it.text, note: it.note, at: it.at })
  Traced { prompt, issue, turn, phase, question, options, pending, log_entry, asked_at, decision }
}
