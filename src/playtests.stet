// The routes by which people follow a playtest and answer its prompts.
part proofs/playtests

import error
import json { Json }
import server/http { Request, Response, SignedIn }
import server/private_rows { Private }
import server/store
import server/verbs { Verbs }
import ./access { Viewer }
import ./design { Design }
import ./game { Entry, EntryKind, Game }
import ./idempotency { without_key }
import ./piles { Piles }
import ./paging { Listing, Wanted }
import ./referee { Referee, Refusal }
import ./state { database, Note, State }
import ./trace
import ./view { View }

pub fn add_routes(edit router: http.Router<Text>) {
  router.read("GET /playtests", list)
  router.read("GET /playtests/:id", show)
  router.read("GET /playtests/:id/design", show_design)
  router.read("GET /playtests/:id/log", show_log)
  router.write("POST /playtests/:id/stop", stop)

  // One answer may apply 1,000 replacements in each phase, and a game can't go on unless it ends.
  router.with(http.Options { cpu: 5s }, group => group.write("POST /playtests/:id/answers", answer))
}

// Saves what the referee has done.
pub fn save(edit state: State, id: Str, done: Referee, now: Moment) {
  state.games.put(id, Private(id, done.game()))
  add_to_log(edit state.log, id, done.log)
  trace.add_if_paused(edit state, id, done.setup, done.board, now)
}

fn add_to_log(edit log: store.Table<(Text, Int), Private<Entry>>, id: Str, entries: [Entry]) {
  written = log.count_under(id)
  for at, entry in entries { log.insert((id, written + at + 1), Private(id, entry)) }
}

data Summary is Json {
  id: Text,
  name: Text,
  designer: Text,
  instructor: Text,
  players: List<Text>,
  rulings_needed: Int,
  is_over: Bool,
  waits_for_you: Bool,
}

// Lists the playtests that the caller has a part in, newest first.
fn list(caller: SignedIn<Text>, request: Request, wanted: Wanted) -> Listing<Summary> {
  database.read(request, state => {
    rows = state.roles.all().under(caller.id).reversed()
    paging.listing(rows.page(wanted.from, wanted.limit, ((_, id), _) => {
      viewer = access.viewer_for(state, caller, id)
      (playtest, stage) = (viewer.playtest(state), viewer.game(state).board.stage)
      Summary {
        id,
        name: playtest.setup.design.name,
        designer: playtest.designer,
        instructor: playtest.instructor,
        players: playtest.setup.players,
        rulings_needed: state.rulings.count_under(id),
        is_over: stage is :over(_),
        waits_for_you: stage is :asking(question) and question.is_for(viewer.role),
      }
    }))
  })
}

fn show(caller: SignedIn<Text>, request: Request, id: Str) -> View {
  database.read(request, state => view_for(state, caller, id))
}

fn view_for(state: State, caller: SignedIn<Text>, id: Str) -> View {
  viewer = access.viewer_for(state, caller, id)
  view.of(viewer.playtest(state).setup, viewer.game(state), viewer.role)
}

// The design as it was when the playtest began.
fn show_design(caller: SignedIn<Text>, request: Request, id: Str) -> Design {
  database.read(request, state => access.viewer_for(state, caller, id).playtest(state).setup.design)
}

data Line is Json { number: Int, turn: Int, phase: Text, kind: EntryKind, effect: Int?, text: Text }

fn show_log(caller: SignedIn<Text>, request: Request, id: Str, wanted: Wanted) -> Listing<Line> {
  database.read(request, state => log_for(state, caller, id, wanted))
}

fn log_for(state: State, caller: SignedIn<Text>, id: Str, wanted: Wanted) -> Listing<Line> {
  viewer = access.viewer_for(state, caller, id)
  rows = state.log.all().under(id)
  paging.listing(rows.page(wanted.from, wanted.limit, ((_, number), stored) => {
    Entry { turn, phase, kind, effect, text } = viewer.open(stored)
    Line { number, turn, phase, kind, effect, text }
  }))
}

// With a ruling, `note` tells the instructor why.
data Answer is Json { prompt: Int, choice: Int, note: Note = "" }

fn answer(caller: SignedIn<Text>, request: Request, id: Str, given: Answer) -> Response {
  database.write(request, without_key(caller), (state, tx) => {
    viewer = access.viewer_for(state, caller, id)
    var playing = resume(state, viewer)
    before = copy playing.board
    playing.answer(viewer.role, given.prompt, given.choice) catch e { fail refused(e) }
    check_room(state, id)
    trace.add_decision(edit state, id, playing.setup, before, given.choice, given.note, tx.now)
    save(edit state, id, playing, tx.now)
    http.json_of(200, view.of(playing.setup, playing.game(), viewer.role))
  })
}

fn stop(caller: SignedIn<Text>, request: Request, id: Str) -> Response {
  database.write(request, without_key(caller), (state, tx) => {
    viewer = access.viewer_for(state, caller, id)
    viewer.must_be_designer()
    tx.allow_when_full()
    var playing = resume(state, viewer)
    playing.stop() catch e { fail refused(e) }
    save(edit state, id, playing, tx.now)
    http.json_of(200, view.of(playing.setup, playing.game(), viewer.role))
  })
}

fn resume(state: State, viewer: Viewer) -> Referee {
  referee.resume(viewer.playtest(state).setup, viewer.game(state))
}

const max_log_size = 50_000

// This isn't a rule of the store, since a playtest that's full can still be stopped.
fn check_room(state: State, id: Str) {
  if state.log.count_under(id) >= max_log_size {
    fail error.conflict("this playtest's log is full, so it can only be stopped", code: "log_full")
  }
}

fn refused(why: Refusal) -> error.Error {
  match why {
    :game_over => error.conflict("the game is over", code: "game_over")
    :stale_prompt => error.conflict("that isn't the open prompt", code: "stale_prompt")
    :not_asked => error.forbidden("this prompt is for someone else", code: "not_asked")
    :no_such_choice => error.bad_request("the prompt has no such choice", code: "no_such_choice")
  }
}
