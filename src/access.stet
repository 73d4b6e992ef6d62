// Who may see and do what. Handlers look inside rows only through these functions.
import error
import server/http { SignedIn }
import server/private_rows { Private, Reader }
import ./design { Design }
import ./game { Game, Role }
import ./state { Playtest, State }

// Returns none unless the design is the caller's own.
pub fn read_design(caller: SignedIn<Text>, stored: Private<Design>) -> Design? {
  claim if result is not none { stored.owner == caller.id }

  stored.read(private_rows.read_as(caller.id))
}

// Someone who has a part in a playtest.
pub check Viewer { reader: Reader, pub readonly role: Role }

// Anyone else gets 404, as if the playtest didn't exist.
pub fn viewer_for(state: State, caller: SignedIn<Text>, id: Str) -> Viewer {
  claim if succeeds {
    state.roles.get((caller.id, result.reader.owner)) == result.role
  }

  role = error.found(state.roles.get((caller.id, id)))
  Viewer { reader: private_rows.read_as(id), role }
}

pub fn Viewer.id(self) -> Str { @reader.owner }

pub fn Viewer.must_be_designer(self) {
  if not @role.is_designer {
    fail error.forbidden("only the designer may", code: "not_designer")
  }
}

pub fn Viewer.must_see_trace(self) {
  if not (@role.is_instructor or @role.is_designer) {
    fail error.forbidden("only the instructor and the designer may", code: "not_instructor")
  }
}

// Opens one of this playtest's rows.
pub fn Viewer.open<T>(self, stored: Private<T>) -> read T {
  stored.read(@reader) else panic("a playtest's rows are stored under its id")
}

pub fn Viewer.playtest(self, state: State) -> Playtest {
  @open(state.playtests.get(@id()) else panic("a role is saved with its playtest"))
}

pub fn Viewer.game(self, state: State) -> Game {
  @open(state.games.get(@id()) else panic("a role is saved with its game"))
}
