// Returns the path of the field that a design is refused for, or none if it's accepted.
fn fault(members: Str) -> Text? {
  design = json.decode_strict<Design>(`{"name":"Duel",` + members + "}") catch e { return e.path }
  design.check() catch e { return error.field_of(e) }
  none
}

const main_phase = `"phases":[{"name":"main","plays":1}]`

test "a design needs a phase in which cards are played" {
  expect fault(main_phase) is none
  expect fault(`"phases":[]`) == "phases"
  expect fault(`"phases":[{"name":"upkeep"}]`) == "phases"
}

test "names are unique, and not blank" {
  expect fault(`"phases":[{"name":"a","plays":1},{"name":"a"}]`) == "phases[1].name"
  expect fault(`"phases":[{"name":" ","plays":1}]`) == "phases[0].name"
  expect fault(main_phase + `,"counters":[{"name":"a"},{"name":"a"}]`) == "counters[1].name"
}

test "a game can't be over before it starts" {
  expect fault(main_phase + `,"counters":[{"name":"life","ends_at":0}]`) == "counters[0].ends_at"
}
