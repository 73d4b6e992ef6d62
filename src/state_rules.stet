// Each of the rules that `State.rules` holds a change to. `user` is whoever made the change.
part of state

fn changes_only_own_designs(before: State, after: State, user: Text) -> Bool {
  after.designs.all_changes(before.designs, ((owner, _), _, _) => owner == user)
    and after.designs.all_new_values(before.designs, row => row.owner, id => id == user)
}

fn keeps_setups(before: State, after: State) -> Bool {
  after.playtests.all_old_rows(before.playtests, _ => false)
    and after.roles.all_changes(before.roles, ((_, id), _, _) => not before.playtests.has(id))
}

fn changes_only_own_games(before: State, after: State, user: Text) -> Bool {
  after.games.all_changes(before.games, (id, _, _) => after.roles.has((user, id)))
}

fn only_adds_to_log(before: State, after: State) -> Bool {
  after.log.all_old_rows(before.log, _ => false)
}

fn only_adds_to_trace(before: State, after: State) -> Bool {
  after.rulings.all_old_rows(before.rulings, _ => false)
    and after.decisions.all_old_rows(before.decisions, _ => false)
}

fn decides_only_own_rulings(before: State, after: State, user: Text) -> Bool {
  after.decisions.all_changes(before.decisions, (key, _, _) => {
    before.rulings.has(key) and after.roles.get((user, key.0)) is some(role) and role.is_designer
  })
}

// A game whose prompt has moved on from a pause got its answer.
fn traces_every_ruling(before: State, after: State) -> Bool {
  after.games.all_changes(before.games, (id, was, now) => {
    reader = private_rows.read_as(id)
    board = now?.read(reader)?.board else return false
    is_paused = board.stage is :asking(:designer(_))
    was_decided = was?.read(reader)?.board is some(earlier)
      and earlier.stage is :asking(:designer(_))
      and earlier.prompt != board.prompt
    (not is_paused or after.rulings.has((id, board.prompt)))
      and (not was_decided or after.decisions.has((id, board.prompt - 1)))
  })
}

// A total that's already over the allowance may stay there, or shrink.
fn fits_allowance(before: State, after: State) -> Bool {
  after.stored_bytes.all_changes(before.stored_bytes, (_, was, now) => {
    (now else 0) <= max(was else 0, allowance.max_bytes)
  })
}

// Every answer moves the prompt on, so a game that's over at the same prompt was stopped.
fn stops_a_game(before: State, after: State) -> Bool {
  var is_stop = false
  each_change(before.games, after.games, (id, was, now) => {
    reader = private_rows.read_as(id)
    board = now?.read(reader)?.board else return
    if board.stage is :over(_) and was?.read(reader)?.board.prompt == board.prompt {
      is_stop = true
    }
  })

  is_stop
}
