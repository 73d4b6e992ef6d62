// The stored data, and the rules that every change to it has to pass.
part state_rules

import server/private_rows { Private }
import server/saved_state { Tx }
import server/store
import ./allowance
import ./design { Design }
import ./game { Entry, Game, Role, Setup }
import ./issues { Issue }
import ./row_changes { each_change }

// `setup` has its own copy of the design, so a revision doesn't change a game in play.
pub data Playtest { setup: Setup, designer: Text, instructor: Text }

// A ruling that was needed, as it was put to the designer.
pub data Ruling {
  issue: Issue,
  turn: Int,
  phase: Text,
  question: Text,
  options: List<Text>,
  pending: List<Text>,
  log_entry: Int,
  asked_at: Moment,
}

pub type Note = Text where it.char_count() <= 2_000

// `text` is the option that the designer chose.
pub data Decision { text: Text, note: Note, at: Moment }

// Both find a designer's roles: the first by the designer, and the second by the playtest.
pub data RoleIndexes { designer: store.Index<Text>, designed: store.Index<Text> }

pub RoleIndexes is store.Indexes<(Text, Text), Role> {
  fn add_keys(edit self, key: (Text, Text), role: Role) {
    if not role.is_designer { return }
    @designer.add(key.0)
    @designed.add_unique(key.1)
  }
}

// A design's owner is its designer, and every other private row's is its playtest.
pub type State {
  pub designs: store.Table<(Text, Text), Private<Design>> = store.Table(),  // by designer and id

  // By member and playtest.
  pub roles: store.Table<(Text, Text), Role, store.InMemory, RoleIndexes> = store.Table(),

  // By playtest.
  pub playtests: store.Table<Text, Private<Playtest>> = store.Table(),
  pub games: store.Table<Text, Private<Game>> = store.Table(),
  pub log: store.Table<(Text, Int), Private<Entry>> = store.Table(),

  // By playtest and prompt.
  pub rulings: store.Table<(Text, Int), Private<Ruling>> = store.Table(),
  pub decisions: store.Table<(Text, Int), Private<Decision>> = store.Table(),

  pub stored_bytes: store.Table<Text, Int> = store.Table(),  // by designer

  // How much of that is for each playtest's chain. One that was saved before chains were counted
  // has no row until its game changes.
  pub chain_bytes: store.Table<Text, Int> = store.Table(),
}

pub State is store.Tables

pub const database = saved_state.Database<State>.new()

pub State is saved_state.Stored {
  keeps_members = true

  fn add_to_change(before: State, edit after: State, edit _tx: Tx) {
    allowance.count_change(before, edit after)
  }

  // This names each rule, and state_rules.stet says what it tests.
  fn rules(before: State, after: State, edit tx: Tx) {
    // A new table won't compile until it's listed here, so decide whether it needs a rule.
    State {
      designs: _,
      roles: _,
      playtests: _,
      games: _,
      log: _,
      rulings: _,
      decisions: _,
      stored_bytes: _,
      chain_bytes: _,
    } = after

    only_own = changes_only_own_designs(before, after, tx.user_id)
    kept_only_own = tx.keeps_rule("a designer can change only their own designs", only_own)
    proved require kept_only_own

    tx.guard_rule(
      "a designer has at most 1,000 designs",
      after.designs.count_under(tx.user_id) <= 1_000,
      message: "You have too many designs.",
    )

    is_fixed = keeps_setups(before, after)
    kept_is_fixed = tx.keeps_rule("a playtest's design and people never change", is_fixed)
    proved require kept_is_fixed

    by_participant = changes_only_own_games(before, after, tx.user_id)
    tx.guard_rule("only someone in a playtest can change its game", by_participant)

    kept_log = tx.keeps_rule("the log is only added to", only_adds_to_log(before, after))
    proved require kept_log

    kept_trace = tx.keeps_rule("the trace is only added to", only_adds_to_trace(before, after))
    proved require kept_trace

    by_designer = decides_only_own_rulings(before, after, tx.user_id)
    tx.guard_rule("only the designer decides a ruling", by_designer)

    is_traced = traces_every_ruling(before, after)
    kept_is_traced = tx.keeps_rule("every pause and every decision is on the trace", is_traced)
    proved require kept_is_traced

    tx.guard_rule(
      "a designer has at most 1,000 playtests",
      after.roles.count_by(it => it.designer, tx.user_id) <= 1_000,
      message: "You have too many playtests.",
    )

    tx.guard_rule(
      "a designer stores no more than their allowance",
      fits_allowance(before, after) or stops_a_game(before, after),
      message: allowance.used_up,
    )
  }
}
