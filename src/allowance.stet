// How much each designer has stored. Nothing can be deleted, and it's all kept in memory, so
// without a limit one account could leave no room for anyone else.
import json
import server/private_rows { Private }
import server/store
import ./chain { Chain }
import ./design { Design }
import ./game { Entry }
import ./row_changes { each_change }
import ./state { Ruling, State }

pub const max_bytes = 100_000_000

// A rule's message has to be a literal, so a test keeps it in step with the limit.
pub const used_up: Literal = "The designer has used up their allowance of 100 MB."
expect used_up.ends_with(" {max_bytes / 1_000_000} MB.")

// Roughly the memory that a row or a listed text takes, apart from its words.
const row_bytes = 200
const item_bytes = 40

// The most that the log's line for canceling an effect at a stop takes, apart from its source's
// name. That's a row, the name of a phase and a few words.
const cancel_bytes = row_bytes + 240 + 60

// The bytes that a change adds, under the owner of each row. They're negative if it frees some.
data Growth { by_designer: Map<Text, Int>, by_playtest: Map<Text, Int> }

// Adds what a change has stored to its designer's total, whoever made the change.
pub fn count_change(before: State, edit after: State) {
  var growth = growth_of_rows(before, after)
  recount_chains(before, edit after, edit growth.by_playtest)
  for id, bytes in growth.by_playtest {
    growth.by_designer.get_or_insert(designer_of(after, id), 0) += bytes
  }

  for designer, bytes in growth.by_designer { charge(edit after, designer, bytes) }
}

// Each of these rows has counted in full since it was saved, so a change adds its new size less its
// old one.
fn growth_of_rows(before: State, after: State) -> Growth {
  // A new table won't compile until it's listed here.
  State {
    designs,
    playtests,
    log,
    rulings,
    decisions,
    games: _,  // `recount_chains` counts these.
    roles: _,
    stored_bytes: _,
    chain_bytes: _,
  } = after

  var by_designer = Map<Text, Int>(), by_playtest = Map<Text, Int>()
  add_growth(edit by_designer, before.designs, designs, design_size)
  add_growth(edit by_playtest, before.playtests, playtests, it => design_size(it.setup.design))
  add_growth(edit by_playtest, before.log, log, entry_size)
  add_growth(edit by_playtest, before.rulings, rulings, ruling_size)
  add_growth(edit by_playtest, before.decisions, decisions, it => it.text.size + it.note.size)
  Growth { by_designer, by_playtest }
}

// Only a game's chain can be large. That's public, so no refusal depends on a hidden card.
//
// A game's old row doesn't show what it was charged, since older builds didn't count chains. So
// `chain_bytes` keeps that, and a chain gives back only what it took.
fn recount_chains(before: State, edit after: State, edit by_playtest: Map<Text, Int>) {
  var sizes = Map<Text, Int>()
  each_change(before.games, after.games, (id, _, now) => {
    if now is some(row) { sizes[id] = chain_size(open(row).board.chain) }
  })

  for id, size in sizes {
    by_playtest.get_or_insert(id, 0) += size - (before.chain_bytes.get(id) else 0)
    after.chain_bytes.put(id, size)
  }
}

fn designer_of(state: State, id: Text) -> Text {
  ((designer, _), _) =
    state.roles.find(it => it.designed, id) else panic("a playtest has a designer")
  designer
}

pub fn charge(edit state: State, designer: Str, bytes: Int) {
  state.stored_bytes.put(designer, (state.stored_bytes.get(designer) else 0) + bytes)
}

// Adds the bytes that a table has gained to `growth`, under each row's owner.
fn add_growth<K: store.SavedKey, T: Copy + Owned + Equal>(
  edit growth: Map<Text, Int>,
  before: store.Table<K, Private<T>>,
  after: store.Table<K, Private<T>>,
  size: fn(T) -> Int,
) {
  each_change(before, after, (_, was, now) => {
    if was is some(row) {
      growth.get_or_insert(row.owner, 0) -= row_bytes + size(open(row))
    }

    if now is some(row) {
      growth.get_or_insert(row.owner, 0) += row_bytes + size(open(row))
    }
  })
}

fn open<T>(row: Private<T>) -> read T {
  row.read(private_rows.read_as(row.owner)) else panic("a row's owner can read it")
}

// A design takes about twice as much memory as its JSON.
fn design_size(design: Design) -> Int { 2 * json.encode(design).size }

fn entry_size(entry: Entry) -> Int { entry.phase.size + entry.text.size }

// A stop can't be refused, so a pending effect also counts for the line that would cancel it.
fn chain_size(effects: Chain) -> Int {
  effects.links.sum(link => {
    (source, counter) = (link.effect.source.size, link.effect.action.counter?.size else 0)
    stop = if link.status is :ended(_) { 0 } else { cancel_bytes + source }
    row_bytes + source + counter + stop
  })
}

fn ruling_size(ruling: Ruling) -> Int {
  listed = (ruling.options + ruling.pending).sum(text => item_bytes + text.size)
  ruling.phase.size + ruling.question.size + listed
}
