import server/store

// Visits each row that a change added, edited or removed, with its key, old value and new value.
// The store has no loop over those, but `all_changes` makes one when its test is always true.
pub fn each_change<K: store.SavedKey, V: Copy + Owned + Equal>(
  before: store.Table<K, V>,
  after: store.Table<K, V>,
  visit: fn(K, V?, V?),
) {
  _ = after.all_changes(before, (key, was, now) => {
    visit(key, was, now)
    true
  })
}
