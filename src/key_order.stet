// A lemma for the functions that walk a table. None of this is built.

// A walk gives a table's keys in order. So if it has just the wanted ones, it's the same list as
// all of the keys, filtered, which is how facts.stet defines one.
pub proof fn walk_is_filter<K: Exact + Ordered + Copy, V>(
  walked: [K],
  entries: [(K, V)],
  is_wanted: fn(K) -> Bool,
) {
  spec keys = entries.map(entry => entry.0)

  require keys.strictly_sorted((a, b) => a < b), walked.strictly_sorted((a, b) => a < b)
  require every key in walked { keys.has(key) and is_wanted(key) }
  require every key in keys {
    if is_wanted(key) { walked.has(key) }
  }

  claim identical(walked, keys.filter(is_wanted))

  same_members_sorted(walked, keys.filter(is_wanted), (a, b) => a < b)
}
