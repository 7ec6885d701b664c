// What a walk over a table finds depends only on the rows in its range. The store doesn't say so
// itself, and the proofs about figures and secrets need it.

// Whether `found` has just the keys that are wanted, in order.
pub spec fn are_keys<K: Key + Ordered>(found: [K], is_wanted: fn(K) -> Bool) -> Bool {
  found.strictly_sorted((a, b) => a < b)
    and (every key in found { is_wanted(key) })
    and every key: K {
      if is_wanted(key) { found.has(key) }
    }
}

pub proof fn same_keys<K: Key + Ordered>(a: [K], b: [K], is_wanted: fn(K) -> Bool) {
  require are_keys(a, is_wanted), are_keys(b, is_wanted)
  claim identical(a, b)

  same_members_sorted(a, b, (x, y) => x < y)
}

// Whether `found` has just the rows whose keys are wanted, in the order of those keys.
pub spec fn are_rows<K: Key + Ordered, V>(
  found: [(K, V)],
  rows: SpecMap<K, V>,
  is_wanted: fn(K) -> Bool,
) -> Bool {
  found.strictly_sorted((a, b) => a.0 < b.0)
    and (every (key, row) in found { is_wanted(key) and identical(rows.get(key), some(row)) })
    and every key: K {
      if is_wanted(key) and rows.has(key) {
        any row in found { row.0 == key }
      }
    }
}

pub proof fn same_rows<K: Key + Ordered, V>(
  a: [(K, V)],
  b: [(K, V)],
  rows: SpecMap<K, V>,
  others: SpecMap<K, V>,
  is_wanted: fn(K) -> Bool,
) {
  require are_rows(a, rows, is_wanted), are_rows(b, others, is_wanted)
  require every key: K {
    if is_wanted(key) { identical(rows.get(key), others.get(key)) }
  }

  claim identical(a, b)

  same_members_sorted(a, b, (x, y) => x.0 < y.0)
}
