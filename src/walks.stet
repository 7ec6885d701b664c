// What a walk over a table finds depends only on the rows in its range. The store doesn't say so
// itself, and the proofs about figures and secrets need it.

// Whether `found` has just the keys that are wanted, in order.
pub spec fn are_keys<K: Key + Ordered>(found: [K], is_wanted: fn(K) -> Bool) -> Bool {
  found.strictly_sorted((a, b) => a < b)
    and (every key in found { is_wanted(key) })
    and every key: K {
      if is_wanted(key) { found.has(key) }
    }
}

pub proof fn same_keys<K: Key + Ordered>(a: [K], b: [K], is_wanted: fn(K) -> Bool) {
  require are_keys(a, is_wanted), are_keys(b, is_wanted)
  claim identical(a, b)

  same_members_sorted(a, b, (x, y) => x < y)
}
