part of ledger

proof fn distinct_has(seen: [Identity], identity: Identity) {
  decreases seen.size
  claim distinct(seen).has(identity) == seen.has(identity)

  if seen.size > 0 { distinct_has(seen[..seen.size - 1], identity) }
}

// One more trace changes no label.
pub proof fn labels_last(seen: [Identity], next: Identity) {
  claim distinct(seen + [next])
    == if seen.has(next) { distinct(seen) } else { distinct(seen) + [next] }
  claim seen.has(next) or label_after(seen, next) == distinct(seen).size + 1
  claim every identity: Identity {
    if seen.has(identity) or identity == next {
      label_after(seen + [next], identity) == label_after(seen, identity)
    }
  }
}

proof fn label_is_kept(seen: [Identity], at: Size) {
  require at < seen.size
  decreases seen.size
  claim label_after(seen[..at], seen[at]) == label_after(seen, seen[at])

  earlier = seen[..seen.size - 1]
  labels_last(earlier, seen[earlier.size])
  if at < earlier.size { label_is_kept(earlier, at) }
}
