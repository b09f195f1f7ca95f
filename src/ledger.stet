// Remembers which failures have been seen, and gives each one its label.
part proofs/ledger

// What makes two traces the same failure. The root's type is a field of its own, so that no choice
// of frames can make up for a difference in it.
pub data Identity { root_type: List<u8>, origin: List<u8> }

// A failure's label, and how many of its traces there have been.
pub data Tally { label: Int, count: Int }

// The failures among these traces, in the order that they were first seen.
pub spec fn distinct(seen: [Identity]) -> [Identity] {
  last = seen.last() else return []
  earlier = seen[..seen.size - 1]
  if earlier.has(last) { distinct(earlier) } else { distinct(earlier) + [last] }
}

// Labels count from 1 in that order, so a new failure gets the next one.
pub spec fn label_after(seen: [Identity], identity: Identity) -> Int {
  (distinct(seen).find(identity) else distinct(seen).size) + 1
}

// Two traces of a log have the same label exactly if they have the same root type and origin.
pub proof fn labels_tell_failures_apart(seen: [Identity], one: Size, other: Size) {
  require one < seen.size, other < seen.size
  claim (label_after(seen[..one], seen[one]) == label_after(seen[..other], seen[other]))
    == (seen[one].root_type == seen[other].root_type and seen[one].origin == seen[other].origin)

  // Each label is the failure's place among all of the log's failures.
  label_is_kept(seen, one)
  label_is_kept(seen, other)
  distinct_has(seen, seen[one])    // It does have a place there.
  distinct_has(seen, seen[other])  // The argument is the same for both.
}

pub type Ledger {
  pub readonly tallies: Map<Identity, Tally> = Map(),
  pub readonly traces: Int = 0,
  // The identity of each trace so far.
  pub readonly seen: ProofOnly<List<Identity>> = proof_only([]),
}
  claim @traces == @seen.size and @tallies.size == distinct(@seen).size
  claim every identity: Identity {
    match @tallies.get(identity) {
      some(tally) =>
        tally.count == @seen.count_of(identity) and tally.label == label_after(@seen, identity)
      none => not @seen.has(identity)
    }
  }

  claim every _, tally in @tallies { 1 <= tally.label <= @tallies.size and tally.count >= 1 }

  // No two failures share a label.
  claim every one, first in @tallies {
    every other, second in @tallies {
      if first.label == second.label { one == other }
    }
  }

pub fn Ledger.new() -> Ledger {
  claim result.seen.is_empty()

  Ledger {}
}

// Counts one more trace. A count of 1 in the result means that its failure is new.
pub fn Ledger.record(edit self, identity: Identity) -> Tally {
  claim @seen == old @seen + [identity]
  claim result.label == label_after(old @seen, identity)
  claim result.count == (old @seen).count_of(identity) + 1

  proof labels_last(@seen, identity)
  @seen = proof_only(@seen + [identity])
  @traces += 1
  if edit @tallies.get(identity) is some(tally) {
    tally.count += 1
    return tally
  }

  first = Tally { label: @tallies.size + 1, count: 1 }
  @tallies[identity] = first
  first
}
