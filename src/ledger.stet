// Remembers which failures have been seen, and gives each one its label.

// What makes two traces the same failure. The root's type is a field of its own, so that no choice
// of frames can make up for a difference in it.
pub data Identity { root_type: List<u8>, origin: List<u8> }

// A failure's label, and how many of its traces there have been.
pub data Tally { label: Int, count: Int }

pub type Ledger {
  pub readonly tallies: Map<Identity, Tally> = Map(),
  pub readonly traces: Int = 0,
  pub readonly repeats: Int = 0,
}
  // Each trace was either the first of its failure or a repeat.
  claim @tallies.size + @repeats == @traces
  claim every _, tally in @tallies { 1 <= tally.label <= @tallies.size and tally.count >= 1 }

  // No two failures share a label.
  claim every one, first in @tallies {
    every other, second in @tallies {
      if first.label == second.label { one == other }
    }
  }

pub fn Ledger.new() -> Ledger { Ledger {} }

// Counts one more trace. A count of 1 in the result means that its failure is new.
pub fn Ledger.record(edit self, identity: Identity) -> Tally {
  claim @traces == old @traces + 1
  claim @tallies.get(identity) == result
  claim match (old @tallies).get(identity) {
    some(before) => result.label == before.label and result.count == before.count + 1
    none => result.label == (old @tallies).size + 1 and result.count == 1
  }

  claim every other: Identity {
    other == identity or @tallies.get(other) == (old @tallies).get(other)
  }

  @traces += 1
  if edit @tallies.get(identity) is some(tally) {
    tally.count += 1
    @repeats += 1
    return tally
  }

  first = Tally { label: @tallies.size + 1, count: 1 }
  @tallies[identity] = first
  first
}
