// Decides whether each trace is printed in full or as a reference.
import ./identity { Rules, identify }
import ./ledger { Ledger, Tally }
import ./reading { Piece }

pub type Verdict = ordinary | full(label: Int) | reference(Tally)

pub type Folder {
  rules: Rules,
  pub readonly ledger: Ledger,
  // The root type of each trace that has had the verdict `full`, in order.
  full_types: ProofOnly<List<List<u8>>>,
}
  claim @full_types.size == @ledger.tallies.size
  claim every identity, tally in @ledger.tallies {
    @full_types[tally.label - 1] == identity.root_type
  }

pub fn Folder.new(rules: Rules) -> Folder {
  Folder { rules, ledger: Ledger.new(), full_types: proof_only([]) }
}

pub fn Folder.judge(edit self, piece: Piece) -> Verdict {
  // Each trace gets either a full print or a reference, and is counted once. Nothing else is.
  claim (result == :ordinary) == (piece.trace is none)
  claim @ledger.traces == old @ledger.traces + if piece.trace is none { 0 } else { 1 }
  claim @ledger.repeats == old @ledger.repeats + if result is :reference(_) { 1 } else { 0 }

  // A failure is printed in full just once.
  claim if piece.trace is some(trace) {
    (result is :reference(_)) == (old @ledger).tallies.has(identify(trace, @rules))
      and @ledger.tallies.has(identify(trace, @rules))
  }

  claim every identity, _ in (old @ledger).tallies { @ledger.tallies.has(identity) }

  // Full traces are labeled 1, 2, 3 and so on.
  claim if result is :full(label) and piece.trace is some(trace) {
    @full_types == old @full_types + [trace.root().type_name] and label == @full_types.size
  } else {
    @full_types == old @full_types
  }

  // A reference points to an earlier full trace, whose root has the same type.
  claim if result is :reference(tally) and piece.trace is some(trace) {
    1 <= tally.label <= @full_types.size and @full_types[tally.label - 1] == trace.root().type_name
  }

  trace = piece.trace else return :ordinary
  tally = @ledger.record(identify(trace, @rules))
  if tally.count > 1 { return :reference(tally) }
  @full_types = proof_only(@full_types + [trace.root().type_name])
  :full(tally.label)
}
