// Decides whether each trace is printed in full or as a reference.
import ./identity { Rules, identify }
import ./ledger { Identity, Ledger, Tally, label_after }
import ./reading { Piece }

pub type Verdict = ordinary | full(label: Int) | reference(Tally)

pub fn Verdict.label(self) -> Int? {
  match self {
    :ordinary => none
    :full(label) => label
    :reference(tally) => tally.label
  }
}

// The identity of each trace among the pieces.
pub spec fn identities(pieces: [Piece], rules: Rules) -> [Identity] {
  pieces.flat_map(piece => if piece.trace is some(trace) { [identify(trace, rules)] } else { [] })
}

pub type Folder {
  pub readonly rules: Rules,
  pub readonly ledger: Ledger,
  // Each piece that has had a verdict.
  pub readonly pieces: ProofOnly<List<Piece>>,
  // The root type of each trace that has had the verdict `full`, in order.
  full_types: ProofOnly<List<List<u8>>>,
}
  claim @ledger.seen == identities(@pieces, @rules)
  claim @full_types.size == @ledger.tallies.size
  claim every identity, tally in @ledger.tallies {
    @full_types[tally.label - 1] == identity.root_type
  }

pub fn Folder.new(rules: Rules) -> Folder {
  claim result.rules == rules and result.pieces.is_empty()

  Folder { rules, ledger: Ledger.new(), pieces: proof_only([]), full_types: proof_only([]) }
}

pub fn Folder.judge(edit self, piece: Piece) -> Verdict {
  claim @pieces == old @pieces + [piece] and @rules == old @rules

  // A trace's label and count are those that the traces before it give it.
  claim if piece.trace is some(trace) {
    seen = identities(old @pieces, @rules)
    identity = identify(trace, @rules)
    match result {
      :full(label) => not seen.has(identity) and label == label_after(seen, identity)
      :reference(tally) => seen.has(identity)
        and tally.label == label_after(seen, identity)
        and tally.count == seen.count_of(identity) + 1
      :ordinary => false
    }
  }

  // Each trace gets either a full print or a reference, and is counted once. Nothing else is.
  claim (result == :ordinary) == (piece.trace is none)
  claim @ledger.traces == old @ledger.traces + if piece.trace is none { 0 } else { 1 }
  claim @ledger.repeats == old @ledger.repeats + if result is :reference(_) { 1 } else { 0 }

  // A failure is printed in full just once.
  claim if piece.trace is some(trace) {
    (result is :reference(_)) == (old @ledger).tallies.has(identify(trace, @rules))
      and @ledger.tallies.has(identify(trace, @rules))
  }

  claim every identity, _ in (old @ledger).tallies { @ledger.tallies.has(identity) }

  // Full traces are labeled 1, 2, 3 and so on.
  claim if result is :full(label) and piece.trace is some(trace) {
    @full_types == old @full_types + [trace.root().type_name] and label == @full_types.size
  } else {
    @full_types == old @full_types
  }

  // A reference points to an earlier full trace, whose root has the same type.
  claim if result is :reference(tally) and piece.trace is some(trace) {
    1 <= tally.label <= @full_types.size and @full_types[tally.label - 1] == trace.root().type_name
  }

  @pieces = proof_only(@pieces + [piece])
  trace = piece.trace else return :ordinary
  tally = @ledger.record(identify(trace, @rules))
  if tally.count > 1 { return :reference(tally) }
  @full_types = proof_only(@full_types + [trace.root().type_name])
  :full(tally.label)
}
