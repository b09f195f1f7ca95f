// Decides whether each trace is printed in full, printed as a reference, or hidden by a search.
//
// `Folder.judge`'s claims carry the rules for verdicts, labels and counts. ledger.stet's
// `labels_tell_failures_apart` adds that different root types never share a label, and
// filter.stet's `full_print_comes_first` that every reference has a full print to point to.
import ./identity { Rules, identify }
import ./ledger { Identity, Ledger, Tally, label_after }
import ./reading { Piece }
import ./search { Search, is_shown }

pub type Verdict =
  | ordinary
  | full(label: Int)
  | reference(Tally)
  | hidden_line
  | hidden_trace(label: Int)

pub fn Verdict.label(self) -> Int? {
  match self {
    :ordinary | :hidden_line => none
    :full(label) | :hidden_trace(label) => label
    :reference(tally) => tally.label
  }
}

// The identity of each trace among the pieces.
pub spec fn identities(pieces: [Piece], rules: Rules) -> [Identity] {
  pieces.flat_map(piece => if piece.trace is some(trace) { [identify(trace, rules)] } else { [] })
}

// The same for just those that the search shows.
pub spec fn shown_identities(pieces: [Piece], rules: Rules, search: Search) -> [Identity] {
  pieces.flat_map(piece => if piece.trace is some(trace) and is_shown(piece, search) {
    [identify(trace, rules)]
  } else {
    []
  })
}

// Without a search, every trace is shown, so only a failure's very first is printed in full.
pub proof fn all_are_shown(pieces: [Piece], rules: Rules, search: Search) {
  require search.texts.is_empty()
  claim shown_identities(pieces, rules, search) == identities(pieces, rules)
}

// How many traces have had each verdict.
pub data Totals { full: Int = 0, references: Int = 0, hidden: Int = 0 }

pub type Folder {
  pub readonly rules: Rules,
  pub readonly search: Search,
  // It has the hidden traces too, so a search changes no label and no count.
  pub readonly ledger: Ledger,
  pub readonly totals: Totals = Totals {},
  // Whether each failure has been printed in full, in the order of their labels.
  is_printed: List<Bool> = [],
  // Each piece that has had a verdict.
  pub readonly pieces: ProofOnly<List<Piece>> = proof_only([]),
}
  // Full prints, references and hidden traces add up to the traces that were read.
  claim @ledger.seen == identities(@pieces, @rules)
  claim @totals.full + @totals.references + @totals.hidden == @ledger.traces

  // `is_printed` marks just the failures that have been shown.
  claim @is_printed.size == @ledger.tallies.size
  claim every identity: Identity {
    shown_identities(@pieces, @rules, @search).has(identity)
      == (@ledger.tallies.get(identity) is some(tally) and @is_printed[tally.label - 1])
  }

pub spec fn Folder.has_settings_of(self, other: Folder) -> Bool {
  @rules == other.rules and @search == other.search
}

pub fn Folder.new(rules: Rules, search: Search = Search.everything()) -> Folder {
  claim result.rules == rules and result.search == search and result.pieces.is_empty()

  Folder { rules, search, ledger: Ledger.new() }
}

pub fn Folder.judge(edit self, piece: Piece) -> Verdict {
  claim @pieces == old @pieces + [piece] and @has_settings_of(old self)

  // A piece is hidden exactly if the search doesn't show it.
  claim (result is :hidden_line | :hidden_trace(_)) == not is_shown(piece, @search)

  // A trace's label and count are those that all the traces before it give it. A failure is printed
  // in full just once, the first time that it's shown.
  claim if piece.trace is some(trace) {
    seen = identities(old @pieces, @rules)
    shown = shown_identities(old @pieces, @rules, @search)
    identity = identify(trace, @rules)
    match result {
      :full(label) => not shown.has(identity) and label == label_after(seen, identity)
      :reference(tally) => shown.has(identity)
        and tally.label == label_after(seen, identity)
        and tally.count == seen.count_of(identity) + 1
      :hidden_trace(label) => label == label_after(seen, identity)
      :ordinary | :hidden_line => false
    }
  }

  // Each trace is counted once, under its verdict. Nothing else is.
  claim (result is :ordinary | :hidden_line) == (piece.trace is none)
  claim @totals.full == old @totals.full + Int(result is :full(_))
  claim @totals.references == old @totals.references + Int(result is :reference(_))
  claim @totals.hidden == old @totals.hidden + Int(result is :hidden_trace(_))

  @pieces = proof_only(@pieces + [piece])
  is_wanted = @search.shows(piece)
  trace = piece.trace else return if is_wanted { :ordinary } else { :hidden_line }
  tally = @ledger.record(identify(trace, @rules))
  if tally.count == 1 { @is_printed.push(false) }

  if not is_wanted {
    @totals.hidden += 1
    return :hidden_trace(tally.label)
  }

  if @is_printed[tally.label - 1] {
    @totals.references += 1
    return :reference(tally)
  }

  @totals.full += 1
  @is_printed[tally.label - 1] = true
  :full(tally.label)
}
