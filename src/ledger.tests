fn identity(root_type: Str, origin: Str) -> Identity {
  Identity { root_type: root_type.bytes, origin: origin.bytes }
}

test "labels follow the order of first sightings, and counts go up" {
  var ledger = Ledger.new()
  expect ledger.record(identity("KeyError", "load")) == Tally { label: 1, count: 1 }
  expect ledger.record(identity("KeyError", "save")) == Tally { label: 2, count: 1 }
  expect ledger.record(identity("TypeError", "load")) == Tally { label: 3, count: 1 }
  expect ledger.record(identity("KeyError", "load")) == Tally { label: 1, count: 2 }
  expect ledger.traces == 4 and ledger.tallies.size == 3
}
