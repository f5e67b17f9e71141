import ./helpers { Sent, model_commit, numbered_lift }

test "of copies in one batch, the first is saved and the others are its repeats or conflicts" {
  first = numbered_lift(7)
  heavier = Lift { ..first, load_kg: 8 }
  var register = Register.new()
  expect register.admit_batch([first, heavier, first, heavier])
    == Plan { new_lifts: [first], outcomes: [:saved(1), :conflict(1), :repeat(1), :conflict(1)] }
}

test "it agrees with a search of the whole log" (found: List<Sent>, batches: List<List<Sent>>) {
  var register = Register.new(), log = found.map(sent => sent.lift())
  for lift in log { register.add(lift) }
  for batch in batches {
    lifts = batch.map(sent => sent.lift())
    size_before = log.size
    outcomes = model_commit(edit log, lifts)
    expect register.admit_batch(lifts) == Plan { new_lifts: log[size_before..], outcomes }
  }
}
