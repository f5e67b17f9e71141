// Remembers a log's numbered lifts, and tells a new lift from a repeat or a conflict. It's only in
// memory, and is filled from the file whenever the log is opened, so no crash can leave it stale.
must only panic explicitly

import ./history { Position }
import ./lifts { CraneName, Lift }

// What becomes of a lift, if its batch succeeds.
pub type Outcome =
  | saved(Position)
  | repeat(Position)    // The log has this very lift there.
  | conflict(Position)  // The log has a different lift there, with the same crane and number.

// The lifts that a batch adds to the log, and an outcome for each lift that was sent.
pub data Plan { new_lifts: List<Lift>, outcomes: List<Outcome> }

data Entry { position: Position, load_kg: u64, at: Moment }

pub spec fn share_a_number(lift: Lift, other: Lift) -> Bool {
  lift.number is not none and lift.number == other.number and lift.crane == other.crane
}

// Whether no lift before this position has the same crane and number as the one that's there.
pub spec fn is_first_at(log: [Lift], position: Int) -> Bool {
  1 <= position <= log.size
    and every index in 0..position - 1 { not share_a_number(log[index], log[position - 1]) }
}

// Whether this is the truth about the lift, in a log that has these lifts.
pub spec fn is_true_of(outcome: Outcome, lift: Lift, log: [Lift]) -> Bool {
  match outcome {
    :saved(position) => is_first_at(log, position) and log[position - 1] == lift
    :repeat(position) =>
      is_first_at(log, position) and log[position - 1] == lift and lift.number is not none
    :conflict(position) => is_first_at(log, position)
      and log[position - 1] != lift
      and share_a_number(log[position - 1], lift)
  }
}

// However much the log grows, every answer about one crane and number names the same position.
pub proof fn a_number_keeps_its_position(
  log: [Lift],
  added: [Lift],
  first: (Lift, Outcome),
  second: (Lift, Outcome),
) {
  require share_a_number(first.0, second.0)
  require is_true_of(first.1, first.0, log), is_true_of(second.1, second.0, log + added)

  claim first.1.position() == second.1.position()
}

spec fn Outcome.position(self) -> Int {
  match self {
    :saved(position) | :repeat(position) | :conflict(position) => position
  }
}

pub spec fn saved_positions(outcomes: [Outcome]) -> [Int] {
  last = outcomes.last() else return []
  earlier = saved_positions(outcomes[..outcomes.size - 1])
  if last is :saved(position) { earlier + [position] } else { earlier }
}

pub type Register {
  by_crane: Map<CraneName, Map<u64, Entry>> = Map(),
  pub readonly lift_count: Size = 0,
  pub readonly lifts: ProofOnly<List<Lift>> = proof_only([]),  // the log's, numbered or not
}
  claim @lift_count == @lifts.size

  // Every numbered lift has an entry, and each entry describes the first lift with its number.
  claim every index, lift in @lifts {
    if lift.number is some(number) {
      find(@by_crane, lift.crane, number) is some(entry) and entry.position <= index + 1
    }
  }

  claim every crane: CraneName {
    every number: u64 {
      if find(@by_crane, crane, number) is some(entry) {
        @lifts.get(entry.position - 1)
          == Lift { crane, number, load_kg: entry.load_kg, at: entry.at }
      }
    }
  }

fn find(by_crane: Map<CraneName, Map<u64, Entry>>, crane: CraneName, number: u64) -> Entry? {
  (try by_crane.get(crane)).get(number)
}

pub fn Register.new() -> Register {
  claim result.lift_count == 0

  Register {}
}

// Records the log's next lift.
pub fn Register.add(edit self, lift: Lift) {
  claim @lifts == old @lifts + [lift]

  @lift_count += 1
  @lifts = proof_only(@lifts + [lift])
  if lift.number is some(number) {
    entry = Entry { position: @lift_count, load_kg: lift.load_kg, at: lift.at }
    _ = @by_crane.get_or_insert(lift.crane, Map()).get_or_insert(number, entry)
  }
}

// Adds the lift, unless its crane and number are taken.
fn Register.admit(edit self, lift: Lift) -> Outcome {
  claim is_true_of(result, lift, @lifts)
  claim if result is :saved(position) {
    @lifts == old @lifts + [lift] and position == @lifts.size
  } else {
    @lifts == old @lifts
  }

  if lift.number is some(number) and find(@by_crane, lift.crane, number) is some(first) {
    is_same = first.load_kg == lift.load_kg and first.at == lift.at
    return if is_same { :repeat(first.position) } else { :conflict(first.position) }
  }

  @add(lift)
  :saved(@lift_count)
}

// Admits the lifts in order, so each is also compared with the earlier ones of its own batch.
pub fn Register.admit_batch(edit self, sent: List<Lift>) -> Plan {
  claim @lifts == old @lifts + result.new_lifts
  claim result.outcomes.size == sent.size
  claim every index, outcome in result.outcomes { is_true_of(outcome, sent[index], @lifts) }

  // The lifts that are saved get the next positions, in order, and nothing else is added.
  claim saved_positions(result.outcomes) == range_list(old @lift_count + 1, @lift_count + 1)

  // The harm: it never adds a second lift with the same crane and number.
  claim every position in old @lift_count + 1..=@lift_count { is_first_at(@lifts, position) }

  var new_lifts = List<Lift>(), outcomes = List<Outcome>()
  for lift in sent {
    outcome = @admit(lift)
    if outcome is :saved(_) { new_lifts.push(lift) }
    outcomes.push(outcome)
  }

  Plan { new_lifts, outcomes }
}
