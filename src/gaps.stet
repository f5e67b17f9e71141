// Finds the numbers that are missing from each crane's lifts.
must only panic explicitly

import ./lifts { CraneName, Lift }

// A run of missing numbers, which includes both its ends.
data Gap { first: u64, last: u64 }

data Coverage { lowest: u64, highest: u64, gaps: List<Gap> }

// Times needn't follow numbers, so an earlier lift may fill a hole between two recent ones.
fn coverage_of(recent: [u64], earlier: [u64]) -> Coverage {
  proved require recent.size > 0

  claim recent.has(result.lowest) and recent.has(result.highest)
  claim every number in recent { result.lowest <= number <= result.highest }

  // A number is called missing just when it's between those two, and is in neither list.
  claim every number: u64 {
    is_in_a_gap(number, result.gaps)
      == (result.lowest <= number <= result.highest
        and not recent.has(number)
        and not earlier.has(number))
  }

  claim are_ascending_and_apart(result.gaps)

  (some(lowest), some(highest)) = (recent.min(), recent.max()) else panic("it isn't empty")
  var present = earlier.filter(number => lowest < number < highest)
  present.extend(recent)
  present.sort()
  Coverage { lowest, highest, gaps: gaps_in(present) }
}

spec fn is_in_a_gap(number: Int, gaps: [Gap]) -> Bool {
  any gap in gaps { gap.first <= number <= gap.last }
}

spec fn are_ascending_and_apart(gaps: [Gap]) -> Bool {
  (every gap in gaps { gap.first <= gap.last })
    and every index in 1..gaps.size { gaps[index - 1].last + 1 < gaps[index].first }
}

fn gaps_in(sorted: [u64]) -> List<Gap> {
  proved require sorted.size > 0 and sorted.is_sorted()

  claim every number: u64 {
    is_in_a_gap(number, result)
      == (sorted[0] <= number <= sorted[sorted.size - 1] and not sorted.has(number))
  }

  claim are_ascending_and_apart(result)

  var gaps = List<Gap>()
  for index in 1..sorted.size {
    (below, above) = (sorted[index - 1], sorted[index])
    if above - below > 1 { gaps.push(Gap { first: below + 1, last: above - 1 }) }
  }

  gaps
}

fn Gap.text(self) -> Text {
  if @first == @last { "{@first}" } else { "{@first}-{@last}" }
}

// The numbers that each crane has used.
type Numbers { by_crane: Map<CraneName, List<u64>> = Map() }
  claim every _, numbers in @by_crane { numbers.size > 0 }

spec fn Numbers.has(self, crane: CraneName, number: u64) -> Bool {
  @by_crane.get(crane) is some(numbers) and numbers.has(number)
}

fn Numbers.add(edit self, lift: Lift) {
  claim every crane: CraneName {
    every number: u64 {
      @has(crane, number)
        == ((old self).has(crane, number) or (lift.crane == crane and lift.number == number))
    }
  }

  if lift.number is some(number) { @by_crane.get_or_insert(lift.crane, []).push(number) }
}

// A lift is recent if its own time is `since` or later. With no `since`, every lift is.
pub type Survey { since: Moment?, recent: Numbers = Numbers {}, earlier: Numbers = Numbers {} }

pub fn Survey.new(since: Moment?) -> Survey {
  claim result.since == since
  claim result.recent.by_crane.is_empty() and result.earlier.by_crane.is_empty()

  Survey { since }
}

spec fn Survey.has(self, crane: CraneName, number: u64) -> Bool {
  @recent.has(crane, number) or @earlier.has(crane, number)
}

pub fn Survey.add(edit self, lift: Lift) {
  claim @since == old @since

  // The lift's number is counted, whatever its time.
  claim every crane: CraneName {
    every number: u64 {
      @has(crane, number)
        == ((old self).has(crane, number) or (lift.crane == crane and lift.number == number))
    }
  }

  // It's counted as recent just when the lift is.
  claim every crane: CraneName {
    every number: u64 {
      @recent.has(crane, number)
        == ((old @recent).has(crane, number)
          or (lift.crane == crane
            and lift.number == number
            and (if @since is some(since) { lift.at.micros() >= since.micros() } else { true })))
    }
  }

  if @since is some(since) and lift.at < since { @earlier.add(lift) } else { @recent.add(lift) }
}

// The cranes that get a line, in the order of their names' bytes.
fn Survey.cranes(self) -> List<CraneName> {
  claim every crane: CraneName {
    result.has(crane) == any number: u64 { @recent.has(crane, number) }
  }

  @recent.by_crane.keys().sorted()
}

fn Survey.coverage(self, crane: CraneName) -> Coverage {
  proved require @recent.by_crane.has(crane)

  claim @recent.has(crane, result.lowest) and @recent.has(crane, result.highest)
  claim every number: u64 {
    if @recent.has(crane, number) { result.lowest <= number <= result.highest }
  }

  // The harm: nobody is sent after a lift that was counted, and no hole between those two is
  // hidden.
  claim every number: u64 {
    is_in_a_gap(number, result.gaps)
      == (result.lowest <= number <= result.highest and not @has(crane, number))
  }

  coverage_of(@recent.by_crane[crane], @earlier.by_crane.get(crane) else [])
}

// Returns a line such as "Tower 1,1,9,3-5 8" for each crane that has a recent numbered lift.
pub fn Survey.lines(self) -> List<Text> {
  claim result.size == @cranes().size

  @cranes().map(crane => {
    Coverage { lowest, highest, gaps } = @coverage(crane)
    "{crane},{lowest},{highest},{gaps.map(gap => gap.text()).join(" ")}"
  })
}
