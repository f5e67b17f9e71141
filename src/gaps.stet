// Finds the numbers that are missing from each crane's lifts.
must only panic explicitly

import ./lifts { CraneName, Lift }

// A run of missing numbers, which includes both its ends.
data Gap { first: u64, last: u64 }

data Coverage { lowest: u64, highest: u64, gaps: List<Gap> }

fn coverage_of(numbers: [u64]) -> Coverage {
  proved require numbers.size > 0

  claim numbers.has(result.lowest) and numbers.has(result.highest)
  claim every number in numbers { result.lowest <= number <= result.highest }

  // A number is called missing just when it's between those two, and isn't there.
  claim every number: u64 {
    is_in_a_gap(number, result.gaps)
      == (result.lowest <= number <= result.highest and not numbers.has(number))
  }

  claim are_ascending_and_apart(result.gaps)

  sorted = numbers.sorted()
  Coverage { lowest: sorted[0], highest: sorted[sorted.size - 1], gaps: gaps_in(sorted) }
}

spec fn is_in_a_gap(number: Int, gaps: [Gap]) -> Bool {
  any gap in gaps { gap.first <= number <= gap.last }
}

spec fn are_ascending_and_apart(gaps: [Gap]) -> Bool {
  (every gap in gaps { gap.first <= gap.last })
    and every index in 1..gaps.size { gaps[index - 1].last + 1 < gaps[index].first }
}

fn gaps_in(sorted: [u64]) -> List<Gap> {
  proved require sorted.size > 0 and sorted.is_sorted()

  claim every number: u64 {
    is_in_a_gap(number, result)
      == (sorted[0] <= number <= sorted[sorted.size - 1] and not sorted.has(number))
  }

  claim are_ascending_and_apart(result)

  var gaps = List<Gap>()
  for index in 1..sorted.size {
    (below, above) = (sorted[index - 1], sorted[index])
    if above - below > 1 { gaps.push(Gap { first: below + 1, last: above - 1 }) }
  }

  gaps
}

fn Gap.text(self) -> Text {
  if @first == @last { "{@first}" } else { "{@first}-{@last}" }
}

// The numbers that each crane has used.
pub type Survey { by_crane: Map<CraneName, List<u64>> = Map() }
  claim every _, numbers in @by_crane { numbers.size > 0 }

pub fn Survey.new() -> Survey { Survey {} }

spec fn Survey.has(self, crane: CraneName, number: u64) -> Bool {
  @by_crane.get(crane) is some(numbers) and numbers.has(number)
}

pub fn Survey.add(edit self, lift: Lift) {
  claim every crane: CraneName {
    every number: u64 {
      @has(crane, number)
        == ((old self).has(crane, number) or (lift.crane == crane and lift.number == number))
    }
  }

  if lift.number is some(number) { @by_crane.get_or_insert(lift.crane, []).push(number) }
}

// Returns a line such as "Tower 1,1,9,3-5 8" for each crane, in the order of the names' bytes.
pub fn Survey.lines(self) -> List<Text> {
  @by_crane.keys().sorted().map(crane => {
    Coverage { lowest, highest, gaps } = coverage_of(@by_crane[crane])
    "{crane},{lowest},{highest},{gaps.map(gap => gap.text()).join(" ")}"
  })
}
