fn lines_for(sent: [(CraneName, u64?)]) -> List<Text> {
  var survey = Survey.new(since: none)
  for (crane, number) in sent {
    survey.add(Lift { crane, number, load_kg: 5, at: Moment.epoch() })
  }

  survey.lines()
}

fn line_for(numbers: [u64]) -> Text { lines_for(numbers.map(number => ("T", number))).join("\n") }

test "two or more missing numbers in a row are a range" {
  expect line_for([1, 2, 6, 7, 9]) == "T,1,9,3-5 8"
  expect line_for([4, 1]) == "T,1,4,2-3"
  expect line_for([2, 1]) == "T,1,2,"
  expect line_for([0]) == "T,0,0,"
}

test "the largest numbers are like any others" {
  top = u64.max_value()
  expect line_for([top, 0]) == "T,0,{top},1-{top - 1}"
  expect line_for([top, top - 1, top - 3]) == "T,{top - 3},{top},{top - 2}"
}

test "cranes with numbered lifts are listed in the order of their names' bytes" {
  expect lines_for([
    ("É", 1),
    ("a", 1),
    ("T 2", 1),
    ("B", none),
    ("T 10", 1),
    ("T", 1),
    ("T", none),
  ]) == ["T,1,1,", "T 10,1,1,", "T 2,1,1,", "a,1,1,", "É,1,1,"]
}

// A slow model of a line, which tries each number in turn.
fn model_line(crane: Str, lowest: u64, highest: u64, numbers: [u64]) -> Text {
  var missing = ""
  for number in lowest..=highest {
    if numbers.has(number) { continue }
    if numbers.has(number - 1) {
      missing.add(" {number}")
    } else if numbers.has(number + 1) {
      missing.add("-{number}")
    }
  }

  "{crane},{lowest},{highest},{missing.trim()}"
}

test "a line agrees with trying each number in turn" (first: u8, others: List<u8>) {
  numbers = (others + [first]).map(number => u64(number))
  (some(lowest), some(highest)) = (numbers.min(), numbers.max()) else panic("it has `first`")
  expect line_for(numbers) == model_line("T", lowest, highest, numbers)
}

// These are so few that generated ones often tie. A tick is a microsecond, counted from 1970.
type Tick = Int where -3 <= it <= 3
type LowNumber = u64 where it <= 12

data Timed { is_crawler: Bool, number: LowNumber?, tick: Tick }

fn moment(tick: Int) -> Moment { Moment.epoch() + 1us * tick }

fn Timed.lift(self) -> Lift {
  Lift {
    crane: if @is_crawler { "C" } else { "T" },
    number: @number,
    load_kg: 5,
    at: moment(@tick),
  }
}

fn lines_since(since: Moment?, sent: [Timed]) -> List<Text> {
  var survey = Survey.new(since)
  for timed in sent { survey.add(timed.lift()) }
  survey.lines()
}

test "an earlier lift is never the lowest or the highest, and is never missing" {
  ticks: List<(LowNumber, Tick)> = [(1, -1), (3, 0), (5, -1), (8, 1), (10, -2)]
  sent = ticks.map(((number, tick)) => Timed { is_crawler: false, number, tick })
  expect lines_since(moment(0), sent) == ["T,3,8,4 6-7"]
  expect lines_since(moment(1), sent) == ["T,8,8,"]
  expect lines_since(moment(2), sent).is_empty()
}

test "a report since a time agrees with a slow model" (since: Tick, sent: List<Timed>) {
  var expected = List<Text>()
  for crane in ["C", "T"] {
    own = sent.filter(timed => timed.lift().crane == crane)
    recent = own.filter(timed => timed.tick >= since).filter_map(timed => timed.lift().number)
    (some(lowest), some(highest)) = (recent.min(), recent.max()) else continue
    expected.push(model_line(crane, lowest, highest, own.filter_map(timed => timed.lift().number)))
  }

  expect lines_since(moment(since), sent) == expected
}

test "a time before every lift gives the whole report" (sent: List<Timed>) {
  expect lines_since(moment(-4), sent) == lines_since(none, sent)
}
