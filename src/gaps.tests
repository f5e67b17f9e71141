fn lines_for(sent: [(CraneName, u64?)]) -> List<Text> {
  var survey = Survey.new()
  for (crane, number) in sent {
    survey.add(Lift { crane, number, load_kg: 5, at: Moment.epoch() })
  }

  survey.lines()
}

fn line_for(numbers: [u64]) -> Text { lines_for(numbers.map(number => ("T", number))).join("\n") }

test "two or more missing numbers in a row are a range" {
  expect line_for([1, 2, 6, 7, 9]) == "T,1,9,3-5 8"
  expect line_for([4, 1]) == "T,1,4,2-3"
  expect line_for([2, 1]) == "T,1,2,"
  expect line_for([0]) == "T,0,0,"
}

test "the largest numbers are like any others" {
  top = u64.max_value()
  expect line_for([top, 0]) == "T,0,{top},1-{top - 1}"
  expect line_for([top, top - 1, top - 3]) == "T,{top - 3},{top},{top - 2}"
}

test "cranes with numbered lifts are listed in the order of their names' bytes" {
  expect lines_for([
    ("É", 1),
    ("a", 1),
    ("T 2", 1),
    ("B", none),
    ("T 10", 1),
    ("T", 1),
    ("T", none),
  ]) == ["T,1,1,", "T 10,1,1,", "T 2,1,1,", "a,1,1,", "É,1,1,"]
}

test "a line agrees with trying each number in turn" (first: u8, others: List<u8>) {
  numbers = (others + [first]).map(number => u64(number))
  (some(lowest), some(highest)) = (numbers.min(), numbers.max()) else panic("it has `first`")
  var missing = ""
  for number in lowest..=highest {
    if numbers.has(number) { continue }
    if numbers.has(number - 1) {
      missing.add(" {number}")
    } else if numbers.has(number + 1) {
      missing.add("-{number}")
    }
  }

  expect line_for(numbers) == "T,{lowest},{highest},{missing.trim()}"
}
