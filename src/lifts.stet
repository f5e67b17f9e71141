// What a console records about a lift, and the line of text that stands for it.
import time

// A name has to fit in one field of one line, and be safe to show on a terminal.
pub type CraneName = Text where is_crane_name(it)

fn is_crane_name(name: Str) -> Bool {
  not name.is_empty() and name.chars.all(c => c != ',' and not c.is_unsafe_to_print())
}

pub data Lift {
  crane: CraneName,
  number: u64? = none,  // the console's own, which with the crane identifies the lift
  load_kg: u64,
  at: Moment,
}

pub table InvalidLift | message: LogLine {
  not_utf8            | "it isn't UTF-8"
  wrong_fields        | "expected CRANE,KILOGRAMS,TIME or CRANE,#NUMBER,KILOGRAMS,TIME"
  bad_crane           | "the crane's name is empty or has a control character"
  bad_number          | "the number isn't one from #0 to #18446744073709551615"
  bad_load            | "the load isn't a whole number of kilograms"
  bad_time            | "the time isn't like 2027-01-06T08:30:00Z"
}

// `time.parse` also takes a zone such as +05, which may be a +05:30 that was cut short.
pub fn parse_time(field: Str) -> Moment? {
  text = field.trim()
  if text.get(text.size - 3) is some('+' | '-') { return none }
  time.parse(text)
}

// Without a #, the extra field is likelier to come from a stray comma, as in a load of 2,500.
fn parse_number(field: Str) -> u64 {
  digits = field.strip_prefix("#") else fail InvalidLift.wrong_fields
  digits.to_u64() else fail InvalidLift.bad_number
}

// Drops the byte-order marks and spaces at the start of a line. Spreadsheets begin each file with
// such a mark, so in files that were joined, any line may have some.
pub fn trim_line_start(line: [u8]) -> [u8] {
  var rest = line.trim_start()
  while rest.strip_prefix("\u{feff}") is some(after) { rest = after.trim_start() }
  rest
}

// Reads a line such as "Tower 1,2500,2027-01-06T08:30:00Z", which may have a number such as "#42"
// as its second field.
pub fn Lift.parse(line: [u8]) -> Lift {
  text = line.utf8() else fail InvalidLift.not_utf8
  var fields = text.split(',').list()
  number: u64? = if fields.size == 4 { parse_number(fields.remove(1).trim()) } else { none }
  [crane, load, at] = fields else fail InvalidLift.wrong_fields
  Lift {
    crane: CraneName.of(copy crane.trim()) else fail InvalidLift.bad_crane,
    number,
    load_kg: load.trim().to_u64() else fail InvalidLift.bad_load,
    at: parse_time(at) else fail InvalidLift.bad_time,
  }
}

pub fn Lift.line(self) -> Text {
  match @number {
    some(number) => "{@crane},#{number},{@load_kg},{time.format(@at)}"
    none => "{@crane},{@load_kg},{time.format(@at)}"
  }
}

// The line that `append` and `read` print for a lift at this position in the log.
pub fn Lift.line_at(self, position: Int) -> Text { "{position},{@line()}" }
