// What the readers of the schedule and of the sun table have in common.

// Something wrong with a file. `line` is none if no single line is to blame.
pub data Mistake { line: Size?, message: Text }

pub fn unexpected(line: Size, wanted: Str, found: Str) -> Mistake {
  shown = if found.is_empty() { "nothing" } else { "\"{found}\"" }
  Mistake { line, message: "expected {wanted}, but found {shown}" }
}

pub fn decode(contents: [u8]) -> Str {
  claim succeeds == is_utf8(contents)
  claim if succeeds { result.bytes == contents }

  if contents.utf8() is some(text) { return text }
  offset = contents.find_invalid_utf8() else panic("it isn't UTF-8")
  line = 1 + contents[..offset].count(byte => byte == '\n')
  fail Mistake { line, message: "this line isn't UTF-8 text. Save the file as UTF-8" }
}

// Reads H:MM or HH:MM as minutes after midnight. It's up to the caller how late that may be.
pub fn parse_time(text: Str) -> Size? {
  (hours_text, some(minutes_text)) = text.cut(':') else return none
  if hours_text.size > 2 or minutes_text.size != 2 { return none }
  hours = try hours_text.parse_digits(10)
  minutes = try minutes_text.parse_digits(10)
  if minutes < 60 { Int(hours) * 60 + Int(minutes) } else { none }
}

expect parse_time("00:00") == 0
expect parse_time("6:05") == 365
expect parse_time("24:03") == 1443

expect parse_time(each("", "6", "6:5", ":30", "06:60", "006:00", "06:00:00", "-1:00", "6pm"))
  is none
