// What the readers of the schedule and of the sun table have in common.

// Something wrong with a file. `line` is none if no single line is to blame.
pub data Mistake { line: Size?, message: Text }

pub fn unexpected(line: Size, wanted: Str, found: Str) -> Mistake {
  shown = if found.is_empty() { "nothing" } else { "\"{found}\"" }
  Mistake { line, message: "expected {wanted}, but found {shown}" }
}

pub fn decode(contents: [u8]) -> Str {
  claim succeeds == is_utf8(contents)
  claim if succeeds { result.bytes == contents }

  if contents.utf8() is some(text) { return text }
  offset = contents.find_invalid_utf8() else panic("it isn't UTF-8")
  line = 1 + contents[..offset].count(byte => byte == '\n')
  fail Mistake { line, message: "this line isn't UTF-8 text. Save the file as UTF-8" }
}
