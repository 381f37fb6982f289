// How tests write times and temperatures. These are kept apart from the program's own ways of
// writing them, so that one slip can't change both.

// Writes minutes after midnight as HH:MM, or as H:MM if `hour_width` is 1.
pub fn clock_text(minutes: Int, hour_width: Size = 2) -> Text {
  "{(minutes / 60).zero_pad(hour_width)}:{(minutes % 60).zero_pad(2)}"
}

pub fn degrees_text(hundredths: Int) -> Text {
  sign = if hundredths < 0 { "-" } else { "" }
  "{sign}{hundredths.abs() / 100}.{(hundredths.abs() % 100).zero_pad(2)}"
}
