import time

fn clock_in(name: Str) -> WallClock { WallClock.named(name) else panic("that's a zone") }

fn minutes(text: Str) -> Int {
  (time.parse("{text}:00Z") else panic("that's a time")).seconds() / 60
}

test "a skipped time is reached as the clock jumps, and a repeated one the first time" {
  clock = clock_in("Europe/Amsterdam")
  (shown, utc) = each(
    ("2027-03-28T01:59", "2027-03-28T00:59"),
    ("2027-03-28T02:30", "2027-03-28T01:00"),
    ("2027-03-28T03:01", "2027-03-28T01:01"),
    ("2027-10-31T02:30", "2027-10-31T00:30"),
    ("2027-10-31T03:00", "2027-10-31T02:00"),
  )

  expect clock.reaches(Reading { minutes: minutes(shown) }) == minutes(utc)
}

test "reaches agrees with watching the clock, around the oddest changes" {
  (name, day) = each(
    ("America/Santiago", "2027-09-05"),     // It skips midnight.
    ("America/Santiago", "2027-04-04"),     // It repeats the day's last hour.
    ("Australia/Lord_Howe", "2027-10-03"),  // It skips half an hour.
    ("Pacific/Apia", "2011-12-30"),         // It skips the whole day.
    ("Africa/Monrovia", "1972-01-07"),      // Its offset had 30 seconds in it.
  )

  clock = clock_in(name)
  midnight = minutes("{day}T00:00")
  var minute = midnight - 3 * 1440
  for shown in midnight - 1440..midnight + 2 * 1440 {
    while clock.reading_at(minute).minutes < shown { minute += 1 }
    expect clock.reaches(Reading { minutes: shown }) == minute
  }
}
