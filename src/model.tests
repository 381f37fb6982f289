// A slow model of the program, written from README.md's words. It watches the clock
// to see when each rule is due, and then walks through the minutes. It shares no code with the
// program, and has its own list of clock changes. model_comparisons.tests compares the two.
import time as calendar
import ./notation { clock_text, degrees_text }

pub type Anchor = clock | before_sunrise | after_sunrise | before_sunset | after_sunset
pub type Hundredths = Int where -99_999 <= it <= 99_999

// `time` is the time on the clock, or else the size of the offset. All times are in minutes.
pub data Rule {
  anchor: Anchor,
  time: Int,
  target: Hundredths,
  ramp: Int,
  not_before: Int? = none,
  not_after: Int? = none,
}

// `from` is the table's row for the stage's date, and may be outside the table.
pub data Stage { from: Int?, rules: List<Rule> }
pub data Day { sunrise: Int?, sunset: Int? }

// Returns the rows below the headings, or none if the run is refused.
pub fn expected_rows(stages: [Stage], days: [Day], clock: Clock, step: Int?) -> List<Text>? {
  rules = stages.flat_map(stage => stage.rules)
  if rules.any(rule => rule.has_far_limit()) or has_wrong_sunset(days) { return none }
  if begins_before_first_stage(stages) { return none }

  due = starts(stages, days, clock)
  first = clock.wait_for(0)
  var last = (days.size + 1) * 1440
  while clock.shows(last) >= days.size * 1440 { last -= 1 }

  targets = rules.map(rule => Int(rule.target))
  var rows = List<Text>()
  var current: Move? = none
  for now in -9 * 1440..=max(first, last) {
    if due.get(now) is some(Start { rule, .. }) {
      from = current.map(move => move.value()) else rule.target
      current = Move { from, to: rule.target, length: rule.ramp, elapsed: 0 }
    }

    // A run is refused if no rule is in force at its first midnight.
    if now == first and current is none { return none }
    edit move = current else continue
    if first <= now <= last {
      shown = if step is some(size) {
        try in_steps(move.value(), size, targets)
      } else {
        move.value()
      }

      rows.push("{clock.label(now)},{degrees_text(shown)}")
    }

    move.elapsed += 1
  }

  rows
}

// Ramps

data Move { from: Int, to: Int, length: Int, elapsed: Int }

fn Move.value(self) -> Int {
  if @elapsed >= @length { return @to }
  exact = F64(@from * (@length - @elapsed) + @to * @elapsed) / F64(@length)
  (exact + 0.5).floor().to_int() else panic("it's a temperature")
}

// Order, ties and stages

fn stage_of(index: Int, stages: [Stage]) -> Int {
  stages.find_last_where(stage => stage.from is some(row) and row <= index) else 0
}

// Returns the rule that wins each minute in which any is due.
fn starts(stages: [Stage], days: [Day], clock: Clock) -> Map<Int, Start> {
  var winners = Map<Int, Start>()
  for number, stage in stages {
    for rule in stage.rules {
      for index in -7..days.size + 3 {
        if stage_of(index, stages) != number { continue }
        start = rule.start(index, days, clock) else continue
        if winners.get(start.now) is some(other) and other.time > start.time { continue }
        winners[start.now] = start
      }
    }
  }

  winners
}

fn begins_before_first_stage(stages: [Stage]) -> Bool { stages[0].from is some(row) and row > 0 }

// Anchors

// A time of day to wait for, and the real minutes to add to it.
fn Rule.due_on(self, day: Day) -> (Int, Int)? {
  match @anchor {
    :clock => (@time, 0)
    :before_sunrise => (try day.sunrise, -@time)
    :after_sunrise => (try day.sunrise, @time)
    :before_sunset => (try day.sunset, -@time)
    :after_sunset => (try day.sunset, @time)
  }
}

// `time` is what the clock shows as the rule starts, or else the skipped time that it was set for.
data Start { rule: Rule, now: Int, time: Int }

fn Rule.usual_start(self, index: Int, days: [Day], clock: Clock) -> Start? {
  row = if index < 0 { 0 } else if index >= days.size { days.size - 1 } else { index }
  (time_of_day, offset) = try @due_on(days[row])

  // The clock has a time on any date, but the sun's is only known on the table's.
  date = if @anchor is :clock { index } else { row }
  wait = offset + (index - date) * 1440
  now = clock.wait_for(date * 1440 + time_of_day) + wait
  time = if wait == 0 { date * 1440 + time_of_day } else { clock.shows(now) }
  Start { rule: self, now, time }
}

// Limits

// Looks further and further from the rule's start on a day from 06:00 to 18:00, later side first.
pub fn Rule.meaning_of(self, limit: Int) -> Int {
  typical = @typical_start()
  for distance in 0..=720 {
    for time in [typical + distance, typical - distance] {
      if time.floor_mod(1440) == limit { return time }
    }
  }

  panic("every time of day was tried")
}

pub fn Rule.typical_start(self) -> Int {
  (sun, offset) = @due_on(Day { sunrise: 360, sunset: 1080 }) else panic("that day has both")
  sun + offset
}

fn Rule.has_far_limit(self) -> Bool {
  [@not_before, @not_after].any(
    limit => limit is some(time) and (@meaning_of(time) - @typical_start()).abs() >= 360
  )
}

// When the rule starts for the day on row `index`, once it's kept within its limits.
fn Rule.start(self, index: Int, days: [Day], clock: Clock) -> Start? {
  earliest = @not_before.map(limit => index * 1440 + @meaning_of(limit))
  latest = @not_after.map(limit => index * 1440 + @meaning_of(limit))
  usual = @usual_start(index, days, clock) else {
    limit = latest else try earliest
    return Start { rule: self, now: clock.wait_for(limit), time: limit }
  }

  var now = usual.now, time = usual.time
  if earliest is some(limit) {
    (now, time) = (max(now, clock.wait_for(limit)), max(time, limit))
  }

  if latest is some(limit) {
    (now, time) = (min(now, clock.wait_for(limit)), min(time, limit))
  }

  is_jump = clock.shows(now) > clock.shows(now - 1) + 1
  Start { rule: self, now, time: if is_jump { time } else { clock.shows(now) } }
}

// Steps

// Looks further and further from the value, warmer side first, for a whole number of steps that's
// no hotter than some target and no colder than some target.
fn in_steps(value: Int, step: Int, targets: [Int]) -> Int? {
  for distance in 0..step {
    for near in [value + distance, value - distance] {
      if near % step != 0 { continue }
      if targets.any(target => near <= target) and targets.any(target => near >= target) {
        return near
      }
    }
  }

  none
}

// The sun table

fn has_wrong_sunset(days: [Day]) -> Bool {
  for row, day in days {
    sunset = day.sunset else continue
    if sunset < 600 { return true }
    if next_sunrise(days, row) is some(sunrise) and sunrise < sunset { return true }
  }

  false
}

// Counts from the midnight that begins the row.
pub fn next_sunrise(days: [Day], row: Int) -> Int? {
  next = days.get(row + 1) else days[row]
  1440 + try next.sunrise
}

// Daylight saving

// As it's about to show `time` on `date`, the clock moves by `shift`. Until then, it's `offset`
// ahead of UTC. All three are in minutes.
pub table Change     | zone: Str             | date: Str    | time: Int | offset: Int | shift: Int {
  spring             | "Europe/Amsterdam"    | "2027-03-28" | 120       | 60          | 60
  autumn             | "Europe/Amsterdam"    | "2027-10-31" | 180       | 120         | -60
  skips_midnight     | "America/Santiago"    | "2027-09-05" | 0         | -240        | 60
  repeats_midnight   | "America/Havana"      | "2027-11-07" | 60        | -240        | -60
  skips_last_hour    | "America/Nuuk"        | "2027-03-27" | 1380      | -120        | 60
  repeats_last_hour  | "America/Santiago"    | "2027-04-04" | 0         | -180        | -60
  skips_half_hour    | "Australia/Lord_Howe" | "2027-10-03" | 120       | 630         | 30
  back_over_midnight | "America/St_Johns"    | "2010-11-07" | 1         | -150        | -60
  skips_a_day        | "Pacific/Apia"        | "2011-12-30" | 0         | -600        | 1440
}

// `row` is the table's row for the date of the change, and may be outside the table.
pub type Clock = steady | changing(Change, row: Int)

// Both `now` and the result count from the table's first midnight, by the clock before its change.
fn Clock.shows(self, now: Int) -> Int {
  :changing(change, row) = self else return now
  if now < row * 1440 + change.time { now } else { now + change.shift }
}

pub fn Clock.date(self, index: Int) -> Text {
  (date, row) = match self {
    :steady => ("2027-12-30", 0)
    :changing(change, row) => (change.date, row)
  }

  "{calendar.Date.parse(date)?.plus_days(index - row) else panic("that's a date")}"
}

fn Clock.label(self, now: Int) -> Text {
  shown = @shows(now)
  local = "{@date(shown.floor_div(1440))} {clock_text(shown.floor_mod(1440))}"
  :changing(change, _) = self else return local
  offset = change.offset + shown - now
  if offset < 0 { "{local}-{clock_text(-offset)}" } else { "{local}+{clock_text(offset)}" }
}

fn Clock.wait_for(self, time: Int) -> Int {
  var now = time - 1440
  while @shows(now) < time { now += 1 }
  now
}
