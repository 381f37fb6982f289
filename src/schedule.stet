// The schedule language. Each line is blank, a rule, a stage or the zone. `#` begins a comment.
//
//   zone   = "timezone" name
//   stage  = "from" YYYY-MM-DD
//   rule   = "at" anchor "ramp" "to" temperature "over" span
//   anchor = H:MM | ("sunrise" | "sunset") [("+" | "-") span] limits
//   limits = ["not" "before" H:MM] ["not" "after" H:MM]
//   span   = 45m | 2h | 1h30m
import scan
import time
import unicode
import ./limit { Limit, Limits, TypicalStart }
import ./minutes { ClockTime, Span, hours_and_minutes, minutes_per_day, parse_time }
import ./ramp { Degrees, Temperature }
import ./reading { Mistake, unexpected }
import ./wall_clock { WallClock }

pub table SunEvent | typical_time: ClockTime {
  sunrise          | limit.typical_sunrise
  sunset           | limit.typical_sunset
}

pub type Offset = Int where -minutes_per_day <= it <= minutes_per_day
pub type Anchor = clock(ClockTime) | sun(SunEvent, Offset)

pub data Rule {
  line: Size,
  anchor: Anchor,
  limits: Limits = Limits {},
  target: Temperature,
  ramp: Span,
} where anchor is :sun(_, _) or (limits.not_before is none and limits.not_after is none)

// A `from` line. Its rules are those on the lines down to the next one.
pub data Stage { line: Size, date: time.Date }

// `rules` has every stage's rules. Any that stand above the first `from` have no entry in `stages`.
pub type Schedule {
  pub readonly rules: List<Rule>,
  pub readonly stages: List<Stage>,
  pub readonly clock: WallClock,
}
  // Ties go by line, so no two rules may share one.
  claim every i in 0..@rules.size {
    every j in i + 1..@rules.size { @rules[i].line < @rules[j].line }
  }
  claim every i in 0..@stages.size {
    every j in i + 1..@stages.size {
      @stages[i].line < @stages[j].line
        and @stages[i].date.day_number() < @stages[j].date.day_number()
    }
  }
  claim every rule in @rules {
    is_near(rule.limits.not_before, rule.anchor) and is_near(rule.limits.not_after, rule.anchor)
  }

// Whether the limit, if there is one, is less than 6 hours from where its rule would start if the
// sun rose at 06:00 and set at 18:00.
spec fn is_near(given: Limit?, anchor: Anchor) -> Bool {
  minutes = given else return true
  match anchor {
    :clock(_) => false
    :sun(:sunrise, offset) => (minutes - (6 * 60 + offset)).abs() < 6 * 60
    :sun(:sunset, offset) => (minutes - (18 * 60 + offset)).abs() < 6 * 60
  }
}

// Whether the day is before the date of each `from` below the rule, and not before that of any
// above it. A first `from` that has no rule above it covers earlier days too.
pub spec fn Schedule.is_in_stage(self, rule: Rule, day: Int) -> Bool {
  every i, stage in @stages {
    if rule.line < stage.line {
      day < stage.date.day_number()
    } else {
      stage.date.day_number() <= day or (i == 0 and @opens_with_from())
    }
  }
}

pub spec fn Schedule.opens_with_from(self) -> Bool {
  @stages.size > 0 and every rule in @rules { @stages[0].line <= rule.line }
}

// Returns the first stage, if no rule stands above it.
pub fn Schedule.opening_stage(self) -> Stage? {
  claim result == if @opens_with_from() { @stages.first() } else { none }

  first = try @stages.first()
  if @rules[0].line < first.line { none } else { first }
}

// Returns the rules of the stage that a day is in. `day` is a date's day number.
pub fn Schedule.rules_on(self, day: Int) -> [Rule] {
  claim every rule in result { @rules.has(rule) and @is_in_stage(rule, day) }
  claim every rule in @rules {
    if @is_in_stage(rule, day) { result.has(rule) }
  }

  var begun = @stages.partition_point(stage => stage.date.day_number() <= day)
  if begun == 0 and @opening_stage() is not none { begun = 1 }

  first = if begun == 0 { 0 } else { @rules_above(@stages[begun - 1]) }
  end = if begun == @stages.size { @rules.size } else { @rules_above(@stages[begun]) }
  @rules[first..end]
}

fn Schedule.rules_above(self, stage: Stage) -> Size {
  @rules.partition_point(rule => rule.line < stage.line)
}

// Whether a line has more than blanks before its comment.
spec fn has_code(line: Str) -> Bool { not line.cut('#').0.is_blank() }

pub fn parse(text: Str) -> Schedule {
  // No line is passed over. Each is blank, a comment, the zone, or the rule or stage that has its
  // number.
  spec lines = text.trim_prefix("\u{feff}").lines()
  claim if succeeds {
    lines.count(line => has_code(line))
      == result.rules.size + result.stages.size + if result.clock is :steady { 0 } else { 1 }
  }

  claim if succeeds {
    every rule in result.rules {
      1 <= rule.line <= lines.size and has_code(lines[rule.line - 1])
    }
  }

  claim if succeeds {
    every stage in result.stages {
      1 <= stage.line <= lines.size and has_code(lines[stage.line - 1])
    }
  }

  var rules = List<Rule>(), stages = List<Stage>(), clock = WallClock.steady
  for index, source in text.trim_prefix("\u{feff}").lines() {
    invariant lines[..index].count(line => has_code(line))
      == rules.size + stages.size + if clock is :steady { 0 } else { 1 }
    invariant every rule in rules { 1 <= rule.line <= index and has_code(lines[rule.line - 1]) }

    // An editor may show this as two lines, and a comment on the first would swallow the second.
    if unicode.trim(source).chars.filter_map(line_break_name).first() is some(name) {
      message = "expected lines that end in LF or CR LF, but found {name}"
      fail Mistake { line: index + 1, message }
    }

    (code, _) = source.cut('#')
    if code.is_blank() { continue }
    var line = Line { number: index + 1, scanner: scan.new(code) }
    match line.word() {
      "at" => rules.push(line.rule())
      "from" => {
        end_stage(stages, rules)
        stages.push(line.stage(stages.last()))
      }
      "timezone" if clock is :steady => clock = line.zone()
      "timezone" => fail line.mistake("the timezone was already given")
      other => fail unexpected(line.number, `"at", "from" or "timezone"`, other)
    }

    line.end()
  }

  end_stage(stages, rules)
  if rules.is_empty() {
    fail Mistake { line: none, message: "the schedule has no rules" }
  }

  Schedule { rules, stages, clock }
}

// Fails if no rule has been read since the last `from`.
fn end_stage(stages: [Stage], rules: [Rule]) {
  stage = stages.last() else return
  if rules.last() is some(rule) and rule.line > stage.line { return }
  fail Mistake { line: stage.line, message: "this stage has no rules" }
}

// The characters other than LF that Unicode counts as ending a line.
table line_break_name(char: Char) -> Str? {
  '\r'       => "CR alone"
  '\u{b}'    => "a vertical tab"
  '\u{c}'    => "a form feed"
  '\u{85}'   => "NEL (U+0085)"
  '\u{2028}' => "a line separator (U+2028)"
  '\u{2029}' => "a paragraph separator (U+2029)"
  else       => none
}

// The part of a line that's still to be read.
type Line { number: Size, scanner: scan.Scanner }

const blanks = ascii_set(" \t")
const blanks_and_signs = ascii_set(" \t+-")

fn Line.mistake(self, message: Str) -> Mistake { Mistake { line: @number, message } }

// Returns the next word, which is empty at the end of the line.
fn Line.word(edit self) -> Text {
  @scanner.skip_while(blanks)
  @scanner.eat_until_one_of(blanks)
}

// Reads the next word only if it's this one.
fn Line.eat(edit self, keyword: Str) -> Bool {
  var ahead = self
  if ahead.word() != keyword { return false }
  self = ahead
  true
}

fn Line.keyword(edit self, keyword: Str) {
  word = @word()
  if word != keyword { fail unexpected(@number, "\"{keyword}\"", word) }
}

fn Line.end(edit self) {
  word = @word()
  if not word.is_empty() { fail unexpected(@number, "the end of the line", word) }
}

fn Line.zone(edit self) -> WallClock {
  word = @word()
  WallClock.named(word) else fail unexpected(@number, "a zone such as Europe/Amsterdam", word)
}

fn Line.stage(edit self, previous: Stage?) -> Stage {
  word = @word()
  date = time.Date.parse(word) else fail unexpected(@number, "a date such as 2027-03-01", word)
  if previous is some(stage) and date <= stage.date {
    fail unexpected(@number, "a date after {stage.date}", word)
  }

  Stage { line: @number, date }
}

fn Line.rule(edit self) -> Rule {
  anchor = @anchor()
  limits = @limits(anchor)
  @keyword("ramp")
  @keyword("to")
  target = @temperature()
  @keyword("over")
  Rule { line: @number, anchor, limits, target, ramp: @span() }
}

fn Line.anchor(edit self) -> Anchor {
  @scanner.skip_while(blanks)
  start = @scanner.offset()

  // A sign ends the name too, so that `sunrise-1h` needs no spaces.
  name = @scanner.eat_until_one_of(blanks_and_signs)
  if SunEvent.from_name(name) is some(event) { return :sun(event, @offset()) }

  _ = @scanner.eat_until_one_of(blanks)
  word = @scanner.text_since(start)
  if parse_clock_time(word) is some(minutes) { return :clock(minutes) }
  fail unexpected(@number, "sunrise, sunset or a time from 00:00 to 23:59", word)
}

fn Line.offset(edit self) -> Offset {
  if @scanner.eat_token("+") { @span() } else if @scanner.eat_token("-") { -@span() } else { 0 }
}

fn Line.limits(edit self, anchor: Anchor) -> Limits {
  claim if succeeds {
    is_near(result.not_before, anchor) and is_near(result.not_after, anchor)
  }

  var not_before: Limit? = none, not_after: Limit? = none
  while @eat("not") {
    :sun(event, offset) = anchor else fail @mistake("only a sunrise or a sunset can have a limit")
    typical = event.typical_time + offset
    match @word() {
      "before" if not_before is not none => fail @mistake(`"not before" was already given`)
      "after" if not_after is not none => fail @mistake(`"not after" was already given`)
      "before" if not_after is not none => fail @mistake(`"not before" has to come first`)
      "before" => not_before = @limit_near(typical)
      "after" => not_after = @limit_near(typical)
      other => fail unexpected(@number, `"before" or "after"`, other)
    }
  }

  if not limit.are_in_order(not_before, not_after) {
    fail @mistake(
      `"not before" means a later time than "not after". Each means the time nearest to where `
        + "the rule would start if the sun rose at 06:00 and set at 18:00"
    )
  }

  Limits { not_before, not_after }
}

fn Line.limit_near(edit self, typical: TypicalStart) -> Limit {
  word = @word()
  minutes = parse_clock_time(word) else fail unexpected(@number, "a time from 00:00 to 23:59", word)
  if limit.near(typical, minutes) is some(found) { return found }

  (earliest, latest) = limit.range_around(typical)
  range = "{limit_text(earliest)} to {limit_text(latest)}"
  fail unexpected(@number, "a limit from {range} (use the 24-hour clock)", word)
}

fn limit_text(minutes: Limit) -> Text { hours_and_minutes(minutes.floor_mod(minutes_per_day)) }

fn Line.temperature(edit self) -> Temperature {
  word = @word()
  degrees = Degrees.read(word)
    else fail unexpected(@number, "a temperature such as 18.5, with at most two decimals", word)
  Temperature.of(degrees)
    else fail unexpected(@number, "a temperature from -999.99 to 999.99", word)
}

fn Line.span(edit self) -> Span {
  word = @word()
  parse_span(word) else fail unexpected(@number, "a duration up to 24h, such as 45m or 1h30m", word)
}

fn parse_clock_time(word: Str) -> ClockTime? { ClockTime.of(try parse_time(word)) }

fn parse_span(word: Str) -> Span? {
  (hours_text, after_hours) = word.cut('h')
  rest = after_hours else return parse_minutes(word)
  hours = try Span.of(try hours_text.parse_digits(10))
  minutes = if rest.is_empty() { 0 } else { try parse_minutes(rest) }
  Span.of(hours * 60 + minutes)
}

fn parse_minutes(word: Str) -> Span? {
  digits = try word.strip_suffix("m")
  Span.of(try digits.parse_digits(10))
}
