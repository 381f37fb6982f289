// Writes the model's inputs as the two files that the program reads.
import ./model { Clock, Day, Rule, Stage }
import ./notation { clock_text, degrees_text }

pub fn schedule_source(stages: [Stage], clock: Clock) -> Text {
  var text = ""
  for stage in stages {
    if stage.from is some(row) { text.add("from {clock.date(row)}\n") }
    for rule in stage.rules { text.add(rule_source(rule)) }
  }

  if clock is :changing(change, _) { "{text}timezone {change.zone}\n" } else { text }
}

fn rule_source(rule: Rule) -> Text {
  anchor = match rule.anchor {
    :clock => clock_text(rule.time)
    :before_sunrise => "sunrise - {rule.time}m"
    :after_sunrise => "sunrise + {rule.time}m"
    :before_sunset => "sunset - {rule.time}m"
    :after_sunset => "sunset + {rule.time}m"
  }

  var limits = ""
  if rule.not_before is some(time) { limits.add(" not before {clock_text(time)}") }
  if rule.not_after is some(time) { limits.add(" not after {clock_text(time)}") }

  "at {anchor}{limits} ramp to {degrees_text(rule.target)} over {rule.ramp}m\n"
}

pub fn table_source(days: [Day], clock: Clock) -> Text {
  var text = "date,sunrise,sunset\n"
  for index, day in days {
    text.add("{clock.date(index)},{sun_text(day.sunrise)},{sun_text(day.sunset)}\n")
  }

  text
}

fn sun_text(time: Int?) -> Text {
  if time is some(minutes) { clock_text(minutes) } else { "none" }
}
