# setpoints

This program works out what temperature your greenhouse should hold in each minute of the day. You
give it a schedule, with rules such as "start warming an hour before sunrise", and a table of your
sunrise and sunset times. It prints the temperature to hold, which is called the setpoint, for every
minute of every day in the table.

## A first run

This schedule is in examples/tomatoes.schedule. Each rule says when to start, what temperature to
move to, and how long to take over it.

    # Tomatoes, in °C
    at sunrise - 1h  ramp to 18.5 over 45m
    at 06:30         ramp to 21   over 30m
    at sunset + 30m  ramp to 17   over 2h
    at 23:00         ramp to 15.5 over 2h

This table of three days is in examples/sun.csv:

    date,sunrise,sunset
    2027-02-27,07:32,18:14
    2027-02-28,07:30,18:16
    2027-03-01,07:28,18:18

From this folder, build the program once, and then run it on the two files:

    stet release -o out/setpoints
    out/setpoints examples/tomatoes.schedule examples/sun.csv

It prints CSV, with a row for each minute. Here are a few of them:

    time,setpoint
    2027-02-27 00:00,16.25
    2027-02-27 00:01,16.24
    ...
    2027-02-27 06:30,15.50
    2027-02-27 06:31,15.68
    ...
    2027-02-27 12:00,18.50
    ...
    2027-03-01 12:00,21.00
    ...
    2027-03-01 23:59,16.26

At the first midnight, the house is still cooling from the evening before, and at 06:30 it starts to
warm. On 27 February, the sunrise's rule takes over two minutes later, so that day is held at 18.5.
By 1 March the sun rises earlier and its rule comes first, so the day is held at 21.

If either file has a mistake, the program says where it is, prints no setpoints and exits with 1.
Both files have to be UTF-8, and bytes that aren't are a mistake on the line of the first one. The
program exits with 2 for a wrong command line or a file that can't be read, and with 3 if output was
lost.

## What you can count on

Once the program has read your files, it's proved to start each rule on time, to take over from the
temperature reached so far, and to stay between your coldest target and your hottest. It's also
proved to print one row for every minute. That it reads your files as you meant them is mostly only
tested. [The last section](#whats-proved-and-whats-tested) has the full lists.

If your clock changes for daylight saving, or you have days with no sunrise or sunset, read
[Daylight saving](#daylight-saving) or [Near the poles](#near-the-poles) before you rely on it.

## The schedule

Each rule is a line, `at ANCHOR ramp to TEMPERATURE over DURATION`, and starts once a day. `#`
begins a comment. Limits and stages, below, say when a rule applies.

| Part | Written as |
|-|-|
| Anchor | A time from `00:00` to `23:59`, or `sunrise` or `sunset`, with `+ DURATION` or `- DURATION` if you like |
| Temperature | A number from `-999.99` to `999.99`, in whichever unit you use |
| Duration | `45m`, `2h` or `1h30m`, up to `24h` |

- **Order.** Rules start in the order in which their anchors fall, and an offset can carry one past
  midnight, either way. So two rules can swap places as the days lengthen, as in the example above.
  A limit can fix their order.
- **Ramps.** At its anchor, a rule takes over from the value reached so far, even in the middle of
  another ramp. It moves in a straight line, reaches its target after its whole duration, and holds
  it. Setpoints are rounded to the nearest hundredth, or to the warmer of two that are as near.
  `over 0m` asks for a jump.
- **Ties.** When rules start in the same minute, the one written last wins. The others do nothing.

## The sun table

The table is CSV, with a row for each day, in order and with no gaps. The `date`, `sunrise` and
`sunset` columns are found by their headings, and others are ignored. Semicolons or tabs may stand
for the commas.

Each row is one line, and so are the headings. A quoted cell may hold separators and doubled quotes.
One that isn't closed on its line, such as a ditto mark (`"`), is a mistake in any column.

Times are on the 24-hour clock, and a sunset earlier than `10:00`, such as `8:45`, is a mistake. A
12-hour table whose sunsets are all at 10 pm or later can't be told from a true one.

A sunset can't come after the next day's sunrise. So in the first example, `38:14` for `18:14` is
refused, but a smaller slip, such as `28:14`, can't be caught.

## One schedule for the whole year

A limit keeps a rule from following the sun too far, and a stage changes the rules on a date.
examples/year.schedule has both:

    # Seedlings
    at 06:00 ramp to 20 over 1h

    # Planted out
    from 2027-02-28
    at sunrise - 1h not after 05:45            ramp to 18.5 over 45m
    at 06:30                                   ramp to 21   over 30m
    at sunset not before 18:00 not after 21:00 ramp to 17   over 2h

Run it with `out/setpoints examples/year.schedule examples/sun.csv`. It holds 20 until 05:45 on 28
February. The first rule of the new stage starts then, and not at 06:30, so the day is held at 21.

**Limits.** A sunrise or sunset anchor, after any offset, may have `not before TIME`,
`not after TIME`, or both in that order. Times run from `00:00` to `23:59`.

- A rule that would start outside a limit starts at that limit instead, also beyond the table.
- A limit means the time nearest to where the rule would start if the sun rose at 06:00 and set at
  18:00. So `sunset + 3h not after 01:00` means the coming night, and
  `sunrise - 6h not before 23:00` the evening before.
- **Use the 24-hour clock.** A limit that's 6 hours or more from that start is a mistake, and the
  message gives the range. So `sunset` takes 12:01 to 23:59, and `sunset + 3h` takes 15:01 to 02:59.
  A slip that lands within the range can't be caught, such as `13:00` for `18:00`.
- It's a mistake to put a limit on a clock time, to repeat or misplace one, or to give a
  `not before` that means a later time than its `not after`. They may be equal.

**Stages.** A line such as `from 2027-02-28` begins a stage. Its rules, down to the next such line,
replace all earlier rules from that date on. Rules above the first `from` are the first stage.

- A rule belongs to the day whose clock time, sunrise or sunset it counts from, even if an offset or
  a limit carries its start into another stage's day.
- Nothing happens at a stage's first midnight. A ramp goes on, and a target is held, until the next
  rule starts. Ties between stages go by the usual rule.
- Days beyond the table take their stages by their own dates. A stage that the run never reaches is
  allowed, and is still checked for mistakes.
- If no rule stands above the first `from`, that stage also covers the week before the table. But a
  table that begins before its date is a mistake on that line.
- Each date has to exist and be later than the one before, and each stage needs a rule.

## Your controller's steps

If your controller only takes half degrees, say, give that as `--step`:

    out/setpoints --step 0.5 examples/tomatoes.schedule examples/sun.csv

The first example's output then begins:

    time,setpoint
    2027-02-27 00:00,16.50
    2027-02-27 00:01,16.00
    ...

- The step is a number from `0.01` to `10`, in the schedule's unit, written as a temperature is.
  Anything else is a wrong command line. Without the option, it's `0.01`, which changes nothing.
- Each setpoint is printed as the nearest multiple of the step, counting from zero. One that's
  exactly between two gets the warmer, so with `0.5`, 18.25 is 18.50 and -0.75 is -0.50.
- The step only changes what's printed. Rules still take over from the value in hundredths.
- **A step never takes you past your hottest target or your coldest.** If the nearest multiple
  would, the one on the other side is printed. So with `0.5`, a hottest target of 21.3 is held at
  21.00, and not 21.50. Every target in the schedule counts, whatever its stage.
- If no multiple lies from the coldest target to the hottest, as with 18.1 and 18.4 and a step of
  `0.5`, the program says so, prints no setpoints and exits with 1.

## The table's ends

The days before the table are taken to be like its first, and those after it like its last. The
schedule starts a week early, at the target of its earliest rule, so the first midnight carries on
from the evening before.

That evening is a guess, so two runs may not meet smoothly. To join them, give each table a few real
days more at both ends, and drop those rows. To change the rules on a date, use stages in one run.

The guess isn't checked, since the first row's sunset isn't compared with its own sunrise, unless
it's also the last row. So a table that begins with `00:30,24:40` and `00:50,24:20` is accepted. Its
guessed sunset, at 00:40, follows the first sunrise, and that day is held at the night's target.

## Daylight saving

If your clock changes, add a line such as `timezone Europe/Amsterdam`, and give the table in local
time. It's given once, on any line, and covers every stage. Without one, every day has 1,440
minutes. With one:

- Ramps and offsets count real minutes, and a day can have 23 or 25 hours.
- Each time is printed with its offset from UTC, as in `2027-10-31 02:00+01:00`.
- Beyond the table's ends, the sun rises and sets every 24 real hours, even if the clock changes.
- A rule whose time comes twice starts the first time. One whose time is skipped starts as the clock
  jumps. If that makes a tie, the later time wins, so that the rules keep their usual order.
- A limit falls in the real minute where a rule with that time would start. So a rule that's
  `not before 02:30` may start in the second pass of a repeated hour, when the clock shows 02:10
  again. In a tie at a jump, a limited rule's time is its usual one, kept within its limits.

**Name a place,** such as `America/New_York`. Other names may not mean what you'd expect: `EST` has
no daylight saving, and `Etc/GMT+1` is an hour behind UTC.

The dates of clock changes are built in, so a change in the law needs a newer build.

## Near the poles

Write a sunset after midnight as `24:03`, on the row of the day that it ends. One that's later than
the next row's sunrise is a mistake on the sunset's line. They're compared as written, in any zone,
and may be equal, as `24:40` and the next row's `00:40` are. The last row is compared with its own
sunrise, a day later. If either time is `none`, nothing is compared. Rules at an equal sunset and
sunrise are in a tie, so write the sunrise's rule last if it should win.

Write `none` on a day with no sunrise or no sunset. A rule that's tied to it then starts at its
`not after` time, or without one, at its `not before` time. With neither, it doesn't start that day.
If that leaves no rule in force at the first midnight, the program says so and stops.

**Give every sun rule a limit,** so that it starts every day. `none` doesn't tell polar day from
polar night, so a rule starts at the same limit in both. One with both limits starts at its
`not after` time, even under the midnight sun.

There's no way to write a sunrise before its own day's midnight, as can happen next to the polar
day. It can only go on the row before, and only if that row has no sunrise and no earlier sunset.

## What's proved, and what's tested

The proofs start from your step, schedule and table as the program has read them, and end with what
it prints. The reading itself is mostly only tested, as listed below. They hold for every schedule,
table, time zone and step, but only within one run: there may be a jump where two runs meet.

- **When rules start.** Each rule is due just once for each day of its stage. That's when the clock
  first reaches its anchor, plus any offset in real minutes, or at its limit if it would be outside
  it. On a day without its sunrise or sunset, it's due at its `not after` time, or without one, at
  its `not before` time, or with neither, not at all. Beyond the table's ends, a sun rule is due
  every 24 real hours, unless it's at a limit. A ramp starts whenever a rule is due, and at no other
  time. src/due.stet has the definitions.
- **Ties.** Of the rules that are due in one minute, the one written last sets the target and the
  duration. If they only share that minute because the clock jumped, the one with the latest time
  does.
- **Limits and stages.** No rule starts outside its limits, or for a day that isn't in its stage. An
  offset or a limit can still carry its start into another stage's day. A rule that has a limit is
  due once for every day of its stage, whatever the sun does.
- **A limit's range.** In an accepted schedule, every limit is less than 6 hours from where its rule
  would start if the sun rose at 06:00 and set at 18:00. The check of that range refuses no time
  within it, and never accepts both of two times that are 12 hours apart.
- **No jumps.** Each rule takes over from the value reached so far, from one stage to the next too.
  Unless an `over 0m` rule starts, the setpoint moves no more in a minute than its ramp needs to,
  rounded up to a hundredth. So without such a rule, it's never faster than your shortest ramp would
  be between your coldest target and your hottest.
- **Ramps.** One that's left alone stays within half a hundredth of a straight line, reaches its
  target on time and holds it until another rule is due.
- **The range.** The setpoint is never hotter than the hottest target, or colder than the coldest,
  with or without a step. Those are the targets of the whole schedule, and not of the day's stage.
- **Steps.** What's printed is a whole number of steps, and less than one step from the setpoint
  that you'd get without `--step`. It's the nearest multiple within the range above, or the warmer
  of two that are as near. A step of 0.01 changes nothing.
- **Steps and jumps.** "No jumps" and "Ramps" are about the setpoint before it's put in steps.
  What's printed never moves the opposite way. It moves a whole step or more at a time, but always
  less than one step further than that setpoint.
- **The rows.** A run that succeeds prints the headings, one row for each real minute in order, and
  nothing else. The rows run from the first minute of the table's first day to the last of its last,
  and each has the clock's date and time and that minute's setpoint, in steps.
- **Refusals.** No setpoint is printed until both files have been read and accepted. If the command
  line is right, the program exits with 0 only when it has printed every row. Two files that are
  each right by themselves are refused in just three cases:
  - The table begins before a `from` that has no rule above it.
  - No rule has started by the first midnight. That can't happen if the day before has a rule with a
    clock time.
  - No multiple of the step lies from the coldest target to the hottest.
- **The schedule's lines.** None is passed over, other than blanks and comments, and the rules and
  stages keep the order of their lines.
- **The table's lines.** An accepted table has as many days as it has lines, other than empty ones
  and the headings. That each day has its own line's date and times is only tested.
- **Sunsets.** In an accepted table, no row's sunset comes after the next row's sunrise, and the
  last row's is no more than a day after its own.

The proofs rely on Stet's libraries for dates, numbers and zones. They don't say that the program
finishes, or that it can't stop at one of the checks that it makes at run time, on a number's range
or an index. It would then exit with 101.

These are only tested:

- Reading the words of a rule and the rows of the table, accepting every file that's right, and
  finding each mistake and its line. Every time and duration is tried, and so are tables with
  generated extra columns and open quotes, and files with six kinds of invalid UTF-8.
- Reading a `from` line's date.
- That a rule gets the limits that you wrote, and the range that a message gives. Every time is
  tried on six anchors.
- Reading `--step`, its default, and refusing a wrong one before either file is read.
- That a comment ends where an editor shows its line to end. Every character is tried.
- That a wrong command line doesn't exit with 0, and which exit code each failure gets.
- That a value exactly between two hundredths is rounded to the warmer.
- That a zone's name gives the right clock changes, for a few zones.

The tests also compare the whole output with a separate, slow model, on a steady clock and around
nine kinds of clock change, with and without limits and stages, and with generated steps. They run
ten years of days through the built program, with and without a zone, with a new stage on every day,
and with a step. The model is in src/model.tests, and src/helpers.tests says how to add a test.
