# setpoints

Turns a greenhouse temperature schedule, tied to the clock, sunrise and sunset, into a setpoint for
every minute.

    stet release -o out/setpoints
    out/setpoints examples/tomatoes.schedule examples/sun.csv

It prints CSV, with a row for each minute of each day in the sun table:

    time,setpoint
    2027-02-27 00:00,16.25
    2027-02-27 00:01,16.24
    ...

It exits with 1 for a mistake in either file, and then says where it is and prints no setpoints. It
exits with 2 for a wrong command line or a file that can't be read, and with 3 if output was lost.

Both files have to be UTF-8. Bytes that aren't are a mistake on the line of the first one.

## The schedule

    # Tomatoes, in °C
    at sunrise - 1h  ramp to 18.5 over 45m
    at 06:30         ramp to 21   over 30m
    at sunset + 30m  ramp to 17   over 2h
    at 23:00         ramp to 15.5 over 2h

Each rule is a line, `at ANCHOR ramp to TEMPERATURE over DURATION`, and starts once a day. `#`
begins a comment.

| Part | Written as |
|-|-|
| Anchor | A time from `00:00` to `23:59`, or `sunrise` or `sunset`, with `+ DURATION` or `- DURATION` if you like |
| Temperature | A number from `-999.99` to `999.99`, in whichever unit you use |
| Duration | `45m`, `2h` or `1h30m`, up to `24h` |

- **Order.** Rules start in the order in which their anchors fall, and an offset can carry one past
  midnight, either way. Above, `sunrise - 1h` comes after `06:30` on 27 February, so that day is
  held at 18.5. By 1 March it comes before, and the day is held at 21.
- **Ramps.** At its anchor, a rule takes over from the value reached so far, even in the middle of
  another ramp. It moves in a straight line, reaches its target after its whole duration, and holds
  it. Setpoints are rounded to the nearest hundredth. `over 0m` asks for a jump.
- **Ties.** When rules start in the same minute, the one written last wins. The others do nothing.
- **The table's ends.** The days before the table are taken to be like its first, and those after it
  like its last. The schedule starts a week early, at the target of its earliest rule, so the first
  midnight carries on from the evening before. That evening is a guess, so two runs may not meet
  smoothly. To join them, give each table a few real days more at both ends, and drop those rows.

### Daylight saving

If your clock changes, add a line such as `timezone Europe/Amsterdam`, and give the table in local
time. Without one, every day has 1,440 minutes. With one:

- Ramps and offsets count real minutes, and a day can have 23 or 25 hours.
- Each time is printed with its offset from UTC, as in `2027-10-31 02:00+01:00`.
- Beyond the table's ends, the sun rises and sets every 24 real hours, even if the clock changes.
- A rule whose time comes twice starts the first time. One whose time is skipped starts as the clock
  jumps. If that makes a tie, the later time wins, so that the rules keep their usual order.

The dates of clock changes are built in, so a change in the law needs a newer build.

## The sun table

    date,sunrise,sunset
    2027-02-27,07:32,18:14
    2027-02-28,07:30,18:16
    2027-03-01,07:28,18:18

It's CSV, with a row for each day, in order and with no gaps. Columns are found by their headings,
and others are ignored. Semicolons or tabs may stand for the commas.

Each row is one line, and so are the headings. A quoted cell may hold separators and doubled quotes.
One that isn't closed on its line, such as a ditto mark (`"`), is a mistake in any column.

Times are on the 24-hour clock, and a sunset earlier than `10:00`, such as `8:45`, is a mistake. A
12-hour table whose sunsets are all at 10 pm or later can't be told from a true one.

Write a sunset after midnight as `24:03`, on the row of the day that it ends. Write `none` on a day
with no sunrise or no sunset, and the rules tied to it won't start that day. If that leaves no rule
in force at the first midnight, the program says so and stops.

There's no way to write a sunrise before its own day's midnight, as can happen next to the polar
day. It can only go on the row before, and only if that row has no sunrise and no earlier sunset.

## What's proved, and what's tested

The proofs begin with the rules, the zone and the sun times as they were read, and end with the
bytes that are printed. They hold for every schedule, table and time zone, within one run.

- **When rules start.** Each rule is due just once on each day that has its anchor: at the first
  minute when the clock reaches that time, plus its offset in real minutes. A ramp starts in each
  such minute and in no other, with the target and duration of the rule that wins any tie.
  Beyond the table's ends, a sun rule is due every 24 real hours. src/due.stet has the definitions.
- **No jumps.** Each rule takes over from the value reached so far. From one minute to the next, the
  setpoint moves no more than the ramp in force needs to (rounded up to a hundredth), unless an
  `over 0m` rule starts. So without such a rule, it never moves faster than your shortest ramp would
  between your coldest target and your hottest.
- **Ramps.** One that's left alone stays within half a hundredth of a straight line, reaches its
  target on time and holds it until another rule is due.
- **Limits.** The setpoint is never hotter than the hottest target, or colder than the coldest.
- **The rows.** A run that succeeds prints the headings, one row for each real minute in order, and
  nothing else. The rows run from the first minute of the table's first day to the last of its last,
  and each has the clock's date and time and that minute's setpoint.
- **Refusals.** No setpoint is printed until both files have been read and accepted, and a run that
  fails never exits with 0. Once each file is accepted, the pair is refused only if no rule has
  started by the first midnight, which can't happen if a rule has a clock time.
- **The schedule's lines.** None is passed over, other than blanks and comments, and the rules keep
  the order of their lines.
- **The table's lines.** An accepted table has as many days as it has lines, other than empty ones
  and the headings. That each day has its own line's date and times is only tested.

The proofs rely on Stet's libraries for dates, numbers and zones. They don't say that the program
finishes, or that it can't stop at one of the checks that it makes at run time, on a number's range
or an index. It would then exit with 101.

These are only tested:

- Reading the words of a rule and the rows of the table, accepting every file that's right, and
  finding each mistake and its line. Every time and duration is tried, and so are tables with
  generated extra columns and open quotes, and files with six kinds of invalid UTF-8.
- That a comment ends where an editor shows its line to end. Every character is tried.
- Which exit code a failure gets, and which way a value between two hundredths is rounded.
- That a zone's name gives the right clock changes, for a few zones.

The tests also compare the whole output with a separate, slow model, on a steady clock and around
nine kinds of clock change, and run ten years of days through the built program, with and without a
zone.
