# setpoints

Turns a greenhouse temperature schedule, tied to the clock, sunrise and sunset, into a setpoint for
every minute.

    stet release -o out/setpoints
    out/setpoints examples/tomatoes.schedule examples/sun.csv

It prints CSV, with a row for each minute of each day in the sun table:

    time,setpoint
    2027-02-27 00:00,16.25
    2027-02-27 00:01,16.24
    ...

It exits with 1 for a mistake in either file, and then says where it is and prints no setpoints. It
exits with 2 for a wrong command line or a file that can't be read, and with 3 if output was lost.

## The schedule

    # Tomatoes, in °C
    at sunrise - 1h  ramp to 18.5 over 45m
    at 06:30         ramp to 21   over 30m
    at sunset + 30m  ramp to 17   over 2h
    at 23:00         ramp to 15.5 over 2h

Each rule is a line, `at ANCHOR ramp to TEMPERATURE over DURATION`, and starts once a day. `#`
begins a comment.

| Part | Written as |
|-|-|
| Anchor | A time from `00:00` to `23:59`, or `sunrise` or `sunset`, with `+ DURATION` or `- DURATION` if you like |
| Temperature | A number from `-999.99` to `999.99`, in whichever unit you use |
| Duration | `45m`, `2h` or `1h30m`, up to `24h` |

- **Order.** Rules start in the order in which their anchors fall, and an offset can carry one past
  midnight, either way. Above, `sunrise - 1h` comes after `06:30` on 27 February, so that day is
  held at 18.5. By 1 March it comes before, and the day is held at 21.
- **Ramps.** At its anchor, a rule takes over from the value reached so far, even in the middle of
  another ramp. It moves in a straight line, reaches its target after its whole duration, and holds
  it. Setpoints are rounded to the nearest hundredth. `over 0m` asks for a jump.
- **Ties.** When rules start in the same minute, the one written last wins. The others do nothing.
- **The table's ends.** The days before the table are taken to be like its first, and those after it
  like its last. The schedule starts a week early, at the target of its earliest rule, so the first
  midnight carries on from the evening before.

### Daylight saving

If your clock changes, add a line such as `timezone Europe/Amsterdam`, and give the table in local
time. Without one, every day has 1,440 minutes. With one:

- Ramps and offsets count real minutes, and a day can have 23 or 25 hours.
- Each time is printed with its offset from UTC, as in `2027-10-31 02:00+01:00`.
- A rule whose time comes twice starts the first time. One whose time is skipped starts as the clock
  jumps. If that makes a tie, the later time wins, so that the rules keep their usual order.

The dates of clock changes are built in, so a change in the law needs a newer build.

## The sun table

    date,sunrise,sunset
    2027-02-27,07:32,18:14
    2027-02-28,07:30,18:16
    2027-03-01,07:28,18:18

It's CSV, with a row for each day, in order and with no gaps. Columns are found by their headings,
and others are ignored. Semicolons or tabs may stand for the commas.

Write a sunset after midnight as `24:03`, on the row of the day that it ends. Write `none` on a day
with no sunrise or no sunset, and the rules tied to it won't start that day. If that leaves no rule
in force at the first midnight, the program says so and stops.

## What's proved, and what's tested

Given the minutes at which the rules start, these are proved for every schedule:

- Rules take effect in order of time, and one is only left out when it loses a tie.
- Each takes over from the value reached so far. From one minute to the next, the setpoint moves no
  more than the ramp in force needs to (rounded up to a hundredth), unless an `over 0m` rule starts.
- A ramp that's left alone stays within half a hundredth of a straight line, reaches its target on
  time and holds it.
- The setpoint is never hotter than the hottest target, or colder than the coldest.

It's also proved that the output isn't begun until both files have been read and accepted.

Reading the files, working out the minute at which each rule starts, and printing the rows are only
tested. The tests compare the whole output with a separate, slow model, and run ten years of days
through the built program. Time zones aren't in that model, and have examples of their own.
