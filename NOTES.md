# Notes

## Open questions about the spec

- **What's in force at the table's first midnight?** That depends on the evening before, which the
  table doesn't give. We take the schedule to have been running for a week, on days like the first.
  The days after the table are taken to be like the last, since their rules can start early enough
  to fall inside it. So one table's run can end far from where the next one's begins: 5 degrees, in
  a trial where two rules swapped order on that day. Should a run take a starting setpoint, or a
  range of dates to print from a longer table?
- **Should a sunset early in the day be refused?** A table on the 12-hour clock is only caught if a
  sunset comes out before its sunrise. A summer one, such as `5:30,8:45`, is accepted, and the house
  goes to its night temperature at 08:45. We could refuse sunsets before about 10:00, but that's a
  limit that the spec doesn't give, and near the poles a true one can come before noon.
- **How should a sunrise before its own day's midnight be written?** That happens next to the polar
  day, where the clock is behind the sun. It can only go on the row before, and only if that row has
  no sunrise of its own and no earlier sunset. We could accept `-00:08`, to match `24:03`.
- **May a note in the table run over several lines?** We say yes, as CSV does. But then ditto marks
  (`"`) typed by hand on two rows quote the second row. That's refused as a gap, unless no row
  follows, and then the last day silently gets no setpoints. We could refuse such notes.
- **Should a file that isn't UTF-8 be read anyway?** One `°` that's saved as Windows-1252, even in a
  comment, has the file refused with no line named. We could read that encoding too.
- **Is a ramp of no time a jump that somebody asked for?** We say yes. Every rule has to state its
  ramp, so the only way to get a jump is to write `over 0m`.
- **What happens on a day with no sunrise or no sunset?** The table says `none`, and the rules tied
  to that event don't start that day.
- **What about daylight saving?** A clock that skips an hour would skip part of a ramp, which is a
  jump. So a schedule may name its time zone, and ramps then run on real minutes. One that doesn't
  is taken to be on a clock that never changes.

## Rules that must always hold

1. My plants never get a jump that I didn't ask for. A rule takes over from the value reached so
   far, at midnight as at any other time.
2. Each rule starts when its anchor really falls that day, wherever I wrote it in the schedule.
3. A ramp that's left alone goes straight to my target, gets there on time and stays there.
4. The setpoint is never hotter than my hottest target, or colder than my coldest.
5. When rules are due in the same minute, the one that I wrote last wins, and the others do nothing.
   If they only share it because the clock jumped, the one with the latest time wins.
6. Every minute of every day in my table gets exactly one setpoint, in order.
7. If my schedule or my table has a mistake, I'm told where, and get no setpoints at all.

## Other rules

- Only the first mistake is reported, and the schedule is checked before the table.
- Both files are UTF-8, and may have a byte-order mark and CR LF line ends. Any other line break
  within a schedule's line, such as CR alone or U+2028, is a mistake, even in a comment. A file that
  isn't UTF-8 counts as one that can't be read.
- The schedule's words and the table's `none` are lower case. The table's headings may be any case.
- A table can't have two `date`, `sunrise` or `sunset` columns, but other headings may be repeated.
  Every row needs a cell for each heading. A bar, `|`, may also stand for the commas.
- A sunset at or before its row's sunrise is a mistake, and isn't taken to mean the next day.
- A temperature that's finer than a hundredth is a mistake, and isn't rounded. `18.500` and `1e1`
  are exact, and are accepted.
- A setpoint that's exactly between two hundredths is rounded to the warmer one.
- The rows are an unbroken run of real minutes. If the clock goes back across the table's first or
  last midnight, as Newfoundland's did until 2010, that takes in some rows of the date beyond it.
- A sunrise or sunset at a time that the clock skips is taken to fall as it jumps, and one at a time
  that it repeats to fall the first time. Offsets count from there.
