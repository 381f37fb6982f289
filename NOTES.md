# Notes

## Open questions about the spec

1. Should the first row's sunset also be compared with its own sunrise, a day later? The day before
   the table is taken to be like that row. So with `00:30,24:40` and then `00:50,24:20`, a guessed
   sunset at 00:40 follows the first sunrise, and that day is held at the night's target. The ticket
   only asks this of the last row, so rule 14 covers the table's own rows, and this one is accepted.

## Rules that must always hold

1. My plants never get a jump that I didn't ask for. A rule takes over from the value reached so
   far, at midnight as at any other time, and even where one stage gives way to the next.
2. Each rule of a day's stage starts when its anchor really falls that day, or at its limit if
   that's outside it, wherever I wrote it in the stage. With no sunrise or sunset, it starts at its
   `not after` time, or without one, at its `not before` time.
3. A ramp that's left alone goes straight to my target, gets there on time and stays there.
4. The setpoint is never hotter than my hottest target, or colder than my coldest.
5. When rules are due in the same minute, the one that I wrote last wins, and the others do nothing.
   If they only share it because the clock jumped, the one with the latest time wins. A limited
   rule's time is its usual one, kept within its limits. Ties between stages are no different.
6. Every minute of every day in my table gets exactly one setpoint, in order.
7. If my schedule or my table has a mistake, I'm told where, and get no setpoints at all.
8. If my table is accepted, every line of it that shows a day gets that day's setpoints.
9. No rule ever starts outside its limits, or for a day that isn't in its stage.
10. With a step, every setpoint that's printed is a whole number of steps.
11. A printed setpoint is always less than one step from the one that I'd get without the option.
12. If a limit is accepted, the same limit written 12 hours off is refused.
13. A rule that has a limit is due once for every day of its stage, whatever the sun does.
14. In an accepted table, no sunset comes after the next day's sunrise.

A step only changes what's printed. Rules 1 and 3 hold of the setpoint in hundredths, which I've
then asked to see in steps. Rule 4 holds of both.

## Other rules

- Only the first mistake is reported, and the schedule is checked before the table. Within a file,
  bytes that aren't UTF-8 come ahead of any other mistake. Lines are counted by their LFs, from 1.
- A stage is found to have no rules when it ends. So a mistake on a line within it, which may be a
  misspelled rule, is reported first, and one in the next stage's date isn't.
- A table that begins before the first stage is reported after either file's own mistakes.
- A step with no multiple within the targets is reported after every other mistake.
- The hottest and coldest targets are those of the whole schedule, even of a rule that never starts.
- If `--step` is given twice, only the last one is read.
- A file that can't be read is reported ahead of any mistake in the other.
- Both files are UTF-8, and may have a byte-order mark and CR LF line ends. Any other line break
  within a schedule's line, such as CR alone or U+2028, is a mistake, even in a comment.
- A table's line ends only at LF or CR LF, so a quoted note may hold any other line break.
- A table's separator is the one that gives the most of our headings. If two give as many, as with a
  tab on both sides of each comma, either may be taken, and the other isn't tried.
- The schedule's words and the table's `none` are lower case. The table's headings may be any case.
- A table can't have two `date`, `sunrise` or `sunset` columns, but other headings may be repeated.
  Every row needs a cell for each heading. A bar, `|`, may also stand for the commas.
- A sunset at or before its row's sunrise is a mistake, and isn't taken to mean the next day.
- A sunset after the next row's sunrise is reported after any mistake in that row itself or in its
  date. Of two such sunsets the earlier is reported, even if the other is on the last row.
- A temperature that's finer than a hundredth is a mistake, and isn't rounded. `18.500` and `1e1`
  are exact, and are accepted.
- A setpoint that's exactly between two hundredths is rounded to the warmer one.
- The rows are an unbroken run of real minutes. If the clock goes back across the table's first or
  last midnight, as Newfoundland's did until 2010, that takes in some rows of the date beyond it.
- A sunrise or sunset at a time that the clock skips is taken to fall as it jumps, and one at a time
  that it repeats to fall the first time. Offsets count from there.
- Only a skipped time changes who wins a tie. In a repeated hour, the last line wins, whether or not
  a limit moved either rule.
