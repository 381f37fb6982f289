# Notes

## Rules that must always hold

1. My plants never get a jump that I didn't ask for. A rule takes over from the value reached so
   far, at midnight as at any other time, and even where one stage gives way to the next.
2. A rule starts only for the days of its stage, and never outside its limits. On each of those
   days it's due when its anchor really falls, or at its limit if that's outside it, wherever I
   wrote it in the stage. With no sunrise or sunset, it's due at its `not after` time, or without
   one, at its `not before` time. So a rule that has a limit is due once for every day of its stage,
   whatever the sun does.
3. A ramp that's left alone goes straight to my target, gets there on time and stays there.
4. The setpoint is never hotter than my hottest target, or colder than my coldest, with or without
   a step. Those are the targets of the whole schedule, even of a rule that never starts.
5. When rules are due in the same minute, the one that I wrote last wins, and the others do nothing.
   That holds between stages too, and in a repeated hour, whether or not a limit moved either rule.
   But if they only share the minute because the clock skipped a time, the one with the latest time
   wins. A limited rule's time is its usual one, kept within its limits.
6. If my table is accepted, every line of it that shows a day gets that day's setpoints: exactly one
   for every minute, in order.
7. If my schedule or my table has a mistake, I'm told where, and get no setpoints at all.
8. With a step, every setpoint that's printed is a whole number of steps, and less than one step
   from the one that I'd get without the option. A step only changes what's printed, so rules 1 and
   3 are about the setpoint in hundredths.
9. If a limit is accepted, the same limit written 12 hours off is refused.
10. In an accepted table, no row's sunset comes after the next day's sunrise.

## Other rules

### Which mistake is reported

- Only the first is reported, in this order: a file that can't be read, a mistake in the schedule, a
  mistake in the table, a table that begins before the first stage, a first midnight with no rule in
  force, and a step with no multiple within the targets.
- Within a file, bytes that aren't UTF-8 come ahead of any other mistake.
- A stage is found to have no rules when it ends. So a mistake on a line within it, which may be a
  misspelled rule, is reported first, and one in the next stage's date isn't.
- A sunset after the next row's sunrise is reported after any mistake in that row itself or in its
  date. Of two such sunsets the earlier is reported, even if the other is on the last row.

### What's read

- If `--step` is given twice, only the last one is read.
- Both files may have a byte-order mark. A line ends only at LF or CR LF, and lines are counted by
  their LFs, from 1. Any other line break, such as CR alone or U+2028, is a mistake within a
  schedule's line, even in a comment, but a quoted note in the table may hold one.
- The schedule's words and the table's `none` are lower case. The table's headings may be any case.
- A temperature that's finer than a hundredth is a mistake, and isn't rounded. `18.500` and `1e1`
  are exact, and are accepted.
- A bar, `|`, may also stand for a table's commas. The separator is the one that gives the most of
  our headings. If two give as many, as with a tab on both sides of each comma, either may be taken,
  and the other isn't tried.
- A table can't have two `date`, `sunrise` or `sunset` columns, but other headings may be repeated.
  Every row needs a cell for each heading.
- A sunset at or before its row's sunrise is a mistake, and isn't taken to mean the next day.

### When the clock changes

- The rows are an unbroken run of real minutes. If the clock goes back across the table's first or
  last midnight, as Newfoundland's did until 2010, that takes in some rows of the date beyond it.
- A sunrise or sunset at a time that the clock skips is taken to fall as it jumps, and one at a time
  that it repeats to fall the first time. Offsets count from there.
