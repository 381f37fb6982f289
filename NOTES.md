# Notes

## Open questions about the spec

- **Does a line of the table end only at LF or CR LF?** We say yes, so a quoted note may still hold
  another kind of break, such as CR alone or U+2028. If one of those stood between two last rows
  with ditto marks, an editor could show a day that we read as a note. We could refuse such breaks,
  as in the schedule, but that would refuse some notes that are harmless.
- **Should a table with a tab on both sides of each comma be read by its commas?** Either one splits
  its headings, so we may take the tabs, and then refuse a quoted cell that's next to a comma. We
  could try both, but that would change the answer for files that are refused today.

## Rules that must always hold

1. My plants never get a jump that I didn't ask for. A rule takes over from the value reached so
   far, at midnight as at any other time.
2. Each rule starts when its anchor really falls that day, wherever I wrote it in the schedule.
3. A ramp that's left alone goes straight to my target, gets there on time and stays there.
4. The setpoint is never hotter than my hottest target, or colder than my coldest.
5. When rules are due in the same minute, the one that I wrote last wins, and the others do nothing.
   If they only share it because the clock jumped, the one with the latest time wins.
6. Every minute of every day in my table gets exactly one setpoint, in order.
7. If my schedule or my table has a mistake, I'm told where, and get no setpoints at all.
8. If my table is accepted, every line of it that shows a day gets that day's setpoints.

## Other rules

- Only the first mistake is reported, and the schedule is checked before the table. Within a file,
  bytes that aren't UTF-8 come ahead of any other mistake. Lines are counted by their LFs, from 1.
- A file that can't be read is reported ahead of any mistake in the other.
- Both files are UTF-8, and may have a byte-order mark and CR LF line ends. Any other line break
  within a schedule's line, such as CR alone or U+2028, is a mistake, even in a comment.
- The schedule's words and the table's `none` are lower case. The table's headings may be any case.
- A table can't have two `date`, `sunrise` or `sunset` columns, but other headings may be repeated.
  Every row needs a cell for each heading. A bar, `|`, may also stand for the commas.
- A sunset at or before its row's sunrise is a mistake, and isn't taken to mean the next day.
- A temperature that's finer than a hundredth is a mistake, and isn't rounded. `18.500` and `1e1`
  are exact, and are accepted.
- A setpoint that's exactly between two hundredths is rounded to the warmer one.
- The rows are an unbroken run of real minutes. If the clock goes back across the table's first or
  last midnight, as Newfoundland's did until 2010, that takes in some rows of the date beyond it.
- A sunrise or sunset at a time that the clock skips is taken to fall as it jumps, and one at a time
  that it repeats to fall the first time. Offsets count from there.
