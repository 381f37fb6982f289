# Reviews

## 2027-01-06, at 0de8890 (after `--step`)

**No bug found.**

### What was tried

- 8,000 random runs against a separate model in Python. They mixed ties, interrupted ramps, limits,
  stages, days with `none`, steps and 15 clock changes, among them a skipped midnight and a skipped
  day. Every byte and exit code matched, as did the owner's 24 cases.
- About 220 odd inputs by hand: ways to write a step, a temperature or a date, misplaced options,
  quotes, separators, line ends, byte-order marks, the years 0000 and 9999, and the same content
  twice. Also a link, a pipe, the program's own output as its table, and a full disk.
- 20,000 damaged or shortened files. None caused a panic, lost a day, or got setpoints with an error.
- Large inputs: 100 years in a zone took 22 s, ten years of 1,440 rules took 4 s and 600 MB, and
  100,000 stages took 1 s.
- Noon on each day of 2027 in about 600 zones, against Python's. They differ only for Cuba, Morocco,
  Western Sahara and parts of Canada. The program's zone data (2026f) is newer than Python's
  (2025b), which is the likely reason, but that couldn't be checked offline. So the random runs
  use Havana's changes of 2024, and not of 2027.

### For the owner to decide

README.md or NOTES.md allows each of these, but each could hurt a grower. The worst is first. All
exit with 0 and give no warning, unless it says otherwise. The table is examples/sun.csv, unless
another is given.

1. **Under the midnight sun, the day's rule stops.** Take
   `at sunrise not before 05:00 ramp to 22 over 1h` and `at 21:00 ramp to 12 over 1h`. A day with
   `01:20,24:10` is held at 22, but each day with `none,none` after it is held at 12. Adding a
   `not after` time avoids that. Should the program warn when a rule doesn't start?
2. **A wide limit can mean another day.** `at sunrise - 1h not after 18:00 ramp to 22 over 1h` looks
   as if its limit would never apply. But it means 18:00 on the evening before, so the rule always
   starts then. With `at 17:00 ramp to 12 over 1h`, the whole night is held at 22. Should a limit
   that's so far from its anchor be refused?
3. **A late summer table on the 12-hour clock is accepted.** The row `2027-06-20,4:43,10:06` is read
   as a sunset at 10:06 in the morning. With 22 from sunrise and 12 from sunset, noon is at 12.
4. **Two runs can meet with a jump.** Take `at sunset ramp to 15 over 1h` and
   `at 18:15 ramp to 21 over 1h`. A table of 27 February alone ends at 21.00, and one that begins on
   28 February starts at 15.00. README.md says how to avoid that.
5. **An old stage's last rule can set the new stage's whole first day.** Take
   `at sunset + 7h ramp to 10 over 1h` and `at 08:00 ramp to 20 over 1h`, and then `from 2027-02-28`
   and `at 00:00 ramp to 25 over 1h`. The old rule starts at 01:14 on 28 February, and that day is
   held at 10.
6. **`--step` doesn't always print the nearest multiple, which the ticket asks for.** These are the
   two open questions in NOTES.md. What they lead to:
   - With targets of 20.1 and 21.9 and `--step 1`, every minute is 21.00, so day and night are the
     same. The nearest multiples are 20 and 22.
   - With targets of 16 and 21.3 and `--step 0.5`, the day is held at 21.00. Adding a stage
     `from 2030-01-01` with a target of 25 changes those days of 2027 to 21.50.
   - A single target of 18.3 with `--step 0.5` is refused with exit code 1, and isn't printed as
     18.50.
