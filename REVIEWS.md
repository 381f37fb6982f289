# Reviews

## 2027-01-06, at 0de8890 (after `--step`)

**No bug found.**

### What was tried

- 8,000 random runs against a separate model in Python. They mixed ties, interrupted ramps, limits,
  stages, days with `none`, steps and 15 clock changes, among them a skipped midnight and a skipped
  day. Every byte and exit code matched, as did the owner's 24 cases.
- About 220 odd inputs by hand: ways to write a step, a temperature or a date, misplaced options,
  quotes, separators, line ends, byte-order marks, the years 0000 and 9999, and the same content
  twice. Also a link, a pipe, the program's own output as its table, and a full disk.
- 20,000 damaged or shortened files. None caused a panic, lost a day, or got setpoints with an error.
- Large inputs: 100 years in a zone took 22 s, ten years of 1,440 rules took 4 s and 600 MB, and
  100,000 stages took 1 s.
- Noon on each day of 2027 in about 600 zones, against Python's. They differ only for Cuba, Morocco,
  Western Sahara and parts of Canada. The program's zone data (2026f) is newer than Python's
  (2025b), which is the likely reason, but that couldn't be checked offline. So the random runs
  use Havana's changes of 2024, and not of 2027.

### For the owner to decide

README.md or NOTES.md allows each of these, but each could hurt a grower. The worst is first. All
exit with 0 and give no warning, unless it says otherwise. The table is examples/sun.csv, unless
another is given.

1. **Under the midnight sun, the day's rule stops.** Take
   `at sunrise not before 05:00 ramp to 22 over 1h` and `at 21:00 ramp to 12 over 1h`. A day with
   `01:20,24:10` is held at 22, but each day with `none,none` after it is held at 12. Adding a
   `not after` time avoids that. Should the program warn when a rule doesn't start?
2. **A wide limit can mean another day.** `at sunrise - 1h not after 18:00 ramp to 22 over 1h` looks
   as if its limit would never apply. But it means 18:00 on the evening before, so the rule always
   starts then. With `at 17:00 ramp to 12 over 1h`, the whole night is held at 22. Should a limit
   that's so far from its anchor be refused?
3. **A late summer table on the 12-hour clock is accepted.** The row `2027-06-20,4:43,10:06` is read
   as a sunset at 10:06 in the morning. With 22 from sunrise and 12 from sunset, noon is at 12.
4. **Two runs can meet with a jump.** Take `at sunset ramp to 15 over 1h` and
   `at 18:15 ramp to 21 over 1h`. A table of 27 February alone ends at 21.00, and one that begins on
   28 February starts at 15.00. README.md says how to avoid that.
5. **An old stage's last rule can set the new stage's whole first day.** Take
   `at sunset + 7h ramp to 10 over 1h` and `at 08:00 ramp to 20 over 1h`, and then `from 2027-02-28`
   and `at 00:00 ramp to 25 over 1h`. The old rule starts at 01:14 on 28 February, and that day is
   held at 10.
6. **`--step` doesn't always print the nearest multiple, which the ticket asks for.** These are the
   two open questions in NOTES.md. What they lead to:
   - With targets of 20.1 and 21.9 and `--step 1`, every minute is 21.00, so day and night are the
     same. The nearest multiples are 20 and 22.
   - With targets of 16 and 21.3 and `--step 0.5`, the day is held at 21.00. Adding a stage
     `from 2030-01-01` with a target of 25 changes those days of 2027 to 21.50.
   - A single target of 18.3 with `--step 0.5` is refused with exit code 1, and isn't printed as
     18.50.

## 2027-01-06, at aa923bc (a second look)

**No bug found.** This looked where the review above didn't, and used the release build.

### What was tried

- 96 runs of a whole year, with the sun worked out for 12 places, from the equator to Svalbard. Also
  1,860 short runs around 62 kinds of clock change, which were found by searching every zone from
  1973 to 2023. Each had random rules, limits, stages and a step, and a table with shuffled columns
  and notes that look like headings or dates. All matched a new model in Python, byte for byte.
- The minute of each clock change in about 600 zones, in 2024, 2028, 2038 and 2100, against
  Python's. Only Moldova, Morocco, Western Sahara and parts of Canada differ. Cuba differs just in
  keeping summer time through the winter of 2026 to 2027. These look like changes in the zone data,
  and not slips in reading it, but that still can't be checked offline.
- About 170 odd inputs: line breaks and control characters between two rows, names that resemble
  zones, numbers that would overflow, a decimal comma, and command lines that aren't UTF-8.
- Output that's closed, read-only, non-blocking or one byte over a size limit, and signals during a
  run. None lost a row and exited with 0. A table that arrives slowly or is replaced during the run
  changes nothing, and nor do `TZ` and the locale.
- A year of 20,000 tied rules, a table of 16,000 columns and a comment of 50 MB each took under 2 s.

### For the owner to decide

Each of these exits with 0 and gives no warning, and none breaks a written rule. The worst is first.
The table is examples/sun.csv, unless another is given.

1. **A limit on the 12-hour clock heats the house all night.** Take `at sunrise ramp to 22 over 1h`
   and `at sunset not before 6:00 ramp to 12 over 1h`, where 6 pm was meant. The limit is read as
   06:00 the next morning, so every night is held at 22, and the house cools only from 06:00 until
   sunrise. This is a likelier way into item 2 above. The same slip in the table is refused.
2. **In the polar night, the day's heat never ends.** Take
   `at sunrise not after 08:00 ramp to 22 over 1h` and
   `at sunset not before 17:00 ramp to 12 over 1h`. On days with `none,none`, only the first rule
   starts, so 22 is held around the clock. This is the other side of item 1 above. That item's
   advice to add a `not after` time has a cost too: `sunrise not before 05:00 not after 09:00`
   starts at 05:00 on a day with `01:20,24:10`, and at 09:00 on the next day, with `none,none`.
3. **A sunset may fall after the next day's sunrise.** Take 22 from sunrise and 12 from sunset, each
   over 1h. The row `2027-02-27,07:32,38:14`, a slip for `18:14`, is accepted ahead of
   `2027-02-28,07:30,18:16`, though the two can't both be true. That night is held at 22, and the
   next afternoon is at 12 from 15:14. Should such a row be refused?
4. **`timezone EST` has no daylight saving, though `CET` has.** With the row
   `2027-07-01,05:29,20:31` in New York's local time, the rows end in `-05:00`, and not `-04:00`. A
   controller that reads the offset would run an hour late all summer. Likewise `Etc/GMT+1` prints
   `-01:00`. That's what the zone database means by those names, but README.md doesn't warn of it.
