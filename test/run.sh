#!/bin/sh
# Runs the built program, $PROGRAM, on ten years of days, with and without a time zone, with a step,
# with a new stage on every day, and then with nowhere to write.
set -eu

cat > rules <<'END'
at sunrise - 1h ramp to 18 over 1h
at 06:00 ramp to 22 over 1h
at sunset + 2h ramp to 16 over 3h
END

python3 - > sun <<'END'
import datetime, math
print("date,sunrise,sunset")
for n in range(3653):
    half_day = round(370 - 130 * math.cos(2 * math.pi * (n + 10) / 365.25))
    times = ["%02d:%02d" % divmod(minute, 60) for minute in (765 - half_day, 765 + half_day)]
    print(datetime.date(2027, 1, 1) + datetime.timedelta(n), *times, sep=",")
END

"$PROGRAM" rules sun > out

# No ramp here has to cover more than 6 degrees in an hour, which is 0.1 a minute.
awk -F, '
  NR == 1 { next }
  $1 <= time { print "out of order: " $0; exit 1 }
  $2 < 16 || $2 > 22 { print "beyond every target: " $0; exit 1 }
  NR > 2 && ($2 - value > 0.1001 || value - $2 > 0.1001) { print "a jump: " $0; exit 1 }
  { time = $1; value = $2 }
' out
test "$(wc -l < out)" -eq $((1 + 3653 * 1440))

# In winter the sun's rule comes second and sets the day's temperature, and in summer the clock's.
grep -qx '2036-12-21 12:00,18.00' out
grep -qx '2036-06-21 12:00,22.00' out

# In steps of 0.6, the multiples nearest to 16 and 22 are 16.2 and 22.2, and the second is too hot.
"$PROGRAM" --step 0.6 rules sun > stepped
paste -d, out stepped | awk -F, '
  $1 != $3 { print "another time: " $0; exit 1 }
  NR == 1 { next }
  { plain = int($2 * 100 + 0.5); printed = int($4 * 100 + 0.5) }
  printed % 60 != 0 { print "not a whole number of steps: " $0; exit 1 }
  printed < 1600 || printed > 2200 { print "beyond every target: " $0; exit 1 }
  plain >= 2190 && printed == 2160 { next }
  printed - plain > 30 || plain - printed >= 30 { print "not the nearest: " $0; exit 1 }
'

# In a zone that changes at midnight, each row is one real minute after the last, with no jump.
echo 'timezone America/Santiago' | cat rules - > zoned
"$PROGRAM" zoned sun > out
awk -F, '
  NR == 1 { next }
  { offset = substr($1, 18, 2); minute = substr($1, 12, 2) * 60 + substr($1, 15, 2) + offset * 60 }
  NR > 2 && (minute - last + 2880) % 1440 != 1 { print "not the next minute: " $0; exit 1 }
  NR > 2 && ($2 - value > 0.1001 || value - $2 > 0.1001) { print "a jump: " $0; exit 1 }
  NR > 2 && offset != last_offset { changes++ }
  { last = minute; value = $2; last_offset = offset }
  END { if (changes != 20) { print "the clock changed " changes " times"; exit 1 } }
' out
test "$(wc -l < out)" -eq $((1 + 3653 * 1440))

# Each day's target is 22 or 21 by turns. The limit keeps the sun's rule ahead of the clock's all
# year, and on summer nights a ramp is under way as the stage changes.
awk -F, 'NR > 1 {
  print "from " $1
  print "at sunrise - 1h not after 05:45 ramp to 18 over 1h"
  print "at 06:00 ramp to " 22 - NR % 2 " over 1h"
  print "at sunset + 2h not before 19:00 not after 22:30 ramp to 16 over 3h"
}' sun > staged
"$PROGRAM" staged sun > out
awk -F, '
  NR == 1 { next }
  NR > 2 && ($2 - value > 0.1001 || value - $2 > 0.1001) { print "a jump: " $0; exit 1 }
  / 18:59,/ && $2 != 22 - days++ % 2 { print "not the target of this stage: " $0; exit 1 }
  / 01:30,/ && $2 != 16 { print "the night began late: " $0; exit 1 }
  { value = $2 }
' out
test "$(wc -l < out)" -eq $((1 + 3653 * 1440))

if [ -w /dev/full ]; then
  code=0
  "$PROGRAM" rules sun > /dev/full 2> err || code=$?
  test "$code" -eq 3
  grep -q 'the output is incomplete' err
fi
