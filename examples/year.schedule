# Seedlings
at 06:00 ramp to 20 over 1h

# Planted out
from 2027-02-28
at sunrise - 1h not after 05:45            ramp to 18.5 over 45m
at 06:30                                   ramp to 21   over 30m
at sunset not before 18:00 not after 21:00 ramp to 17   over 2h
