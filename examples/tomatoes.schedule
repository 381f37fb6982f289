# Tomatoes, in °C
at sunrise - 1h  ramp to 18.5 over 45m
at 06:30         ramp to 21   over 30m
at sunset + 30m  ramp to 17   over 2h
at 23:00         ramp to 15.5 over 2h
