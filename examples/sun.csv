date,sunrise,sunset
2027-02-27,07:32,18:14
2027-02-28,07:30,18:16
2027-03-01,07:28,18:18
