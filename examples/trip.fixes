# Up the Amazonas, behind Careiro Island, down the Solimões and up the Negro.
2027-01-07T06:00:00-04:00 -3.1500 -59.3800
2027-01-07T06:30:00-04:00 -3.1630 -59.4520
2027-01-07T07:00:00-04:00 -3.1610 -59.5240
2027-01-07T07:30:00-04:00 -3.1885 -59.5920
2027-01-07T08:00:00-04:00 -3.5120 -59.6600
2027-01-07T08:30:00-04:00 -3.2185 -59.7330
2027-01-07T09:10:00-04:00 -3.1985 -59.8262
2027-01-07T09:30:00-04:00 -3.1986 -59.8261
2027-01-07T10:00:00-04:00 -3.1960 -59.8850
2027-01-07T10:10:00-04:00 -3.1700 -59.9050
2027-01-07T10:30:00-04:00 -3.1480 -59.9500
2027-01-07T10:50:00-04:00 -3.1560 -60.0050
