2027-01-04 05:50 close water-in caustic-in FV1-out FV2-out BBT1-in caustic-back dump panel-out

# Monday: wash the header.
2027-01-04 06:00 open water-in dump
2027-01-04 06:00 start P1
2027-01-04 06:05 stop P1
2027-01-04 06:05 close water-in dump
2027-01-04 06:07 open caustic-in caustic-back
2027-01-04 06:07 start P1
2027-01-04 06:10 temp P1 73C
2027-01-04 06:30 temp P1 71.5C
2027-01-04 06:30 stop P1
2027-01-04 06:30 close caustic-in caustic-back
2027-01-04 06:32 open water-in dump
2027-01-04 06:32 start P1
2027-01-04 06:38 stop P1
2027-01-04 06:38 close water-in dump

# Thursday: move the pale ale, by way of the panel.
2027-01-07 09:00 connect red-hose panel BBT2
2027-01-07 09:00 open FV1-out panel-out
2027-01-07 09:00 start P1
2027-01-07 09:45 stop P1
2027-01-07 09:45 close FV1-out panel-out
2027-01-07 09:50 disconnect red-hose
