2027-01-04 05:50 close water-in caustic-in FV-out BBT-in spray bottom dump caustic-back

# S sprays the tank while R drains it.
2027-01-04 06:00 open water-in spray bottom dump
2027-01-04 06:00 start S R
2027-01-04 06:05 stop S R
2027-01-04 06:05 close water-in dump
2027-01-04 06:05 open caustic-in caustic-back
2027-01-04 06:05 start S R
2027-01-04 06:07 temp R 75C
2027-01-04 06:27 temp R 72C
2027-01-04 06:27 stop S R
2027-01-04 06:27 close caustic-in caustic-back
2027-01-04 06:27 open water-in dump
2027-01-04 06:27 start S R
2027-01-04 06:32 stop S
2027-01-04 06:33 stop R
2027-01-04 06:33 close water-in spray bottom dump

2027-01-04 09:00 open FV-out BBT-in
2027-01-04 09:00 start S
2027-01-04 09:45 stop S
2027-01-04 09:45 close FV-out BBT-in

# The beer is out, so the next wash can pass through.
2027-01-05 16:00 empty BBT
