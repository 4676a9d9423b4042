rinse water
chemical caustic rinse 5m

step pre-rinse   water    5m
step hot-caustic caustic  20m 70C
step final-rinse water    5m

hold 48h
pause 30m
