== Transfers and cleaning cycles ==
cycle 1, 2027-01-04 06:00, for 38m
  2027-01-04 06:00 water for 5m: mains -> P1, header -> floor
  2027-01-04 06:07 caustic for 23m, lowest return 71.5C: caustic-tank -> P1, header -> caustic-tank
  2027-01-04 06:32 water for 6m: mains -> P1, header -> floor
  P1, header: flushed, now clean
  spur: no credit for a dead end, now unwashed; unrinsed (caustic needs another 5m of rinsing)
transfer 1, 2027-01-07 09:00, for 45m
  2027-01-07 09:00 beer for 45m: FV1 -> P1, header, spur, red-hose -> BBT2
  P1, header: beer went through while it was left standing too long (74h22m, limit 48h)
  spur: beer went through while it was unwashed; unrinsed (caustic needs another 5m of rinsing)
  red-hose: beer went through while it was unwashed

== Warnings ==
None.

== Flagged beer ==
transfer 1, 2027-01-07 09:00, for 45m
  went through P1: left standing too long (74h22m, limit 48h)
  went through header: left standing too long (74h22m, limit 48h)
  went through spur: unwashed; unrinsed (caustic needs another 5m of rinsing)
  went through red-hose: unwashed
