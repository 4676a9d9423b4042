== Transfers and cleaning cycles ==
cycle 1, 2027-01-04 06:00, for 38m
  2027-01-04 06:00 water for 5m: mains -> P1, header -> floor
  2027-01-04 06:07 caustic for 23m, lowest return 71.5C: caustic-tank -> P1, header -> caustic-tank
  2027-01-04 06:32 water for 6m: mains -> P1, header -> floor
  P1, header: flushed, now clean
  spur: no credit for a dead end, now unwashed; unrinsed (caustic needs another 5m of rinsing)
transfer 1, 2027-01-07 09:00, for 45m
  2027-01-07 09:00 beer for 45m: FV1 -> P1, header, spur, red-hose -> BBT2
  P1, header: beer went through while it was left standing too long (74h22m, limit 48h)
  spur: beer went through while it was unwashed; unrinsed (caustic needs another 5m of rinsing)
  red-hose: beer went through while it was unwashed

== History of each section ==
pump P1
  2027-01-04 06:00 cycle 1: flushed, now clean
  2027-01-07 09:00 transfer 1: beer went through while it was left standing too long (74h22m, limit 48h)
  as the log ends: unwashed since transfer 1
pipe header
  2027-01-04 06:00 cycle 1: flushed, now clean
  2027-01-07 09:00 transfer 1: beer went through while it was left standing too long (74h22m, limit 48h)
  as the log ends: unwashed since transfer 1
pipe spur
  2027-01-04 06:00 cycle 1: no credit for a dead end, now unwashed; unrinsed (caustic needs another 5m of rinsing)
  2027-01-07 09:00 transfer 1: beer went through while it was unwashed; unrinsed (caustic needs another 5m of rinsing)
  as the log ends: unwashed since transfer 1; unrinsed (caustic needs another 5m of rinsing)
hose red-hose
  2027-01-07 09:00 transfer 1: beer went through while it was unwashed
  as the log ends: unwashed since transfer 1

== Never reached by cleaning ==
spur: no credit for a dead end (1 time)
red-hose: no cycle was open to it

== Warnings ==
None.

== Flagged beer ==
transfer 1, 2027-01-07 09:00, for 45m
  went through P1: left standing too long (74h22m, limit 48h)
  went through header: left standing too long (74h22m, limit 48h)
  went through spur: unwashed; unrinsed (caustic needs another 5m of rinsing)
  went through red-hose: unwashed
