== Warnings ==
None.

== Flagged beer ==
transfer 1, 2027-01-07 09:00, for 45m
  went through P1: left standing too long (74h22m, limit 48h)
  went through header: left standing too long (74h22m, limit 48h)
  went through spur: unwashed; unrinsed (caustic needs another 5m of rinsing)
  went through red-hose: unwashed
