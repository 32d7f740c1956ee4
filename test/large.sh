#!/bin/sh
# Reports on a dozen sites and 120,000 regions, whose lanes form a ring. Every site runs at 87% of
# its limit, so any loss topples all the others, one in each round.
set -e

awk 'BEGIN {
  for (site = 0; site < 12; site++) print "site s" site, 115000
  for (region = 0; region < 120000; region++) {
    lane = ""
    for (place = 0; place < 12; place++) lane = lane " s" (region + place) % 12
    print "region r" region, 10 lane
  }
}' > ring.lanes

"$PROGRAM" --report ring.lanes > report.txt
grep -qx 'Of 12 outages, 12 would topple other sites and 12 would strand queries' report.txt
grep -qx 's5 → s6 → s7 → s8 → s9 → s10 → s11 → s0 → s1 → s2 → s3 → s4' report.txt
test "$(grep -cx '  round 12: 0 served, 1,200,000 stranded' report.txt)" = 12
