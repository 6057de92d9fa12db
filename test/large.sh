#!/bin/sh
# Replays 336,000 entries, years' worth for a real platform, on 5,000 devices in 500 groups.
set -eu

awk 'BEGIN {
  printf "{\"reapply_window\":\"8h\",\"authorities\":[{\"role\":\"OIM\"}],\"groups\":["
  for (group = 0; group < 500; group++) {
    printf "%s{\"name\":\"G%d\",\"area\":\"deck\",\"minimum\":9,\"devices\":[", group ? "," : "", group
    for (n = 0; n < 10; n++) printf "%s\"D%d\"", n ? "," : "", group * 10 + n
    printf "]}"
  }
  print "]}"
}' > rules.json

# At noon each day, one device of each group has its override removed and reapplied.
awk 'BEGIN {
  for (day = 0; day < 336; day++) {
    at = sprintf("{\"at\":\"2026-%02d-%02dT12:00:00Z\",\"by\":\"Ann\",", day / 28 + 1, day % 28 + 1)
    for (group = 0; group < 500; group++) {
      device = "\"device\":\"D" group * 10 "\""
      if (day == 0) print at "\"event\":\"repair\"," device "}"
      else print at "\"event\":\"remove\"," device "}"
      print at "\"event\":\"override\"," device ",\"until\":\"2027-01-01T00:00:00Z\",\"role\":\"OIM\",\"reason\":\"service\"}"
    }
  }
}' > log.jsonl

"$PROGRAM" show rules.json log.jsonl --at 2027-01-01T12:00:00Z > out

# Each override is a full year old, and has expired. Each of the first day's repairs was refused.
[ "$(grep -c '8760h00m .* expired and not removed' out)" = 500 ]
[ "$(grep -c '^  No: G[0-9]* would have 8 working' out)" = 500 ]
[ "$(grep -c 'it has no fault' out)" = 500 ]

# No group is short, so each can be extended.
"$PROGRAM" ahead rules.json log.jsonl --for 12h --at 2027-01-01T12:00:00Z > out
grep -q '^SHORT GROUPS: none' out
[ "$(grep -c '^  now  *D[0-9]*  *expires  OIM  *Yes$' out)" = 500 ]

# With no device to spare, every override is refused. Each is still on, with the same age.
sed 's/"minimum":9/"minimum":10/g' rules.json > strict.json
"$PROGRAM" show strict.json log.jsonl --at 2027-01-01T12:00:00Z > out
grep -q '^OVERRIDES: none' out
[ "$(grep -c '^  D[0-9]* *8760h00m  Ann ' out)" = 500 ]
[ "$(grep -c 'override D[0-9]* .* has no valid cover' out)" = 168000 ]

# Every group is then unprotected, and a refused override never falls due.
code=0
"$PROGRAM" ahead strict.json log.jsonl --for 12h --at 2027-01-01T12:00:00Z > out || code=$?
[ "$code" = 1 ]
[ "$(grep -c '^  now  *G[0-9]*  *deck  no  *1 of D[0-9]*$' out)" = 500 ]
grep -q '^FALLING DUE: none' out

# Each group's patrol is booked once, and then changes hands at noon each day.
sed 's/"minimum":9/&,"patrol":{"minimum":8,"round_every":"1h"}/g' rules.json > patrolled.json
awk 'BEGIN {
  for (day = 0; day < 336; day++) {
    at = sprintf("{\"at\":\"2026-%02d-%02dT12:00:00Z\",", day / 28 + 1, day % 28 + 1)
    for (group = 0; group < 500; group++) {
      on = at "\"group\":\"G" group "\",\"by\":\"P" day "-" group "\","
      if (day == 0) print on "\"event\":\"patrol\",\"until\":\"2028-01-01T00:00:00Z\"}"
      print on "\"event\":\"pass_patrol\",\"to\":\"P" (day + 1) "-" group "\"}"
    }
  }
}' > passes.jsonl

# None of those counted as a round.
"$PROGRAM" show patrolled.json passes.jsonl --at 2027-01-01T12:00:00Z > out
grep -q '^REFUSED ENTRIES: none' out
[ "$(grep -c '^  G\([0-9]*\)  *P336-\1  *2028-01-01 00:00Z  2026-01-01 12:00Z (LATE' out)" = 500 ]
