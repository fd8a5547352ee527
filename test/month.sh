#!/bin/sh
# Runs a month of five-minute intervals through the built program, with the most offers allowed.
set -eu

# Offer N advertises all of N.0.0.0/10, as 16,384 blocks, and has room for 3 of its 4 Mbps.
awk 'BEGIN {
  print "name,monthly_price,capacity_mbps" > "offers"
  print "link,block" > "routes"
  for (offer = 1; offer <= 12; offer++) {
    printf "p%d,10,3\n", offer > "offers"
    for (at = 0; at < 16384; at++)
      printf "p%d,%d.%d.%d.0/24\n", offer, offer, at / 256, at % 256 > "routes"
  }

  # Each row is 1 Mbps. Four are inside each offer, and a fifth is only half inside.
  print "interval,block,bytes" > "traffic"
  for (at = 0; at < 31 * 288; at++) {
    start = sprintf("2026-12-%02dT%02d:%02d:00Z", 1 + at / 288, at % 288 / 12, at % 12 * 5)
    for (offer = 1; offer <= 12; offer++) {
      for (part = 0; part < 4; part++)
        printf "%s,%d.%d.0.0/12,37500000\n", start, offer, part * 16 > "traffic"
      printf "%s,%d.0.0.0/9,37500000\n", start, offer > "traffic"
    }
  }
}'

"$PROGRAM" offers routes traffic --price 10 > report
overlap='Warning: traffic rows overlap in 8,928 intervals, and are added up.'
[ "$(sed -n 2p report)" = "$overlap See 1.0.0.0/9 at 2026-12-01T00:00:00Z." ]
cheapest=$(sed -n 6p report | tr -s ' ')
all=p1+p2+p3+p4+p5+p6+p7+p8+p9+p10+p11+p12
[ "$cheapest" = "$all 24.0 240.00 120.00 360.00 240.00 240.00 $((31 * 288))" ]
[ "$(tail -n 1 report | tr -s ' ')" = "12.0.0.0/9 p12, upstream 1.0 1.0" ]

# If I have one offer, half of the combinations are listed, and each saves R$ 20 less.
"$PROGRAM" offers routes traffic --price 10 --have p12 > report
cheapest=$(sed -n 7p report | tr -s ' ')
[ "$cheapest" = "$all 24.0 240.00 120.00 360.00 220.00 220.00 $((31 * 288))" ]
[ "$(grep -c '^p[0-9]' report)" = $((2 * 2048)) ]

# With three of the offers, each row of the ledger adds up to the 60 Mbps that were measured.
head -n 4 offers > three_offers
grep -E '^(link|p[123]),' routes > three_routes
"$PROGRAM" three_offers three_routes traffic --price 10 --ledger > ledger 2> warnings
[ "$(cat warnings)" = "$overlap See 1.0.0.0/9 at 2026-12-01T00:00:00Z." ]
awk -F, '
  NR > 1 && $3 + $4 + $5 + $6 + $7 + $8 == 60 * 37500000 { balanced++ }
  END { exit !(balanced == NR - 1 && balanced == 8 * 31 * 288) }
' ledger

# Now every offer is a fallback for all the others, and every second one has room for 1 Mbps more
# than its own. With all twelve, that's just enough for the rest's overflow.
awk -F, -v OFS=, 'NR > 1 && NR % 2 == 1 { $3 = 5 } { print }' offers > uneven_offers
awk 'BEGIN {
  for (offer = 1; offer <= 12; offer++)
    for (other = 1; other <= 12; other++) printf "p%d,%d.0.0.0/10\n", offer, other
}' | cat routes - > overlapping_routes
"$PROGRAM" uneven_offers overlapping_routes traffic --price 10 --steer "$all" > report
[ "$(sed -n '4s/.*in this order: //p' report)" = "$(echo "$all" | sed 's/+/, /g')" ]
cheapest=$(sed -n 8p report | tr -s ' ')
[ "$cheapest" = "$all 12.0 120.00 120.00 240.00 360.00 360.00 60.00 $((31 * 288))" ]
