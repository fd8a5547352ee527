interval,block,bytes
2026-11-03T00:00:00-03:00,198.18.0.0/18,272250000000
2026-11-03T00:00:00-03:00,198.18.64.0/18,420750000000
2026-11-03T00:00:00-03:00,2001:db8:f00::/40,222750000000
2026-11-03T00:00:00-03:00,198.18.192.0/18,61875000000
2026-11-03T00:00:00-03:00,203.0.113.0/24,173250000000
2026-11-03T00:00:00-03:00,192.0.2.0/24,334125000000
2026-11-03T01:00:00-03:00,198.18.0.0/18,173250000000
2026-11-03T01:00:00-03:00,198.18.64.0/18,267750000000
2026-11-03T01:00:00-03:00,2001:db8:f00::/40,141750000000
2026-11-03T01:00:00-03:00,198.18.192.0/18,39375000000
2026-11-03T01:00:00-03:00,203.0.113.0/24,110250000000
2026-11-03T01:00:00-03:00,192.0.2.0/24,212625000000
2026-11-03T02:00:00-03:00,198.18.0.0/18,108900000000
2026-11-03T02:00:00-03:00,198.18.64.0/18,168300000000
2026-11-03T02:00:00-03:00,2001:db8:f00::/40,89100000000
2026-11-03T02:00:00-03:00,198.18.192.0/18,24750000000
2026-11-03T02:00:00-03:00,203.0.113.0/24,69300000000
2026-11-03T02:00:00-03:00,192.0.2.0/24,133650000000
2026-11-03T03:00:00-03:00,198.18.0.0/18,74250000000
2026-11-03T03:00:00-03:00,198.18.64.0/18,114750000000
2026-11-03T03:00:00-03:00,2001:db8:f00::/40,60750000000
2026-11-03T03:00:00-03:00,198.18.192.0/18,16875000000
2026-11-03T03:00:00-03:00,203.0.113.0/24,47250000000
2026-11-03T03:00:00-03:00,192.0.2.0/24,91125000000
2026-11-03T04:00:00-03:00,198.18.0.0/18,59400000000
2026-11-03T04:00:00-03:00,198.18.64.0/18,91800000000
2026-11-03T04:00:00-03:00,2001:db8:f00::/40,48600000000
2026-11-03T04:00:00-03:00,198.18.192.0/18,13500000000
2026-11-03T04:00:00-03:00,203.0.113.0/24,37800000000
2026-11-03T04:00:00-03:00,192.0.2.0/24,72900000000
2026-11-03T05:00:00-03:00,198.18.0.0/18,59400000000
2026-11-03T05:00:00-03:00,198.18.64.0/18,91800000000
2026-11-03T05:00:00-03:00,2001:db8:f00::/40,48600000000
2026-11-03T05:00:00-03:00,198.18.192.0/18,13500000000
2026-11-03T05:00:00-03:00,203.0.113.0/24,37800000000
2026-11-03T05:00:00-03:00,192.0.2.0/24,72900000000
2026-11-03T06:00:00-03:00,198.18.0.0/18,89100000000
2026-11-03T06:00:00-03:00,198.18.64.0/18,137700000000
2026-11-03T06:00:00-03:00,2001:db8:f00::/40,72900000000
2026-11-03T06:00:00-03:00,198.18.192.0/18,20250000000
2026-11-03T06:00:00-03:00,203.0.113.0/24,56700000000
2026-11-03T06:00:00-03:00,192.0.2.0/24,109350000000
2026-11-03T07:00:00-03:00,198.18.0.0/18,138600000000
2026-11-03T07:00:00-03:00,198.18.64.0/18,214200000000
2026-11-03T07:00:00-03:00,2001:db8:f00::/40,113400000000
2026-11-03T07:00:00-03:00,198.18.192.0/18,31500000000
2026-11-03T07:00:00-03:00,203.0.113.0/24,88200000000
2026-11-03T07:00:00-03:00,192.0.2.0/24,170100000000
2026-11-03T08:00:00-03:00,198.18.0.0/18,178200000000
2026-11-03T08:00:00-03:00,198.18.64.0/18,275400000000
2026-11-03T08:00:00-03:00,2001:db8:f00::/40,145800000000
2026-11-03T08:00:00-03:00,198.18.192.0/18,40500000000
2026-11-03T08:00:00-03:00,203.0.113.0/24,113400000000
2026-11-03T08:00:00-03:00,192.0.2.0/24,218700000000
2026-11-03T09:00:00-03:00,198.18.0.0/18,207900000000
2026-11-03T09:00:00-03:00,198.18.64.0/18,321300000000
2026-11-03T09:00:00-03:00,2001:db8:f00::/40,170100000000
2026-11-03T09:00:00-03:00,198.18.192.0/18,47250000000
2026-11-03T09:00:00-03:00,203.0.113.0/24,132300000000
2026-11-03T09:00:00-03:00,192.0.2.0/24,255150000000
2026-11-03T10:00:00-03:00,198.18.0.0/18,227700000000
2026-11-03T10:00:00-03:00,198.18.64.0/18,351900000000
2026-11-03T10:00:00-03:00,2001:db8:f00::/40,186300000000
2026-11-03T10:00:00-03:00,198.18.192.0/18,51750000000
2026-11-03T10:00:00-03:00,203.0.113.0/24,144900000000
2026-11-03T10:00:00-03:00,192.0.2.0/24,279450000000
2026-11-03T11:00:00-03:00,198.18.0.0/18,247500000000
2026-11-03T11:00:00-03:00,198.18.64.0/18,382500000000
2026-11-03T11:00:00-03:00,2001:db8:f00::/40,202500000000
2026-11-03T11:00:00-03:00,198.18.192.0/18,56250000000
2026-11-03T11:00:00-03:00,203.0.113.0/24,157500000000
2026-11-03T11:00:00-03:00,192.0.2.0/24,303750000000
2026-11-03T12:00:00-03:00,198.18.0.0/18,277200000000
2026-11-03T12:00:00-03:00,198.18.64.0/18,428400000000
2026-11-03T12:00:00-03:00,2001:db8:f00::/40,226800000000
2026-11-03T12:00:00-03:00,198.18.192.0/18,63000000000
2026-11-03T12:00:00-03:00,203.0.113.0/24,176400000000
2026-11-03T12:00:00-03:00,192.0.2.0/24,340200000000
2026-11-03T13:00:00-03:00,198.18.0.0/18,272250000000
2026-11-03T13:00:00-03:00,198.18.64.0/18,420750000000
2026-11-03T13:00:00-03:00,2001:db8:f00::/40,222750000000
2026-11-03T13:00:00-03:00,198.18.192.0/18,61875000000
2026-11-03T13:00:00-03:00,203.0.113.0/24,173250000000
2026-11-03T13:00:00-03:00,192.0.2.0/24,334125000000
2026-11-03T14:00:00-03:00,198.18.0.0/18,257400000000
2026-11-03T14:00:00-03:00,198.18.64.0/18,397800000000
2026-11-03T14:00:00-03:00,2001:db8:f00::/40,210600000000
2026-11-03T14:00:00-03:00,198.18.192.0/18,58500000000
2026-11-03T14:00:00-03:00,203.0.113.0/24,163800000000
2026-11-03T14:00:00-03:00,192.0.2.0/24,315900000000
2026-11-03T15:00:00-03:00,198.18.0.0/18,262350000000
2026-11-03T15:00:00-03:00,198.18.64.0/18,405450000000
2026-11-03T15:00:00-03:00,2001:db8:f00::/40,214650000000
2026-11-03T15:00:00-03:00,198.18.192.0/18,59625000000
2026-11-03T15:00:00-03:00,203.0.113.0/24,166950000000
2026-11-03T15:00:00-03:00,192.0.2.0/24,321975000000
2026-11-03T16:00:00-03:00,198.18.0.0/18,282150000000
2026-11-03T16:00:00-03:00,198.18.64.0/18,436050000000
2026-11-03T16:00:00-03:00,2001:db8:f00::/40,230850000000
2026-11-03T16:00:00-03:00,198.18.192.0/18,64125000000
2026-11-03T16:00:00-03:00,203.0.113.0/24,179550000000
2026-11-03T16:00:00-03:00,192.0.2.0/24,346275000000
2026-11-03T17:00:00-03:00,198.18.0.0/18,316800000000
2026-11-03T17:00:00-03:00,198.18.64.0/18,489600000000
2026-11-03T17:00:00-03:00,2001:db8:f00::/40,259200000000
2026-11-03T17:00:00-03:00,198.18.192.0/18,72000000000
2026-11-03T17:00:00-03:00,203.0.113.0/24,201600000000
2026-11-03T17:00:00-03:00,192.0.2.0/24,388800000000
2026-11-03T18:00:00-03:00,198.18.0.0/18,366300000000
2026-11-03T18:00:00-03:00,198.18.64.0/18,566100000000
2026-11-03T18:00:00-03:00,2001:db8:f00::/40,299700000000
2026-11-03T18:00:00-03:00,198.18.192.0/18,83250000000
2026-11-03T18:00:00-03:00,203.0.113.0/24,233100000000
2026-11-03T18:00:00-03:00,192.0.2.0/24,449550000000
2026-11-03T19:00:00-03:00,198.18.0.0/18,425700000000
2026-11-03T19:00:00-03:00,198.18.64.0/18,657900000000
2026-11-03T19:00:00-03:00,2001:db8:f00::/40,348300000000
2026-11-03T19:00:00-03:00,198.18.192.0/18,96750000000
2026-11-03T19:00:00-03:00,203.0.113.0/24,270900000000
2026-11-03T19:00:00-03:00,192.0.2.0/24,522450000000
2026-11-03T20:00:00-03:00,198.18.0.0/18,475200000000
2026-11-03T20:00:00-03:00,198.18.64.0/18,734400000000
2026-11-03T20:00:00-03:00,2001:db8:f00::/40,388800000000
2026-11-03T20:00:00-03:00,198.18.192.0/18,108000000000
2026-11-03T20:00:00-03:00,203.0.113.0/24,302400000000
2026-11-03T20:00:00-03:00,192.0.2.0/24,583200000000
2026-11-03T21:00:00-03:00,198.18.0.0/18,495000000000
2026-11-03T21:00:00-03:00,198.18.64.0/18,765000000000
2026-11-03T21:00:00-03:00,2001:db8:f00::/40,405000000000
2026-11-03T21:00:00-03:00,198.18.192.0/18,112500000000
2026-11-03T21:00:00-03:00,203.0.113.0/24,315000000000
2026-11-03T21:00:00-03:00,192.0.2.0/24,607500000000
2026-11-03T22:00:00-03:00,198.18.0.0/18,465300000000
2026-11-03T22:00:00-03:00,198.18.64.0/18,719100000000
2026-11-03T22:00:00-03:00,2001:db8:f00::/40,380700000000
2026-11-03T22:00:00-03:00,198.18.192.0/18,105750000000
2026-11-03T22:00:00-03:00,203.0.113.0/24,296100000000
2026-11-03T22:00:00-03:00,192.0.2.0/24,571050000000
2026-11-03T23:00:00-03:00,198.18.0.0/18,376200000000
2026-11-03T23:00:00-03:00,198.18.64.0/18,581400000000
2026-11-03T23:00:00-03:00,2001:db8:f00::/40,307800000000
2026-11-03T23:00:00-03:00,198.18.192.0/18,85500000000
2026-11-03T23:00:00-03:00,203.0.113.0/24,239400000000
2026-11-03T23:00:00-03:00,192.0.2.0/24,461700000000
