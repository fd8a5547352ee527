// Which intervals count as overfull.
import server/scenarios { CommandResult }
import ../main { Files, offer, row }

test "a link that's too small in a quiet interval is overfull" with scenarios {
  files = Files {
    offers: [offer("cloud", reais: 50, mbps: 100)],
    routes: ["cloud,10.0.0.0/8"],
    traffic: [
      row("03:00", "10.1.0.0/16", mbps: 400),
      row("03:05", "10.1.0.0/16", mbps: 80),
      row("03:05", "192.0.2.0/24", mbps: 500),
    ],
  }

  stdout = """
    2 intervals of 300 s, starting from 2026-11-01T03:00:00Z to 2026-11-01T03:05:00Z

    Monthly cost in R$, cheapest first, with the upstream billed at percentile 95
    offers  billed Mbps  upstream   fees    total  sure saving  at most  overfull
    cloud         500.0   1000.00  50.00  1050.00       110.00   110.00         1
    none          580.0   1160.00   0.00  1160.00         0.00     0.00         0
    Overfull counts the intervals in which an offer may get more than its capacity. Routers drop the excess unless you steer it to the upstream.

    Peak traffic in Mbps, averaged over the 1 busiest interval
    offers  cloud  upstream  overflow  unsure  total
    cloud    80.0     500.0       0.0     0.0  580.0
    none      0.0     580.0       0.0     0.0  580.0

    Every measured block can be assigned confidently.

    """

  expect files.run() == CommandResult { stdout }
}

test "an exactly full link isn't overfull, but one with a byte more is" with scenarios {
  files = Files {
    offers: [offer("ix", reais: 50, mbps: 100), offer("video", reais: 60, mbps: 100)],
    routes: ["ix,10.1.0.0/16", "video,10.2.0.0/16"],
    traffic: [
      row("03:00", "10.1.0.0/16", mbps: 100),
      row("03:00", "10.2.0.0/16", mbps: 100, extra_bytes: 1),
      row("03:00", "192.0.2.0/24", mbps: 300),
      row("03:05", "10.1.0.0/16", mbps: 100),
      row("03:05", "10.2.0.0/16", mbps: 100),
      row("03:05", "192.0.2.0/24", mbps: 300),
    ],
  }

  stdout = """
    2 intervals of 300 s, starting from 2026-11-01T03:00:00Z to 2026-11-01T03:05:00Z

    Monthly cost in R$, cheapest first, with the upstream billed at percentile 95
    offers    billed Mbps  upstream    fees    total  sure saving  at most  overfull
    ix+video        300.0    600.00  110.00   710.00       290.00   290.00         1
    ix              400.0    800.00   50.00   850.00       150.00   150.00         0
    video           400.0    800.00   60.00   860.00       140.00   140.00         1
    none            500.0   1000.00    0.00  1000.00         0.00     0.00         0
    Overfull counts the intervals in which an offer may get more than its capacity. Routers drop the excess unless you steer it to the upstream.

    Peak traffic in Mbps, averaged over the 1 busiest interval
    offers       ix  video  upstream  overflow  unsure  total
    ix+video  100.0  100.0     300.0       0.0     0.0  500.0
    ix        100.0    0.0     400.0       0.0     0.0  500.0
    video       0.0  100.0     400.0       0.0     0.0  500.0
    none        0.0    0.0     500.0       0.0     0.0  500.0

    Every measured block can be assigned confidently.

    """

  expect files.run() == CommandResult { stdout }
}

test "an interval counts once, however many offers are overfull in it" with scenarios {
  files = Files {
    offers: [offer("ix", reais: 50, mbps: 100), offer("video", reais: 60, mbps: 100)],
    routes: ["ix,10.1.0.0/16", "video,10.2.0.0/16"],
    traffic: [
      row("03:00", "10.1.0.0/16", mbps: 150),
      row("03:00", "10.2.0.0/16", mbps: 150),
      row("03:05", "10.1.0.0/16", mbps: 150),
      row("03:05", "10.2.0.0/16", mbps: 10),
      row("03:10", "10.1.0.0/16", mbps: 10),
      row("03:10", "10.2.0.0/16", mbps: 150),
      row("03:15", "10.1.0.0/16", mbps: 10),
      row("03:15", "10.2.0.0/16", mbps: 10),
    ],
  }

  stdout = """
    4 intervals of 300 s, starting from 2026-11-01T03:00:00Z to 2026-11-01T03:15:00Z

    Monthly cost in R$, cheapest first, with the upstream billed at percentile 95
    offers    billed Mbps  upstream    fees   total  sure saving  at most  overfull
    ix+video        100.0    200.00  110.00  310.00       290.00   290.00         3
    ix              200.0    400.00   50.00  450.00       150.00   150.00         2
    video           200.0    400.00   60.00  460.00       140.00   140.00         2
    none            300.0    600.00    0.00  600.00         0.00     0.00         0
    Overfull counts the intervals in which an offer may get more than its capacity. Routers drop the excess unless you steer it to the upstream.

    Peak traffic in Mbps, averaged over the 1 busiest interval
    offers       ix  video  upstream  overflow  unsure  total
    ix+video  100.0  100.0       0.0     100.0     0.0  300.0
    ix        100.0    0.0     150.0      50.0     0.0  300.0
    video       0.0  100.0     150.0      50.0     0.0  300.0
    none        0.0    0.0     300.0       0.0     0.0  300.0

    Every measured block can be assigned confidently.

    """

  expect files.run() == CommandResult { stdout }
}

test "unsure traffic can make an offer overfull" with scenarios {
  files = Files {
    offers: [offer("ix", reais: 50, mbps: 100)],
    routes: ["ix,2001:db8::/33"],
    traffic: [
      row("03:00", "2001:db8::/48", mbps: 70),
      row("03:00", "2001:db8::/32", mbps: 40),
      row("03:05", "2001:db8::/48", mbps: 70),
      row("03:05", "2001:db8::/32", mbps: 30),
    ],
  }

  stdout = """
    2 intervals of 300 s, starting from 2026-11-01T03:00:00Z to 2026-11-01T03:05:00Z
    Warning: traffic rows overlap in 2 intervals, and are added up. See 2001:db8::/32 at 2026-11-01T03:00:00Z.

    Monthly cost in R$, cheapest first, with the upstream billed at percentile 95
    offers  billed Mbps  upstream   fees   total  sure saving  at most  overfull
    ix             40.0     80.00  50.00  130.00        90.00   150.00         1
    none          110.0    220.00   0.00  220.00         0.00     0.00         0
    Overfull counts the intervals in which an offer may get more than its capacity. Routers drop the excess unless you steer it to the upstream.

    Peak traffic in Mbps, averaged over the 1 busiest interval
    offers    ix  upstream  overflow  unsure  total
    ix      70.0       0.0       0.0    40.0  110.0
    none     0.0     110.0       0.0     0.0  110.0

    Unsure blocks, which at least one combination splits between links
    block          may go to     peak Mbps  own peak Mbps
    2001:db8::/32  ix, upstream       40.0           40.0

    """

  expect files.run() == CommandResult { stdout }
}
