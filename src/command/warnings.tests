// The lines that say when a report could mislead.
import server/scenarios { CommandResult }
import ../main { Files, offer, row, usual_files }

test "a gap in the traffic gets a warning" with scenarios {
  an_hour_later = "2026-11-02T00:00:00Z,::/0,1"
  files = Files { ..usual_files, traffic: usual_files.traffic + [an_hour_later] }
  expect files.run().stdout.contains("Warning: the file skips 11 intervals")
  expect not files.run("--interval-seconds 3600").stdout.contains("Warning")
}

test "the ledger warns of skipped intervals on standard error" with scenarios {
  hourly = Files {
    offers: [offer("ix", reais: 50, mbps: 100)],
    routes: ["ix,10.0.0.0/8"],
    traffic: [
      row("03:00", "10.1.0.0/16", mbps: 60, seconds: 3600),
      row("04:00", "10.1.0.0/16", mbps: 80, seconds: 3600),
    ],
  }

  without_offers = """
    offers,interval,ix,upstream,overflow,unsure,total
    none,2026-11-01T03:00:00Z,0,27000000000,0,0,27000000000
    none,2026-11-01T04:00:00Z,0,36000000000,0,0,36000000000

    """

  expect hourly.run("--ledger") == CommandResult {
    stdout: without_offers
      + "ix,2026-11-01T03:00:00Z,3750000000,0,23250000000,0,27000000000\n"
      + "ix,2026-11-01T04:00:00Z,3750000000,0,32250000000,0,36000000000\n",
    stderr: "Warning: the file skips 11 intervals, which the estimates leave out."
      + " Is --interval-seconds right?\n",
  }

  expect hourly.run("--interval-seconds 3600 --ledger") == CommandResult {
    stdout: without_offers
      + "ix,2026-11-01T03:00:00Z,27000000000,0,0,0,27000000000\n"
      + "ix,2026-11-01T04:00:00Z,36000000000,0,0,0,36000000000\n",
  }
}

test "offers that have no routes get a warning" with scenarios {
  files = Files {
    offers: [
      offer("ix", reais: 50, mbps: 1000),
      offer("video", reais: 50, mbps: 1000),
      offer("cloud", reais: 50, mbps: 1000),
    ],
    routes: ["video,10.0.0.0/8"],
    traffic: [row("03:00", "10.0.0.0/8", mbps: 800)],
  }

  stdout = """
    1 interval of 300 s, starting from 2026-11-01T03:00:00Z to 2026-11-01T03:00:00Z
    Warning: no routes are listed for ix, cloud. Is the routes' file complete?
    Already connected to ix

    Monthly cost in R$, cheapest first, with the upstream billed at percentile 95
    offers          billed Mbps  upstream    fees    total  sure saving  at most  overfull
    ix+video                0.0      0.00  100.00   100.00      1550.00  1550.00         0
    ix+video+cloud          0.0      0.00  150.00   150.00      1500.00  1500.00         0
    ix                    800.0   1600.00   50.00  1650.00         0.00     0.00         0
    ix+cloud              800.0   1600.00  100.00  1700.00       -50.00   -50.00         0

    Peak traffic in Mbps, averaged over the 1 busiest interval
    offers           ix  video  cloud  upstream  overflow  unsure  total
    ix+video        0.0  800.0    0.0       0.0       0.0     0.0  800.0
    ix+video+cloud  0.0  800.0    0.0       0.0       0.0     0.0  800.0
    ix              0.0    0.0    0.0     800.0       0.0     0.0  800.0
    ix+cloud        0.0    0.0    0.0     800.0       0.0     0.0  800.0

    Every measured block can be assigned confidently.

    """

  expect files.run("--have ix") == CommandResult { stdout }
}

test "a block that's left in beside its halves gets a warning" with scenarios {
  files = Files {
    offers: [offer("ix", reais: 50, mbps: 1000)],
    routes: ["ix,10.0.0.0/9"],
    traffic: [
      row("03:00", "10.0.0.0/9", mbps: 400),
      row("03:00", "10.128.0.0/9", mbps: 400),
      row("03:00", "10.0.0.0/8", mbps: 800),
      row("03:05", "10.0.0.0/9", mbps: 300),
      row("03:05", "10.128.0.0/9", mbps: 300),
      row("03:05", "10.0.0.0/8", mbps: 600),
      row("03:10", "10.0.0.0/9", mbps: 100),
      row("03:10", "10.128.0.0/9", mbps: 100),
    ],
  }

  stdout = """
    3 intervals of 300 s, starting from 2026-11-01T03:00:00Z to 2026-11-01T03:10:00Z
    Warning: traffic rows overlap in 2 intervals, and are added up. See 10.0.0.0/8 at 2026-11-01T03:00:00Z.

    Monthly cost in R$, cheapest first, with the upstream billed at percentile 95
    offers  billed Mbps  upstream   fees    total  sure saving  at most  overfull
    ix           1200.0   2400.00  50.00  2450.00       750.00  1950.00         1
    none         1600.0   3200.00   0.00  3200.00         0.00     0.00         0
    Overfull counts the intervals in which an offer may get more than its capacity. Routers drop the excess unless you steer it to the upstream.

    Peak traffic in Mbps, averaged over the 1 busiest interval
    offers     ix  upstream  overflow  unsure   total
    ix      400.0     400.0       0.0   800.0  1600.0
    none      0.0    1600.0       0.0     0.0  1600.0

    Unsure blocks, which at least one combination splits between links
    block       may go to     peak Mbps  own peak Mbps
    10.0.0.0/8  ix, upstream      800.0          800.0

    """

  expect files.run() == CommandResult { stdout }
}

test "offers that advertise the same block are named in the order that decides the tie"
    with scenarios {
  files = Files {
    offers: [
      offer("video", reais: 50, mbps: 1000),
      offer("ix", reais: 50, mbps: 100),
      offer("cloud", reais: 50, mbps: 1000),
    ],
    routes: [
      "ix,10.0.0.0/8",
      "video,10.0.0.0/8",
      "ix,20.0.0.0/7",
      "cloud,20.0.0.0/8",
      "cloud,20.0.0.0/8",
      "upstream,20.0.0.0/8",
    ],
    traffic: [row("03:00", "10.0.0.0/8", mbps: 800)],
  }

  stdout = """
    1 interval of 300 s, starting from 2026-11-01T03:00:00Z to 2026-11-01T03:00:00Z
    Already connected to ix
    Where offers advertise the same block, your routers have to prefer them in this order: video, ix

    Monthly cost in R$, cheapest first, with the upstream billed at percentile 95
    offers          billed Mbps  upstream    fees    total  sure saving  at most  overfull
    video+ix                0.0      0.00  100.00   100.00      1350.00  1350.00         0
    video+ix+cloud          0.0      0.00  150.00   150.00      1300.00  1300.00         0
    ix                    700.0   1400.00   50.00  1450.00         0.00     0.00         1
    ix+cloud              700.0   1400.00  100.00  1500.00       -50.00   -50.00         1
    Overfull counts the intervals in which an offer may get more than its capacity. Routers drop the excess unless you steer it to the upstream.

    Peak traffic in Mbps, averaged over the 1 busiest interval
    offers          video     ix  cloud  upstream  overflow  unsure  total
    video+ix        800.0    0.0    0.0       0.0       0.0     0.0  800.0
    video+ix+cloud  800.0    0.0    0.0       0.0       0.0     0.0  800.0
    ix                0.0  100.0    0.0       0.0     700.0     0.0  800.0
    ix+cloud          0.0  100.0    0.0       0.0     700.0     0.0  800.0

    Every measured block can be assigned confidently.

    """

  expect files.run("--have ix") == CommandResult { stdout }
}

// These skip 03:05, have no routes for cloud, repeat rows, and give ix and video the same block.
const with_every_pitfall = Files {
  offers: [
    offer("video", reais: 100, mbps: 400),
    offer("ix", reais: 50, mbps: 1000),
    offer("cloud", reais: 50, mbps: 1000),
  ],
  routes: ["ix,10.1.0.0/17", "video,10.1.0.0/17", "video,10.1.128.0/17"],
  traffic: [
    row("03:10", "2001:DB8::/32", mbps: 0),
    row("03:10", "10.1.0.0/16", mbps: 10),
    row("03:10", "10.1.0.0/16", mbps: 10),
    row("03:00", "10.1.0.0/16", mbps: 250),
    row("03:00", "10.1.0.0/16", mbps: 250),
    row("03:00", "2001:db8::/32", mbps: 0),
    row("03:00", "2001:db8:0::/32", mbps: 0),
  ],
}

test "all the lines that explain a report come in order" with scenarios {
  stdout = """
    2 intervals of 300 s, starting from 2026-11-01T03:00:00Z to 2026-11-01T03:10:00Z
    Warning: the file skips 1 interval, which the estimates leave out. Is --interval-seconds right?
    Warning: no routes are listed for cloud. Is the routes' file complete?
    Warning: traffic rows overlap in 2 intervals, and are added up. See 2001:DB8::/32 at 2026-11-01T03:00:00Z.
    Already connected to ix
    Steering the overflow of video
    Where offers advertise the same block, your routers have to prefer them in this order: video, ix

    Monthly cost in R$, cheapest first, with the upstream billed at percentile 95
    offers          billed Mbps  upstream    fees    total  sure saving  at most  from steering  overfull
    video+ix              100.0    200.00  150.00   350.00      -300.00   700.00           0.00         1
    video+ix+cloud        100.0    200.00  200.00   400.00      -350.00   650.00           0.00         1
    ix                    500.0   1000.00   50.00  1050.00         0.00     0.00           0.00         0
    ix+cloud              500.0   1000.00  100.00  1100.00     -1050.00   950.00           0.00         0
    With unsure traffic, you may pay from 50.00 to 1050.00 today. Sure saving is measured from the first, and at most from the second.
    Overfull counts the intervals in which an offer may get more than its capacity. Routers drop the excess unless you steer it to the upstream.

    Peak traffic in Mbps, averaged over the 1 busiest interval
    offers          video   ix  cloud  upstream  overflow  unsure  total  steered
    video+ix        400.0  0.0    0.0       0.0     100.0     0.0  500.0      0.0
    video+ix+cloud  400.0  0.0    0.0       0.0     100.0     0.0  500.0      0.0
    ix                0.0  0.0    0.0       0.0       0.0   500.0  500.0      0.0
    ix+cloud          0.0  0.0    0.0       0.0       0.0   500.0  500.0      0.0

    Unsure blocks, which at least one combination splits between links
    block        may go to     peak Mbps  own peak Mbps
    10.1.0.0/16  ix, upstream      500.0          500.0

    """

  expect with_every_pitfall.run("--have ix --steer video") == CommandResult { stdout }
}

test "the ledger's warnings go to standard error, in order" with scenarios {
  stdout = """
    offers,interval,video,ix,cloud,upstream,overflow,unsure,total
    ix+cloud,2026-11-01T03:00:00Z,0,0,0,0,0,18750000000,18750000000
    ix+cloud,2026-11-01T03:10:00Z,0,0,0,0,0,750000000,750000000
    video+ix+cloud,2026-11-01T03:00:00Z,15000000000,0,0,0,3750000000,0,18750000000
    video+ix+cloud,2026-11-01T03:10:00Z,750000000,0,0,0,0,0,750000000

    """

  stderr = """
    Warning: the file skips 1 interval, which the estimates leave out. Is --interval-seconds right?
    Warning: no routes are listed for cloud. Is the routes' file complete?
    Warning: traffic rows overlap in 2 intervals, and are added up. See 2001:DB8::/32 at 2026-11-01T03:00:00Z.

    """

  expect with_every_pitfall.run("--have ix+cloud --ledger") == CommandResult { stdout, stderr }
}
