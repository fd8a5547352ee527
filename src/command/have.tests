// Starting from the offers that --have names.
import server/scenarios { CommandResult }
import ../main { Files, offer, printed_lines, row, usual_files }

// Video's block is also the exchange's, and cloud's is its own.
const exchange_video_and_cloud = Files {
  offers: [
    offer("video", reais: 900, mbps: 3000),
    offer("exchange", reais: 1200, mbps: 5000),
    offer("cloud", reais: 500, mbps: 1000),
  ],
  routes: [
    "video,10.1.0.0/16",
    "exchange,10.1.0.0/16",
    "exchange,10.2.0.0/16",
    "cloud,10.3.0.0/16",
  ],
  traffic: [
    row("03:00", "10.1.0.0/16", mbps: 2500),
    row("03:00", "10.2.0.0/16", mbps: 1000),
    row("03:00", "10.3.0.0/16", mbps: 600),
    row("03:00", "192.0.2.0/24", mbps: 1500),
  ],
}

test "savings are measured against the offers that I have" with scenarios {
  stdout = """
    1 interval of 300 s, starting from 2026-11-01T03:00:00Z to 2026-11-01T03:00:00Z
    Already connected to exchange
    Where offers advertise the same block, your routers have to prefer them in this order: video, exchange

    Monthly cost in R$, cheapest first, with the upstream billed at percentile 95
    offers                billed Mbps  upstream     fees    total  sure saving  at most  overfull
    exchange+cloud             1500.0   3000.00  1700.00  4700.00       700.00   700.00         0
    exchange                   2100.0   4200.00  1200.00  5400.00         0.00     0.00         0
    video+exchange+cloud       1500.0   3000.00  2600.00  5600.00      -200.00  -200.00         0
    video+exchange             2100.0   4200.00  2100.00  6300.00      -900.00  -900.00         0

    Peak traffic in Mbps, averaged over the 1 busiest interval
    offers                 video  exchange  cloud  upstream  overflow  unsure   total
    exchange+cloud           0.0    3500.0  600.0    1500.0       0.0     0.0  5600.0
    exchange                 0.0    3500.0    0.0    2100.0       0.0     0.0  5600.0
    video+exchange+cloud  2500.0    1000.0  600.0    1500.0       0.0     0.0  5600.0
    video+exchange        2500.0    1000.0    0.0    2100.0       0.0     0.0  5600.0

    Every measured block can be assigned confidently.

    """

  expect exchange_video_and_cloud.run("--have exchange") == CommandResult { stdout }
}

test "the ledger lists just the combinations with the offers that I have" with scenarios {
  stdout = """
    offers,interval,video,exchange,cloud,upstream,overflow,unsure,total
    video+cloud,2026-11-01T03:00:00Z,93750000000,0,22500000000,93750000000,0,0,210000000000
    video+exchange+cloud,2026-11-01T03:00:00Z,93750000000,37500000000,22500000000,56250000000,0,0,210000000000

    """

  expect exchange_video_and_cloud.run("--have cloud+video --ledger") == CommandResult { stdout }
}

test "if I have every offer there's one row, and no other row's overfull is explained"
    with scenarios {
  files = Files {
    offers: [offer("ix", reais: 50, mbps: 500), offer("video", reais: 50, mbps: 100)],
    routes: ["video,10.1.0.0/16", "ix,10.1.0.0/16"],
    traffic: [
      row("03:00", "10.1.0.0/16", mbps: 400),
      row("03:00", "192.0.2.0/24", mbps: 50),
      row("03:05", "10.1.0.0/16", mbps: 100),
      row("03:05", "192.0.2.0/24", mbps: 120),
    ],
  }

  stdout = """
    2 intervals of 300 s, starting from 2026-11-01T03:00:00Z to 2026-11-01T03:05:00Z
    Already connected to ix+video
    Where offers advertise the same block, your routers have to prefer them in this order: ix, video

    Monthly cost in R$, cheapest first, with the upstream billed at percentile 95
    offers    billed Mbps  upstream    fees   total  sure saving  at most  overfull
    ix+video        120.0    240.00  100.00  340.00         0.00     0.00         0

    Peak traffic in Mbps, averaged over the 1 busiest interval
    offers       ix  video  upstream  overflow  unsure  total
    ix+video  400.0    0.0      50.0       0.0     0.0  450.0

    Every measured block can be assigned confidently.

    """

  expect files.run("--have video+ix") == CommandResult { stdout }
}

test "what I pay today is after steering" with scenarios {
  files = Files {
    offers: [
      offer("video", reais: 50, mbps: 100),
      offer("ix", reais: 50, mbps: 100),
      offer("cloud", reais: 30, mbps: 100),
    ],
    routes: ["video,10.1.0.0/16", "ix,10.1.0.0/16", "cloud,10.1.0.0/16"],
    traffic: [
      row("03:00", "10.1.0.0/16", mbps: 260),
      row("03:00", "192.0.2.0/24", mbps: 100),
      row("03:10", "10.1.0.0/16", mbps: 120),
      row("03:10", "192.0.2.0/24", mbps: 40),
    ],
  }

  stdout = """
    2 intervals of 300 s, starting from 2026-11-01T03:00:00Z to 2026-11-01T03:10:00Z
    Warning: the file skips 1 interval, which the estimates leave out. Is --interval-seconds right?
    Already connected to video+ix
    Steering the overflow of video
    Where offers advertise the same block, your routers have to prefer them in this order: video, ix, cloud

    Monthly cost in R$, cheapest first, with the upstream billed at percentile 95
    offers          billed Mbps  upstream    fees   total  sure saving  at most  from steering  overfull
    video+ix+cloud        100.0    200.00  130.00  330.00        90.00    90.00         320.00         0
    video+ix              160.0    320.00  100.00  420.00         0.00     0.00         200.00         1
    Overfull counts the intervals in which an offer may get more than its capacity. Routers drop the excess unless you steer it to the upstream.

    Peak traffic in Mbps, averaged over the 1 busiest interval
    offers          video     ix  cloud  upstream  overflow  unsure  total  steered
    video+ix+cloud  100.0  100.0   60.0     100.0       0.0     0.0  360.0    160.0
    video+ix        100.0  100.0    0.0     100.0      60.0     0.0  360.0    100.0

    Every measured block can be assigned confidently.

    """

  expect files.run("--steer video --have ix+video") == CommandResult { stdout }
}

test "a new offer's unsure traffic only counts towards the most that it may save" with scenarios {
  files = Files {
    offers: [offer("ix", reais: 50, mbps: 500), offer("cloud", reais: 30, mbps: 500)],
    routes: ["ix,10.1.0.0/16", "cloud,10.2.0.0/17", "cloud,2001:db8::/32"],
    traffic: [
      row("03:00", "10.1.0.0/16", mbps: 200),
      row("03:00", "10.2.0.0/16", mbps: 80),
      row("03:00", "2001:db8::/32", mbps: 40),
      row("03:00", "192.0.2.0/24", mbps: 100),
    ],
  }

  stdout = """
    1 interval of 300 s, starting from 2026-11-01T03:00:00Z to 2026-11-01T03:00:00Z
    Already connected to ix

    Monthly cost in R$, cheapest first, with the upstream billed at percentile 95
    offers    billed Mbps  upstream   fees   total  sure saving  at most  overfull
    ix+cloud        180.0    360.00  80.00  440.00        50.00   210.00         0
    ix              220.0    440.00  50.00  490.00         0.00     0.00         0

    Peak traffic in Mbps, averaged over the 1 busiest interval
    offers       ix  cloud  upstream  overflow  unsure  total
    ix+cloud  200.0   40.0     100.0       0.0    80.0  420.0
    ix        200.0    0.0     220.0       0.0     0.0  420.0

    Unsure blocks, which at least one combination splits between links
    block        may go to        peak Mbps  own peak Mbps
    10.2.0.0/16  cloud, upstream       80.0           80.0

    """

  expect files.run("--have ix") == CommandResult { stdout }
}

test "a free offer that saves nothing comes after what I have" with scenarios {
  files = Files {
    offers: [
      offer("free", reais: 0, mbps: 100),
      offer("ix", reais: 50, mbps: 500),
      offer("video", reais: 40, mbps: 100),
    ],
    routes: ["ix,10.1.0.0/16", "video,10.2.0.0/16", "free,10.3.0.0/16"],
    traffic: [
      row("03:00", "10.1.0.0/16", mbps: 300),
      row("03:00", "10.2.0.0/16", mbps: 60),
      row("03:00", "10.3.0.0/16", mbps: 20),
      row("03:00", "192.0.2.0/24", mbps: 50),
    ],
  }

  stdout = """
    1 interval of 300 s, starting from 2026-11-01T03:00:00Z to 2026-11-01T03:00:00Z
    Already connected to ix

    Monthly cost in R$, cheapest first, with the upstream billed at percentile 95
    offers         billed Mbps  upstream   fees   total  sure saving  at most  overfull
    ix                   150.0    300.00  50.00  350.00         0.00     0.00         0
    free+ix              150.0    300.00  50.00  350.00         0.00     0.00         0
    ix+video             150.0    300.00  90.00  390.00       -40.00   -40.00         0
    free+ix+video        150.0    300.00  90.00  390.00       -40.00   -40.00         0

    Peak traffic in Mbps, averaged over the 1 busiest interval
    offers         free     ix  video  upstream  overflow  unsure  total
    ix              0.0  300.0    0.0     130.0       0.0     0.0  430.0
    free+ix        20.0  300.0    0.0     110.0       0.0     0.0  430.0
    ix+video        0.0  300.0   60.0      70.0       0.0     0.0  430.0
    free+ix+video  20.0  300.0   60.0      50.0       0.0     0.0  430.0

    Every measured block can be assigned confidently.

    """

  expect files.run("--commit 150 --have ix") == CommandResult { stdout }
}

test "traffic that the exchange may already carry isn't a sure saving" with scenarios {
  files = Files {
    offers: [offer("cloud", reais: 30, mbps: 500), offer("ix", reais: 50, mbps: 500)],
    routes: ["ix,10.1.0.0/17", "cloud,10.1.0.0/17", "cloud,10.1.128.0/17"],
    traffic: [row("03:00", "10.1.0.0/16", mbps: 100)],
  }

  lines = printed_lines(files.run("--have ix"))
  expect lines[6] == "cloud+ix 0.0 0.00 80.00 80.00 -30.00 170.00 0"
  expect lines[7] == "ix 100.0 200.00 50.00 250.00 0.00 0.00 0"
}

test "if what I pay today is a range, both ends are given" with scenarios {
  files = Files {
    offers: [offer("ix", reais: 50, mbps: 1000), offer("video", reais: 50, mbps: 1000)],
    routes: ["ix,10.0.0.0/9", "video,20.0.0.0/8"],
    traffic: [row("03:00", "10.0.0.0/8", mbps: 800), row("03:00", "20.0.0.0/8", mbps: 400)],
  }

  stdout = """
    1 interval of 300 s, starting from 2026-11-01T03:00:00Z to 2026-11-01T03:00:00Z
    Already connected to ix

    Monthly cost in R$, cheapest first, with the upstream billed at percentile 95
    offers    billed Mbps  upstream    fees    total  sure saving  at most  overfull
    ix+video        800.0   1600.00  100.00  1700.00      -850.00  2350.00         0
    ix             1200.0   2400.00   50.00  2450.00         0.00     0.00         0
    With unsure traffic, you may pay from 850.00 to 2450.00 today. Sure saving is measured from the first, and at most from the second.

    Peak traffic in Mbps, averaged over the 1 busiest interval
    offers     ix  video  upstream  overflow  unsure   total
    ix+video  0.0  400.0       0.0       0.0   800.0  1200.0
    ix        0.0    0.0     400.0       0.0   800.0  1200.0

    Unsure blocks, which at least one combination splits between links
    block       may go to     peak Mbps  own peak Mbps
    10.0.0.0/8  ix, upstream      800.0          800.0

    """

  expect files.run("--have ix") == CommandResult { stdout }
}

test "the last --have counts" with scenarios {
  expect printed_lines(usual_files.run("--have {each("wide", "search")} --have narrow"))
    == printed_lines(usual_files.run("--have narrow"))
}
