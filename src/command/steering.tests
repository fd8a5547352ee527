// What --steer moves, and what that saves.
import server/scenarios { CommandResult }
import ../main { Files, offer, row }

test "steering makes a small direct link worth buying" with scenarios {
  files = Files {
    offers: [offer("video", reais: 900, mbps: 2000), offer("exchange", reais: 1200, mbps: 3000)],
    routes: ["video,10.1.0.0/16", "exchange,10.1.0.0/16", "exchange,10.2.0.0/16"],
    traffic: [
      row("03:00", "10.1.0.0/16", mbps: 3500),
      row("03:00", "10.2.0.0/16", mbps: 1000),
      row("03:00", "192.0.2.0/24", mbps: 1500),
    ],
  }

  stdout = """
    1 interval of 300 s, starting from 2026-11-01T03:00:00Z to 2026-11-01T03:00:00Z
    Steering the overflow of video
    Where offers advertise the same block, your routers have to prefer them in this order: video, exchange

    Monthly cost in R$, cheapest first, with the upstream billed at percentile 95
    offers          billed Mbps  upstream     fees     total  sure saving  at most  from steering  overfull
    video+exchange       1500.0   3000.00  2100.00   5100.00      6900.00  6900.00        3000.00         0
    exchange             3000.0   6000.00  1200.00   7200.00      4800.00  4800.00           0.00         1
    video                4000.0   8000.00   900.00   8900.00      3100.00  3100.00           0.00         1
    none                 6000.0  12000.00     0.00  12000.00         0.00     0.00           0.00         0
    Overfull counts the intervals in which an offer may get more than its capacity. Routers drop the excess unless you steer it to the upstream.

    Peak traffic in Mbps, averaged over the 1 busiest interval
    offers           video  exchange  upstream  overflow  unsure   total  steered
    video+exchange  2000.0    2500.0    1500.0       0.0     0.0  6000.0   1500.0
    exchange           0.0    3000.0    1500.0    1500.0     0.0  6000.0      0.0
    video           2000.0       0.0    2500.0    1500.0     0.0  6000.0      0.0
    none               0.0       0.0    6000.0       0.0     0.0  6000.0      0.0

    Every measured block can be assigned confidently.

    """

  expect files.run("--steer video") == CommandResult { stdout }
}

test "steering is limited by the overflow, the blocks' bytes and the room" with scenarios {
  files = Files {
    offers: [offer("video", reais: 50, mbps: 100), offer("ix", reais: 50, mbps: 100)],
    routes: ["video,10.1.0.0/16", "video,10.2.0.0/16", "ix,10.2.0.0/15", "video,10.0.0.0/14"],
    traffic: [
      row("03:00", "10.1.0.0/16", mbps: 60),
      row("03:00", "10.2.0.0/16", mbps: 70, extra_bytes: 1),
      row("03:05", "10.1.0.0/16", mbps: 150),
      row("03:05", "10.2.0.0/16", mbps: 20),
      row("03:10", "10.2.0.0/16", mbps: 190),
      row("03:10", "10.3.0.0/16", mbps: 60),
      row("03:15", "10.2.0.0/16", mbps: 10),
      row("03:15", "10.3.0.0/16", mbps: 150),
    ],
  }

  stdout = """
    offers,interval,video,ix,upstream,overflow,unsure,total,steered
    none,2026-11-01T03:00:00Z,0,0,4875000001,0,0,4875000001,0
    none,2026-11-01T03:05:00Z,0,0,6375000000,0,0,6375000000,0
    none,2026-11-01T03:10:00Z,0,0,9375000000,0,0,9375000000,0
    none,2026-11-01T03:15:00Z,0,0,6000000000,0,0,6000000000,0
    video,2026-11-01T03:00:00Z,3750000000,0,0,1125000001,0,4875000001,0
    video,2026-11-01T03:05:00Z,3750000000,0,0,2625000000,0,6375000000,0
    video,2026-11-01T03:10:00Z,3750000000,0,0,5625000000,0,9375000000,0
    video,2026-11-01T03:15:00Z,3750000000,0,0,2250000000,0,6000000000,0
    ix,2026-11-01T03:00:00Z,0,2625000001,2250000000,0,0,4875000001,0
    ix,2026-11-01T03:05:00Z,0,750000000,5625000000,0,0,6375000000,0
    ix,2026-11-01T03:10:00Z,0,3750000000,0,5625000000,0,9375000000,0
    ix,2026-11-01T03:15:00Z,0,3750000000,0,2250000000,0,6000000000,0
    video+ix,2026-11-01T03:00:00Z,3750000000,1125000001,0,0,0,4875000001,1125000001
    video+ix,2026-11-01T03:05:00Z,3750000000,750000000,0,1875000000,0,6375000000,750000000
    video+ix,2026-11-01T03:10:00Z,3750000000,3750000000,0,1875000000,0,9375000000,1500000000
    video+ix,2026-11-01T03:15:00Z,375000000,3750000000,0,1875000000,0,6000000000,0

    """

  expect files.run("--steer video --ledger") == CommandResult { stdout }
}

test "full offers that compete for room move as much as they can" with scenarios {
  files = Files {
    offers: [
      offer("a", reais: 10, mbps: 100),
      offer("b", reais: 10, mbps: 100),
      offer("x", reais: 10, mbps: 50),
      offer("y", reais: 10, mbps: 80),
    ],
    routes: ["a,10.1.0.0/16", "b,10.2.0.0/16", "x,10.1.0.0/16", "x,10.2.0.0/16", "y,10.1.0.0/16"],
    traffic: [row("03:00", "10.1.0.0/16", mbps: 160), row("03:00", "10.2.0.0/16", mbps: 140)],
  }

  stdout = """
    offers,interval,a,b,x,y,upstream,overflow,unsure,total,steered
    none,2026-11-01T03:00:00Z,0,0,0,0,11250000000,0,0,11250000000,0
    a,2026-11-01T03:00:00Z,3750000000,0,0,0,5250000000,2250000000,0,11250000000,0
    b,2026-11-01T03:00:00Z,0,3750000000,0,0,6000000000,1500000000,0,11250000000,0
    x,2026-11-01T03:00:00Z,0,0,1875000000,0,0,9375000000,0,11250000000,0
    y,2026-11-01T03:00:00Z,0,0,0,3000000000,5250000000,3000000000,0,11250000000,0
    a+b,2026-11-01T03:00:00Z,3750000000,3750000000,0,0,0,3750000000,0,11250000000,0
    a+x,2026-11-01T03:00:00Z,3750000000,0,1875000000,0,0,5625000000,0,11250000000,0
    b+x,2026-11-01T03:00:00Z,0,3750000000,1875000000,0,0,5625000000,0,11250000000,0
    a+y,2026-11-01T03:00:00Z,3750000000,0,0,2250000000,5250000000,0,0,11250000000,2250000000
    b+y,2026-11-01T03:00:00Z,0,3750000000,0,3000000000,0,4500000000,0,11250000000,0
    x+y,2026-11-01T03:00:00Z,0,0,1875000000,0,0,9375000000,0,11250000000,0
    a+b+x,2026-11-01T03:00:00Z,3750000000,3750000000,1875000000,0,0,1875000000,0,11250000000,1875000000
    a+b+y,2026-11-01T03:00:00Z,3750000000,3750000000,0,2250000000,0,1500000000,0,11250000000,2250000000
    a+x+y,2026-11-01T03:00:00Z,3750000000,0,1875000000,2250000000,0,3375000000,0,11250000000,2250000000
    b+x+y,2026-11-01T03:00:00Z,0,3750000000,1875000000,0,0,5625000000,0,11250000000,0
    a+b+x+y,2026-11-01T03:00:00Z,3750000000,3750000000,1875000000,1875000000,0,0,0,11250000000,3750000000

    """

  expect files.run("--steer b+a --ledger") == CommandResult { stdout }
}

test "traffic only moves to an offer that would win its whole block alone" with scenarios {
  files = Files {
    offers: [offer("video", reais: 50, mbps: 0), offer("ix", reais: 50, mbps: 1000)],
    routes: [
      "video,10.1.0.0/16",
      "video,10.3.0.0/16",
      "video,2001:db8::/32",
      "video,10.4.0.0/17",
      "video,10.4.128.0/17",
      "video,172.16.0.0/17",
      "video,172.16.128.0/17",
      "ix,172.16.0.0/17",
      "ix,10.0.0.0/8",
      "upstream,10.2.0.0/15",
      "ix,10.4.0.0/17",
      "ix,10.4.128.0/17",
      "upstream,10.4.0.0/16",
    ],
    traffic: [
      row("03:00", "10.1.0.0/16", mbps: 1),
      row("03:00", "10.3.0.0/16", mbps: 2),
      row("03:00", "2001:db8::/32", mbps: 4),
      row("03:00", "10.4.0.0/16", mbps: 8),
      row("03:00", "172.16.0.0/16", mbps: 16),
    ],
  }

  stdout = """
    offers,interval,video,ix,upstream,overflow,unsure,total,steered
    none,2026-11-01T03:00:00Z,0,0,1162500000,0,0,1162500000,0
    video,2026-11-01T03:00:00Z,0,0,0,1162500000,0,1162500000,0
    ix,2026-11-01T03:00:00Z,0,337500000,225000000,0,600000000,1162500000,0
    video+ix,2026-11-01T03:00:00Z,0,337500000,0,825000000,0,1162500000,337500000

    """

  expect files.run("--steer video --ledger") == CommandResult { stdout }
}

test "the first offer listed receives first, and none sheds to make room" with scenarios {
  files = Files {
    offers: [
      offer("wide", reais: 10, mbps: 30),
      offer("near", reais: 10, mbps: 100),
      offer("video", reais: 10, mbps: 100),
    ],
    routes: [
      "wide,10.0.0.0/14",
      "near,10.0.0.0/15",
      "video,10.1.0.0/16",
      "near,10.2.0.0/15",
      "video,10.4.0.0/16",
      "near,10.4.0.0/15",
    ],
    traffic: [
      row("03:00", "10.1.0.0/16", mbps: 150),
      row("03:05", "10.4.0.0/16", mbps: 150),
      row("03:05", "10.2.0.0/16", mbps: 90),
    ],
  }

  stdout = """
    offers,interval,wide,near,video,upstream,overflow,unsure,total,steered
    none,2026-11-01T03:00:00Z,0,0,0,5625000000,0,0,5625000000,0
    none,2026-11-01T03:05:00Z,0,0,0,9000000000,0,0,9000000000,0
    wide,2026-11-01T03:00:00Z,1125000000,0,0,0,4500000000,0,5625000000,0
    wide,2026-11-01T03:05:00Z,1125000000,0,0,5625000000,2250000000,0,9000000000,0
    near,2026-11-01T03:00:00Z,0,3750000000,0,0,1875000000,0,5625000000,0
    near,2026-11-01T03:05:00Z,0,3750000000,0,0,5250000000,0,9000000000,0
    video,2026-11-01T03:00:00Z,0,0,3750000000,0,1875000000,0,5625000000,0
    video,2026-11-01T03:05:00Z,0,0,3750000000,3375000000,1875000000,0,9000000000,0
    wide+near,2026-11-01T03:00:00Z,1125000000,3750000000,0,0,750000000,0,5625000000,1125000000
    wide+near,2026-11-01T03:05:00Z,1125000000,3750000000,0,0,4125000000,0,9000000000,1125000000
    wide+video,2026-11-01T03:00:00Z,1125000000,0,3750000000,0,750000000,0,5625000000,1125000000
    wide+video,2026-11-01T03:05:00Z,1125000000,0,3750000000,0,4125000000,0,9000000000,0
    near+video,2026-11-01T03:00:00Z,0,1875000000,3750000000,0,0,0,5625000000,1875000000
    near+video,2026-11-01T03:05:00Z,0,3750000000,3750000000,0,1500000000,0,9000000000,375000000
    wide+near+video,2026-11-01T03:00:00Z,1125000000,750000000,3750000000,0,0,0,5625000000,1875000000
    wide+near+video,2026-11-01T03:05:00Z,0,3750000000,3750000000,0,1500000000,0,9000000000,375000000

    """

  expect files.run("--steer video+near --ledger") == CommandResult { stdout }
}

test "unsure traffic gets only the room that steering leaves, and may overfill it" with scenarios {
  files = Files {
    offers: [offer("video", reais: 50, mbps: 100), offer("ix", reais: 50, mbps: 100)],
    routes: [
      "video,10.1.0.0/16",
      "ix,10.1.0.0/16",
      "ix,10.2.0.0/17",
      "video,10.3.0.0/17",
      "ix,10.3.0.0/16",
    ],
    traffic: [
      row("03:00", "10.1.0.0/16", mbps: 170),
      row("03:00", "10.2.0.0/16", mbps: 50),
      row("03:00", "192.0.2.0/24", mbps: 100),
      row("03:05", "10.1.0.0/16", mbps: 120),
      row("03:05", "10.2.0.0/16", mbps: 50),
      row("03:10", "10.1.0.0/16", mbps: 120),
      row("03:10", "10.3.0.0/16", mbps: 10),
      row("03:15", "10.1.0.0/16", mbps: 100),
      row("03:15", "10.2.0.0/16", mbps: 50),
      row("03:25", "10.1.0.0/16", mbps: 50),
    ],
  }

  stdout = """
    5 intervals of 300 s, starting from 2026-11-01T03:00:00Z to 2026-11-01T03:25:00Z
    Warning: the file skips 1 interval, which the estimates leave out. Is --interval-seconds right?
    Steering the overflow of video+ix
    Where offers advertise the same block, your routers have to prefer them in this order: video, ix

    Monthly cost in R$, cheapest first, with the upstream billed at percentile 95
    offers    billed Mbps  upstream    fees   total  sure saving  at most  from steering  overfull
    video+ix        150.0    300.00  100.00  400.00       240.00   300.00         140.00         2
    video           220.0    440.00   50.00  490.00       150.00   150.00           0.00         3
    ix              220.0    440.00   50.00  490.00       150.00   150.00           0.00         4
    none            320.0    640.00    0.00  640.00         0.00     0.00           0.00         0
    Overfull counts the intervals in which an offer may get more than its capacity. Routers drop the excess unless you steer it to the upstream.

    Peak traffic in Mbps, averaged over the 1 busiest interval
    offers    video     ix  upstream  overflow  unsure  total  steered
    video+ix  100.0   70.0     100.0       0.0    50.0  320.0     70.0
    video     100.0    0.0     150.0      70.0     0.0  320.0      0.0
    ix          0.0  100.0     100.0      70.0    50.0  320.0      0.0
    none        0.0    0.0     320.0       0.0     0.0  320.0      0.0

    Unsure blocks, which at least one combination splits between links
    block        may go to            peak Mbps  own peak Mbps
    10.2.0.0/16  ix, upstream              50.0           50.0
    10.3.0.0/16  video, ix, upstream        0.0           10.0

    """

  expect files.run("--steer ix+video") == CommandResult { stdout }
}

test "the percentile is taken afresh after steering, and the commit still holds" with scenarios {
  files = Files {
    offers: [offer("video", reais: 50, mbps: 100), offer("ix", reais: 50, mbps: 500)],
    routes: ["video,10.1.0.0/16", "ix,10.1.0.0/16"],
    traffic: [
      row("03:00", "10.1.0.0/16", mbps: 400),
      row("03:00", "192.0.2.0/24", mbps: 50),
      row("03:05", "10.1.0.0/16", mbps: 100),
      row("03:05", "192.0.2.0/24", mbps: 120),
    ],
  }

  stdout = """
    2 intervals of 300 s, starting from 2026-11-01T03:00:00Z to 2026-11-01T03:05:00Z
    Steering the overflow of video
    Where offers advertise the same block, your routers have to prefer them in this order: video, ix

    Monthly cost in R$, cheapest first, with the upstream billed at percentile 95
    offers    billed Mbps  upstream    fees   total  sure saving  at most  from steering  overfull
    ix              150.0    300.00   50.00  350.00       550.00   550.00           0.00         0
    video+ix        150.0    300.00  100.00  400.00       500.00   500.00         400.00         0
    video           350.0    700.00   50.00  750.00       150.00   150.00           0.00         1
    none            450.0    900.00    0.00  900.00         0.00     0.00           0.00         0
    Overfull counts the intervals in which an offer may get more than its capacity. Routers drop the excess unless you steer it to the upstream.

    Peak traffic in Mbps, averaged over the 1 busiest interval
    offers    video     ix  upstream  overflow  unsure  total  steered
    ix          0.0  400.0      50.0       0.0     0.0  450.0      0.0
    video+ix  100.0  300.0      50.0       0.0     0.0  450.0    300.0
    video     100.0    0.0      50.0     300.0     0.0  450.0      0.0
    none        0.0    0.0     450.0       0.0     0.0  450.0      0.0

    Every measured block can be assigned confidently.

    """

  expect files.run("--commit 150 --steer video") == CommandResult { stdout }
}
