// Which blocks are listed as unsure, and in what order.
import server/scenarios { CommandResult }
import ../main { Files, offer, printed_lines, row, usual_files }

test "a block that two offers cover between them is unsure, and may fit in either" with scenarios {
  files = Files {
    offers: [offer("ix", reais: 50, mbps: 1000), offer("video", reais: 50, mbps: 1000)],
    routes: ["ix,10.1.0.0/17", "video,10.1.128.0/17"],
    traffic: [row("03:00", "10.1.0.0/16", mbps: 800)],
  }

  stdout = """
    1 interval of 300 s, starting from 2026-11-01T03:00:00Z to 2026-11-01T03:00:00Z

    Monthly cost in R$, cheapest first, with the upstream billed at percentile 95
    offers    billed Mbps  upstream    fees    total  sure saving  at most  overfull
    none            800.0   1600.00    0.00  1600.00         0.00     0.00         0
    ix              800.0   1600.00   50.00  1650.00       -50.00  1550.00         0
    video           800.0   1600.00   50.00  1650.00       -50.00  1550.00         0
    ix+video        800.0   1600.00  100.00  1700.00      -100.00  1500.00         0

    Peak traffic in Mbps, averaged over the 1 busiest interval
    offers     ix  video  upstream  overflow  unsure  total
    none      0.0    0.0     800.0       0.0     0.0  800.0
    ix        0.0    0.0       0.0       0.0   800.0  800.0
    video     0.0    0.0       0.0       0.0   800.0  800.0
    ix+video  0.0    0.0       0.0       0.0   800.0  800.0

    Unsure blocks, which at least one combination splits between links
    block        may go to            peak Mbps  own peak Mbps
    10.1.0.0/16  ix, video, upstream      800.0          800.0

    """

  expect files.run() == CommandResult { stdout }
}

test "the busiest unsure blocks are listed, and the rest are counted" with scenarios {
  two_split = Files { ..usual_files, routes: usual_files.routes + ["upstream,10.0.1.128/25"] }
  expect two_split.run("--unsure 1").stdout.lines().last_items(2) == [
    "10.0.1.0/24  wide, narrow, upstream       80.0           80.0",
    "and 1 more, which --unsure 2 lists too",
  ]

  none_split = Files { ..usual_files, routes: usual_files.routes + ["wide,2001:db8:8000::/33"] }
  expect none_split.run().stdout.ends_with("Every measured block can be assigned confidently.\n")
}

test "an unsure block that peaks outside the busiest intervals comes first" with scenarios {
  files = Files {
    offers: [offer("ix", reais: 50, mbps: 1000), offer("video", reais: 50, mbps: 1000)],
    routes: ["ix,10.0.0.0/8", "video,20.0.0.0/9", "video,30.0.0.0/9"],
    traffic: [
      row("03:00", "10.0.0.0/8", mbps: 900),
      row("03:00", "30.0.0.0/8", mbps: 1),
      row("03:05", "20.0.0.0/8", mbps: 800),
    ],
  }

  stdout = """
    2 intervals of 300 s, starting from 2026-11-01T03:00:00Z to 2026-11-01T03:05:00Z
    Already connected to ix

    Monthly cost in R$, cheapest first, with the upstream billed at percentile 95
    offers    billed Mbps  upstream    fees    total  sure saving  at most  overfull
    ix              800.0   1600.00   50.00  1650.00         0.00     0.00         0
    ix+video        800.0   1600.00  100.00  1700.00       -50.00  1550.00         0

    Peak traffic in Mbps, averaged over the 1 busiest interval
    offers       ix  video  upstream  overflow  unsure  total
    ix        900.0    0.0       1.0       0.0     0.0  901.0
    ix+video  900.0    0.0       0.0       0.0     1.0  901.0

    Unsure blocks, which at least one combination splits between links
    block       may go to        peak Mbps  own peak Mbps
    20.0.0.0/8  video, upstream        0.0          800.0
    30.0.0.0/8  video, upstream        1.0            1.0

    """

  expect files.run("--have ix") == CommandResult { stdout }
}

test "unsure blocks are ordered by the greater of their two rates" with scenarios {
  var files = Files {
    offers: [offer("ix", reais: 50, mbps: 1000)],
    routes: ["ix,20.0.0.0/9", "ix,30.0.0.0/9", "ix,40.0.0.0/9", "ix,50.0.0.0/9"],
    traffic: [
      row("03:00", "20.0.0.0/8", mbps: 500),
      row("03:00", "::/0", mbps: 10),
      row("03:05", "10.0.0.0/8", mbps: 900),
      row("03:05", "30.0.0.0/8", mbps: 120),
      row("03:10", "10.0.0.0/9", mbps: 450),
      row("03:10", "10.128.0.0/9", mbps: 450),
    ],
  }

  // Two blocks are steady through the other 17 intervals.
  for at in 3..20 {
    start = "0{3 + at / 12}:{(at % 12 * 5).zero_pad(2)}"
    files.traffic.push(row(start, "50.0.0.0/8", mbps: 40))
    files.traffic.push(row(start, "40.0.0.0/8", mbps: 80))
  }

  stdout = """
    20 intervals of 300 s, starting from 2026-11-01T03:00:00Z to 2026-11-01T04:35:00Z

    Monthly cost in R$, cheapest first, with the upstream billed at percentile 95
    offers  billed Mbps  upstream   fees    total  sure saving  at most  overfull
    none          900.0   1800.00   0.00  1800.00         0.00     0.00         0
    ix            900.0   1800.00  50.00  1850.00       -50.00   -50.00         0

    Peak traffic in Mbps, averaged over the 2 busiest intervals
    offers   ix  upstream  overflow  unsure  total
    none    0.0     960.0       0.0     0.0  960.0
    ix      0.0     900.0       0.0    60.0  960.0

    Unsure blocks, which at least one combination splits between links
    block       may go to     peak Mbps  own peak Mbps
    40.0.0.0/8  ix, upstream        0.0           80.0
    30.0.0.0/8  ix, upstream       60.0            0.0
    50.0.0.0/8  ix, upstream        0.0           40.0
    and 1 more, which --unsure 4 lists too

    """

  expect files.run("--unsure 3") == CommandResult { stdout }
}

test "a byte decides the order of unsure blocks, and a tie goes to the first in the file"
    with scenarios {
  files = Files {
    offers: [offer("ix", reais: 50, mbps: 1000)],
    routes: ["ix,20.0.0.0/9", "ix,30.0.0.0/9", "ix,40.0.0.0/9"],
    traffic: [
      row("03:05", "30.0.0.0/8", mbps: 1),
      row("03:00", "20.0.0.0/8", mbps: 1),
      row("03:00", "10.0.0.0/8", mbps: 100),
      row("03:05", "40.0.0.0/8", mbps: 1, extra_bytes: 1),
    ],
  }

  expect printed_lines(files.run()).last_items(3) == [
    "40.0.0.0/8 ix, upstream 0.0 1.0",
    "30.0.0.0/8 ix, upstream 0.0 1.0",
    "20.0.0.0/8 ix, upstream 1.0 1.0",
  ]
}

test "--unsure 0 only counts the unsure blocks" with scenarios {
  files = Files {
    offers: [offer("steered", reais: 50, mbps: 100)],
    routes: ["steered,10.0.0.0/8", "steered,20.0.0.0/9", "steered,30.0.0.0/9"],
    traffic: [
      row("03:00", "10.0.0.0/8", mbps: 60),
      row("03:00", "20.0.0.0/8", mbps: 30),
      row("03:00", "30.0.0.0/8", mbps: 5),
    ],
  }

  stdout = """
    1 interval of 300 s, starting from 2026-11-01T03:00:00Z to 2026-11-01T03:00:00Z

    Monthly cost in R$, cheapest first, with the upstream billed at percentile 95
    offers   billed Mbps  upstream   fees   total  sure saving  at most  overfull
    steered         35.0     70.00  50.00  120.00        70.00   140.00         0
    none            95.0    190.00   0.00  190.00         0.00     0.00         0

    Peak traffic in Mbps, averaged over the 1 busiest interval
    offers   steered  upstream  overflow  unsure  total
    steered     60.0       0.0       0.0    35.0   95.0
    none         0.0      95.0       0.0     0.0   95.0

    Unsure blocks, which at least one combination splits between links
    block  may go to  peak Mbps  own peak Mbps
    and 2 more, which --unsure 2 lists too

    """

  expect files.run("--unsure 0") == CommandResult { stdout }
}
