// The summary's two tables, and how the upstream bills.
import server/scenarios { CommandResult }
import ../main { Files, offer, printed_lines, row, usual_files }

test "the report, as worked out by hand" with scenarios {
  stdout = """
    1 interval of 300 s, starting from 2026-11-01T23:00:00Z to 2026-11-01T23:00:00Z

    Monthly cost in R$, cheapest first, with the upstream billed at percentile 95
    offers       billed Mbps  upstream   fees   total  sure saving  at most  overfull
    wide                35.0     70.00  30.00  100.00       170.00   170.00         1
    wide+narrow         45.0     90.00  50.50  140.50       129.50   149.50         1
    narrow              85.0    170.00  20.50  190.50        79.50    79.50         1
    none               135.0    270.00   0.00  270.00         0.00     0.00         0
    Overfull counts the intervals in which an offer may get more than its capacity. Routers drop the excess unless you steer it to the upstream.

    Peak traffic in Mbps, averaged over the 1 busiest interval
    offers        wide  narrow  upstream  overflow  unsure  total
    wide         100.0     0.0       5.0      20.0    10.0  135.0
    wide+narrow   40.0    50.0       5.0      30.0    10.0  135.0
    narrow         0.0    50.0      55.0      30.0     0.0  135.0
    none           0.0     0.0     135.0       0.0     0.0  135.0

    Unsure blocks, which at least one combination splits between links
    block          may go to       peak Mbps  own peak Mbps
    2001:db8::/32  wide, upstream       10.0           10.0

    """

  expect usual_files.run() == CommandResult { stdout }
}

test "peak traffic is the average of the intervals at or above the billed level" with scenarios {
  // The totals are 100, 10, 60, 31 and 60 Mbps, so the median is 60, and three intervals are busy.
  var traffic = List<Text>()
  for hour, (sure, unsure) in [(90, 10), (4, 6), (40, 20), (1, 30), (55, 5)] {
    traffic.push(row("0{hour}:00", "10.0.0.0/24", mbps: sure, seconds: 3600))
    traffic.push(row("0{hour}:00", "2001:db8::/32", mbps: unsure, seconds: 3600))
  }

  files = Files { ..usual_files, traffic }
  lines = printed_lines(files.run("--percentile 50 --interval-seconds 3600"))
  expect lines[4] == "wide 10.0 20.00 30.00 50.00 70.00 90.00 0"
  expect lines[9] == "Peak traffic in Mbps, averaged over the 3 busiest intervals"
  expect lines[11] == "wide 61.7 0.0 0.0 0.0 11.7 73.3"
  expect lines[18] == "2001:db8::/32 wide, upstream 11.7 10.0"
}

test "no offer pays off below the commit" with scenarios {
  lines = printed_lines(usual_files.run("--commit 200"))
  expect lines[4] == "none 200.0 400.00 0.00 400.00 0.00 0.00 0"
  expect lines[5] == "narrow 200.0 400.00 20.50 420.50 -20.50 -20.50 1"
}

test "the billed rate is the commit if that's more, and the peak is still the traffic's"
    with scenarios {
  files = Files {
    offers: [offer("ix", reais: 50, mbps: 1000)],
    routes: ["ix,10.0.0.0/8"],
    traffic: [row("03:00", "10.1.0.0/16", mbps: 215), row("03:00", "192.0.2.0/24", mbps: 85)],
  }

  stdout = """
    1 interval of 300 s, starting from 2026-11-01T03:00:00Z to 2026-11-01T03:00:00Z

    Monthly cost in R$, cheapest first, with the upstream billed at percentile 95
    offers  billed Mbps  upstream   fees   total  sure saving  at most  overfull
    ix            200.0    400.00  50.00  450.00       150.00   150.00         0
    none          300.0    600.00   0.00  600.00         0.00     0.00         0

    Peak traffic in Mbps, averaged over the 1 busiest interval
    offers     ix  upstream  overflow  unsure  total
    ix      215.0      85.0       0.0     0.0  300.0
    none      0.0     300.0       0.0     0.0  300.0

    Every measured block can be assigned confidently.

    """

  expect files.run("--commit 200") == CommandResult { stdout }
}

test "the largest commit is shown exactly" with scenarios {
  most = Int.max_value()
  lines = printed_lines(usual_files.run("--commit {most} --interval-seconds 2678400", price: "0"))
  expect lines[4] == "none {most}.0 0.00 0.00 0.00 0.00 0.00 0"
}

test "rows in any order and time zone are billed at the percentile, to the nearest centavo"
    with scenarios {
  files = Files {
    offers: [offer("ix", reais: 20.50, mbps: 100)],
    routes: ["ix,10.0.0.0/8", "ix,20.0.0.0/9"],
    traffic: [
      row("20:15", "10.0.0.0/8", mbps: 40, zone: "-03:00"),
      row("23:00", "10.0.0.0/8", mbps: 100),
      row("20:00", "20.0.0.0/8", mbps: 10, zone: "-03:00"),
      row("23:15", "20.0.0.0/8", mbps: 30),
      row("23:05", "10.0.0.0/8", mbps: 40),
      row("23:10", "10.0.0.0/8", mbps: 70),
      row("20:10", "20.0.0.0/8", mbps: 20, zone: "-03:00"),
    ],
  }

  stdout = """
    4 intervals of 300 s, starting from 2026-11-01T23:00:00Z to 2026-11-01T23:15:00Z

    Monthly cost in R$, cheapest first, with the upstream billed at percentile 50
    offers  billed Mbps  upstream   fees  total  sure saving  at most  overfull
    ix             10.0     12.35  20.50  32.85        53.57    65.92         1
    none           70.0     86.42   0.00  86.42         0.00     0.00         0
    Overfull counts the intervals in which an offer may get more than its capacity. Routers drop the excess unless you steer it to the upstream.

    Peak traffic in Mbps, averaged over the 3 busiest intervals
    offers    ix  upstream  overflow  unsure  total
    ix      70.0       0.0       0.0    20.0   90.0
    none     0.0      90.0       0.0     0.0   90.0

    Unsure blocks, which at least one combination splits between links
    block       may go to     peak Mbps  own peak Mbps
    20.0.0.0/8  ix, upstream       20.0           10.0

    """

  expect files.run("--percentile 50", price: "1.2345") == CommandResult { stdout }
}

test "with no offers, there's just the row for none" with scenarios {
  files = Files {
    offers: [],
    routes: ["upstream,10.0.0.0/8"],
    traffic: [row("03:00", "10.0.0.0/7", mbps: 80), row("03:05", "::/0", mbps: 30)],
  }

  stdout = """
    2 intervals of 300 s, starting from 2026-11-01T03:00:00Z to 2026-11-01T03:05:00Z

    Monthly cost in R$, cheapest first, with the upstream billed at percentile 95
    offers  billed Mbps  upstream  fees   total  sure saving  at most  overfull
    none           80.0    160.00  0.00  160.00         0.00     0.00         0

    Peak traffic in Mbps, averaged over the 1 busiest interval
    offers  upstream  overflow  unsure  total
    none        80.0       0.0     0.0   80.0

    Every measured block can be assigned confidently.

    """

  expect files.run() == CommandResult { stdout }
}
