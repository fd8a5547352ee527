// These tests run the real main, and the real Go code, on a simulated machine.
import server/scenarios { CommandResult, run_command, start_command, write_file }
import ./billing { Reais }
import ./plain_study { Case }

// The rows of the three files, without their headers.
pub data Files { offers: List<Text>, routes: List<Text>, traffic: List<Text> }

pub fn offer(name: Str, reais: Reais, mbps: Int) -> Text {
  "{name},{reais.text().trim_suffix(".00")},{mbps}"
}

// `start` is a time on 2026-11-01, in UTC. In five minutes, 100 Mbps is 3750000000 bytes.
pub fn row(start: Str, block: Str, mbps: Int, extra_bytes: Int = 0, seconds: Int = 300) -> Text {
  "2026-11-01T{start}:00Z,{block},{mbps * 125_000 * seconds + extra_bytes}"
}

// Narrow's block is inside wide's, and wide has only half of the IPv6 block.
pub const usual_files = Files {
  offers: [offer("wide", reais: 30, mbps: 100), offer("narrow", reais: 20.50, mbps: 50)],
  routes: ["wide,10.0.0.0/16", "narrow,10.0.1.0/24", "wide,2001:db8::/33"],
  traffic: [
    row("23:00", "10.0.0.0/24", mbps: 40),
    row("23:00", "10.0.1.0/24", mbps: 80),
    row("23:00", "2001:db8::/32", mbps: 10),
    row("23:00", "192.0.2.0/24", mbps: 5),
  ],
}

// Each file's name and text.
pub fn Files.texts(self) -> List<(Text, Text)> {
  [
    ("offers", "name,monthly_price,capacity_mbps\n{as_lines(@offers)}"),
    ("routes", "link,block\n{as_lines(@routes)}"),
    ("traffic", "interval,block,bytes\n{as_lines(@traffic)}"),
  ]
}

fn as_lines(rows: [Text]) -> Text { rows.map(line => "{line}\n").join("") }

// The upstream's price is R$ 2 for each Mbps, unless the test gives another.
pub fn Files.run(self, options: Str = "", price: Str = "2") -> CommandResult {
  run_with(@texts(), "offers routes traffic --price {price} {options}")
}

pub fn run_with(texts: [(Text, Text)], arguments: Str) -> CommandResult {
  var outcome = CommandResult {}
  with_files(texts, () => { outcome = run_command(arguments) })
  outcome
}

pub fn with_files(texts: [(Text, Text)], scene: fn()) {
  scenarios.run(main, autostart: false, () => {
    for (name, text) in texts { write_file(name, text) }
    scene()
  })
}

// The lines that a run printed, with one space between columns. It has to have succeeded.
pub fn printed_lines(outcome: CommandResult) -> List<Text> {
  expect outcome.exit_code == 0 and outcome.stderr == ""
  outcome.stdout.lines().map(line => line.words().list().join(" "))
}

const offers = "name,monthly_price,capacity_mbps\nwide,30,100\nnarrow,20.50,50\n"
const routes = "link,block\nwide,10.0.0.0/16\nnarrow,10.0.1.0/24\nwide,2001:db8::/33\n"

// These are 40, 80, 10 and 5 Mbps.
const traffic = """
  interval,block,bytes
  2026-11-01T23:00:00Z,10.0.0.0/24,1500000000
  2026-11-01T23:00:00Z,10.0.1.0/24,3000000000
  2026-11-01T23:00:00Z,2001:db8::/32,375000000
  2026-11-01T23:00:00Z,192.0.2.0/24,187500000
  """

const usual = "offers routes traffic --price 2"

fn with_tool(scene: fn()) {
  scenarios.run(
    main,
    autostart: false,
    files: [("offers", offers), ("routes", routes), ("traffic", traffic)],
    scene,
  )
}

// The lines that a run prints, with one space between columns.
fn printed_by(arguments: Str) -> List<Text> {
  outcome = run_command(arguments)
  expect outcome.exit_code == 0 and outcome.stderr == ""
  outcome.stdout.lines().map(line => line.words().list().join(" "))
}

test "every figure of the report agrees with the plain model" (drawn: Case) with scenarios {
  start = each(drawn.unconnected(), drawn)
  case = each(start.unsteered(), start, start.crowded())
  with_tool(() => {
    for (name, text) in case.files() { write_file(name, text) }
    expect printed_by(case.arguments()) == case.summary()
  })
}

test "the ledger accounts for every byte" with scenarios {
  stdout = """
    offers,interval,wide,narrow,upstream,overflow,unsure,total
    none,2026-11-01T22:55:00Z,0,0,7,0,0,7
    none,2026-11-01T23:00:00Z,0,0,5062500000,0,0,5062500000
    wide,2026-11-01T22:55:00Z,7,0,0,0,0,7
    wide,2026-11-01T23:00:00Z,3750000000,0,187500000,750000000,375000000,5062500000
    narrow,2026-11-01T22:55:00Z,0,0,0,0,7,7
    narrow,2026-11-01T23:00:00Z,0,1875000000,2062500000,1125000000,0,5062500000
    wide+narrow,2026-11-01T22:55:00Z,0,0,0,0,7,7
    wide+narrow,2026-11-01T23:00:00Z,1500000000,1875000000,187500000,1125000000,375000000,5062500000

    """

  with_tool(() => {
    write_file("traffic", "{traffic}\n2026-11-01T22:55:00Z,10.0.0.0/23,7")
    expect run_command("{usual} --ledger") == CommandResult { stdout }
  })
}

test "every row of any traffic file reaches the ledger" (drawn: Case) with scenarios {
  start = each(drawn.unconnected(), drawn)
  case = each(start.unsteered(), start, start.crowded())
  with_tool(() => {
    for (name, text) in case.files() { write_file(name, text) }
    stderr = case.warnings().map(line => "{line}\n").join("")
    expect run_command("{case.arguments()} --ledger")
      == CommandResult { stdout: case.ledger(), stderr }
  })
}

test "a gap in the traffic gets a warning" with scenarios {
  with_tool(() => {
    write_file("traffic", "{traffic}\n2026-11-02T00:00:00Z,::/0,1")
    expect run_command(usual).stdout.contains("Warning: the file skips 11 intervals")
    expect not run_command("{usual} --interval-seconds 3600").stdout.contains("Warning")
  })
}

test "the ledger warns of skipped intervals on standard error" with scenarios {
  hourly = """
    interval,block,bytes
    2026-11-01T03:00:00Z,10.1.0.0/16,27000000000
    2026-11-01T04:00:00Z,10.1.0.0/16,36000000000
    """

  without_offers = """
    offers,interval,ix,upstream,overflow,unsure,total
    none,2026-11-01T03:00:00Z,0,27000000000,0,0,27000000000
    none,2026-11-01T04:00:00Z,0,36000000000,0,0,36000000000

    """

  with_tool(() => {
    write_file("offers", "name,monthly_price,capacity_mbps\nix,50,100\n")
    write_file("routes", "link,block\nix,10.0.0.0/8\n")
    write_file("traffic", hourly)
    expect run_command("{usual} --ledger") == CommandResult {
      stdout: without_offers
        + "ix,2026-11-01T03:00:00Z,3750000000,0,23250000000,0,27000000000\n"
        + "ix,2026-11-01T04:00:00Z,3750000000,0,32250000000,0,36000000000\n",
      stderr: "Warning: the file skips 11 intervals, which the estimates leave out."
        + " Is --interval-seconds right?\n",
    }

    expect run_command("{usual} --interval-seconds 3600 --ledger") == CommandResult {
      stdout: without_offers
        + "ix,2026-11-01T03:00:00Z,27000000000,0,0,0,27000000000\n"
        + "ix,2026-11-01T04:00:00Z,36000000000,0,0,0,36000000000\n",
    }
  })
}

test "a block in mixed forms is refused, with its file and line" with scenarios {
  with_tool(() => {
    write_file("traffic", "{traffic}\n2026-11-01T23:00:00Z,::ffff:10.0.0.0/120,1")
    problem = `"::ffff:10.0.0.0/120" mixes IPv4 and IPv6 forms (did you mean 10.0.0.0/24?)`
    expect run_command(usual)
      == CommandResult { exit_code: 1, stderr: "peering: traffic: line 6: {problem}\n" }
  })
}

test "an IPv4 block inside IPv6 is never corrected to an IPv6 block" with scenarios {
  block = each("::ffff:10.0.0.0/24", "::10.0.0.0/120")
  with_tool(() => {
    write_file("routes", "link,block\nwide,{block}")
    problem = "\"{block}\" mixes IPv4 and IPv6 forms (did you mean 10.0.0.0/24?)"
    expect run_command(usual)
      == CommandResult { exit_code: 1, stderr: "peering: routes: line 2: {problem}\n" }
  })
}

test "other failures, and their exit codes" with scenarios {
  with_tool(() => {
    expect run_command("offers routes x --price 2")
      == CommandResult { exit_code: 2, stderr: "peering: \"x\": no such file or folder\n" }
    expect run_command("{usual} --commit {Int.max_value()}")
      == CommandResult { exit_code: 1, stderr: "peering: a monthly cost is too large to count\n" }
    for wrong in [
      "",
      "--price=-1",
      "--price 1,5",
      "--price 1 --percentile 0",
      "--price 1 --interval-seconds 0",
    ] {
      expect run_command("offers routes traffic {wrong}").exit_code == 2
    }
  })
}

test "a damaged file gives a report or a refusal" (position: u16, new_byte: u8?) with scenarios {
  (name, text) = each(("offers", offers), ("routes", routes), ("traffic", traffic))
  var damaged = copy text.bytes
  at = Int(position) % damaged.size
  if new_byte is some(byte) { damaged[at] = byte } else { damaged.truncate(at) }
  with_tool(() => {
    write_file(name, damaged)
    outcome = run_command(usual)
    expect outcome.exit_code == if outcome.stdout.is_empty() { 1 } else { 0 }
  })
}

test "a reader that goes away ends the tool with 141" with scenarios {
  with_tool(() => {
    process = start_command(usual)
    process.close_output()
    expect process.wait_for_exit(1m) == 141
  })
}

test "a name to steer that's empty, repeated or not an offer's is refused" with scenarios {
  (names, problem) = each(
    ("wide+search", `there's no offer named "search"`),
    ("upstream", `there's no offer named "upstream"`),
    ("Wide", `there's no offer named "Wide"`),
    ("wide+narrow+wide", `"wide" is repeated`),
    ("wide+", `name 2 of "wide+" is empty`),
    ("", `name 1 of "" is empty`),
  )

  with_tool(() => {
    expect run_command("{usual} --steer={names} {each("", "--ledger")}")
      == CommandResult { exit_code: 2, stderr: "peering: --steer: {problem}\n" }
  })
}

test "the name steered is only reserved with --steer" with scenarios {
  stderr = "peering: offers: line 4: the name \"steered\" is reserved\n"
  with_tool(() => {
    write_file("offers", "{offers}steered,1,1\n")
    expect run_command(usual).exit_code == 0
    expect run_command("{usual} --steer wide") == CommandResult { exit_code: 1, stderr }
  })
}

// Video's block is also the exchange's, and cloud's is its own.
fn write_exchange_video_and_cloud() {
  terms = """
    name,monthly_price,capacity_mbps
    video,900,3000
    exchange,1200,5000
    cloud,500,1000
    """

  advertised = """
    link,block
    video,10.1.0.0/16
    exchange,10.1.0.0/16
    exchange,10.2.0.0/16
    cloud,10.3.0.0/16
    """

  rows = """
    interval,block,bytes
    2026-11-01T03:00:00Z,10.1.0.0/16,93750000000
    2026-11-01T03:00:00Z,10.2.0.0/16,37500000000
    2026-11-01T03:00:00Z,10.3.0.0/16,22500000000
    2026-11-01T03:00:00Z,192.0.2.0/24,56250000000
    """

  write_file("offers", terms)
  write_file("routes", advertised)
  write_file("traffic", rows)
}

test "a name that I have that's empty, repeated or not an offer's is refused" with scenarios {
  (names, problem) = each(
    ("exchange+search", `there's no offer named "search"`),
    ("none", `there's no offer named "none"`),
    ("cloud+video+cloud", `"cloud" is repeated`),
    ("+video", `name 1 of "+video" is empty`),
    ("", `name 1 of "" is empty`),
  )

  with_tool(() => {
    write_exchange_video_and_cloud()
    expect run_command("{usual} --have={names} {each("", "--ledger")}")
      == CommandResult { exit_code: 2, stderr: "peering: --have: {problem}\n" }
  })
}

test "offers that have no routes get a warning" with scenarios {
  terms = """
    name,monthly_price,capacity_mbps
    ix,50,1000
    video,50,1000
    cloud,50,1000
    """

  stdout = """
    1 interval of 300 s, starting from 2026-11-01T03:00:00Z to 2026-11-01T03:00:00Z
    Warning: no routes are listed for ix, cloud. Is the routes' file complete?
    Already connected to ix

    Monthly cost in R$, cheapest first, with the upstream billed at percentile 95
    offers          billed Mbps  upstream    fees    total  sure saving  at most  overfull
    ix+video                0.0      0.00  100.00   100.00      1550.00  1550.00         0
    ix+video+cloud          0.0      0.00  150.00   150.00      1500.00  1500.00         0
    ix                    800.0   1600.00   50.00  1650.00         0.00     0.00         0
    ix+cloud              800.0   1600.00  100.00  1700.00       -50.00   -50.00         0

    Peak traffic in Mbps, averaged over the 1 busiest interval
    offers           ix  video  cloud  upstream  overflow  unsure  total
    ix+video        0.0  800.0    0.0       0.0       0.0     0.0  800.0
    ix+video+cloud  0.0  800.0    0.0       0.0       0.0     0.0  800.0
    ix              0.0    0.0    0.0     800.0       0.0     0.0  800.0
    ix+cloud        0.0    0.0    0.0     800.0       0.0     0.0  800.0

    Every measured block can be assigned confidently.

    """

  with_tool(() => {
    write_file("offers", terms)
    write_file("routes", "link,block\nvideo,10.0.0.0/8\n")
    write_file("traffic", "interval,block,bytes\n2026-11-01T03:00:00Z,10.0.0.0/8,30000000000\n")
    expect run_command("{usual} --have ix") == CommandResult { stdout }
  })
}

test "a block that's left in beside its halves gets a warning" with scenarios {
  rows = """
    interval,block,bytes
    2026-11-01T03:00:00Z,10.0.0.0/9,15000000000
    2026-11-01T03:00:00Z,10.128.0.0/9,15000000000
    2026-11-01T03:00:00Z,10.0.0.0/8,30000000000
    2026-11-01T03:05:00Z,10.0.0.0/9,11250000000
    2026-11-01T03:05:00Z,10.128.0.0/9,11250000000
    2026-11-01T03:05:00Z,10.0.0.0/8,22500000000
    2026-11-01T03:10:00Z,10.0.0.0/9,3750000000
    2026-11-01T03:10:00Z,10.128.0.0/9,3750000000
    """

  stdout = """
    3 intervals of 300 s, starting from 2026-11-01T03:00:00Z to 2026-11-01T03:10:00Z
    Warning: traffic rows overlap in 2 intervals, and are added up. See 10.0.0.0/8 at 2026-11-01T03:00:00Z.

    Monthly cost in R$, cheapest first, with the upstream billed at percentile 95
    offers  billed Mbps  upstream   fees    total  sure saving  at most  overfull
    ix           1200.0   2400.00  50.00  2450.00       750.00  1950.00         1
    none         1600.0   3200.00   0.00  3200.00         0.00     0.00         0
    Overfull counts the intervals in which an offer may get more than its capacity. Routers drop the excess unless you steer it to the upstream.

    Peak traffic in Mbps, averaged over the 1 busiest interval
    offers     ix  upstream  overflow  unsure   total
    ix      400.0     400.0       0.0   800.0  1600.0
    none      0.0    1600.0       0.0     0.0  1600.0

    Unsure blocks, which at least one combination splits between links
    block       may go to     peak Mbps  own peak Mbps
    10.0.0.0/8  ix, upstream      800.0          800.0

    """

  with_tool(() => {
    write_file("offers", "name,monthly_price,capacity_mbps\nix,50,1000\n")
    write_file("routes", "link,block\nix,10.0.0.0/9\n")
    write_file("traffic", rows)
    expect run_command(usual) == CommandResult { stdout }
  })
}

test "the ledger's warnings go to standard error, in order" with scenarios {
  terms = """
    name,monthly_price,capacity_mbps
    video,100,400
    ix,50,1000
    cloud,50,1000
    """

  rows = """
    interval,block,bytes
    2026-11-01T03:10:00Z,2001:DB8::/32,0
    2026-11-01T03:10:00Z,10.1.0.0/16,375000000
    2026-11-01T03:10:00Z,10.1.0.0/16,375000000
    2026-11-01T03:00:00Z,10.1.0.0/16,9375000000
    2026-11-01T03:00:00Z,10.1.0.0/16,9375000000
    2026-11-01T03:00:00Z,2001:db8::/32,0
    2026-11-01T03:00:00Z,2001:db8:0::/32,0
    """

  stdout = """
    offers,interval,video,ix,cloud,upstream,overflow,unsure,total
    ix+cloud,2026-11-01T03:00:00Z,0,0,0,0,0,18750000000,18750000000
    ix+cloud,2026-11-01T03:10:00Z,0,0,0,0,0,750000000,750000000
    video+ix+cloud,2026-11-01T03:00:00Z,15000000000,0,0,0,3750000000,0,18750000000
    video+ix+cloud,2026-11-01T03:10:00Z,750000000,0,0,0,0,0,750000000

    """

  stderr = """
    Warning: the file skips 1 interval, which the estimates leave out. Is --interval-seconds right?
    Warning: no routes are listed for cloud. Is the routes' file complete?
    Warning: traffic rows overlap in 2 intervals, and are added up. See 2001:DB8::/32 at 2026-11-01T03:00:00Z.

    """

  with_tool(() => {
    write_file("offers", terms)
    write_file("routes", "link,block\nix,10.1.0.0/17\nvideo,10.1.0.0/17\nvideo,10.1.128.0/17\n")
    write_file("traffic", rows)
    expect run_command("{usual} --have ix+cloud --ledger") == CommandResult { stdout, stderr }
  })
}

test "offers that advertise the same block are named in the order that decides the tie"
    with scenarios {
  terms = """
    name,monthly_price,capacity_mbps
    video,50,1000
    ix,50,100
    cloud,50,1000
    """

  advertised = """
    link,block
    ix,10.0.0.0/8
    video,10.0.0.0/8
    ix,20.0.0.0/7
    cloud,20.0.0.0/8
    cloud,20.0.0.0/8
    upstream,20.0.0.0/8
    """

  stdout = """
    1 interval of 300 s, starting from 2026-11-01T03:00:00Z to 2026-11-01T03:00:00Z
    Already connected to ix
    Where offers advertise the same block, your routers have to prefer them in this order: video, ix

    Monthly cost in R$, cheapest first, with the upstream billed at percentile 95
    offers          billed Mbps  upstream    fees    total  sure saving  at most  overfull
    video+ix                0.0      0.00  100.00   100.00      1350.00  1350.00         0
    video+ix+cloud          0.0      0.00  150.00   150.00      1300.00  1300.00         0
    ix                    700.0   1400.00   50.00  1450.00         0.00     0.00         1
    ix+cloud              700.0   1400.00  100.00  1500.00       -50.00   -50.00         1
    Overfull counts the intervals in which an offer may get more than its capacity. Routers drop the excess unless you steer it to the upstream.

    Peak traffic in Mbps, averaged over the 1 busiest interval
    offers          video     ix  cloud  upstream  overflow  unsure  total
    video+ix        800.0    0.0    0.0       0.0       0.0     0.0  800.0
    video+ix+cloud  800.0    0.0    0.0       0.0       0.0     0.0  800.0
    ix                0.0  100.0    0.0       0.0     700.0     0.0  800.0
    ix+cloud          0.0  100.0    0.0       0.0     700.0     0.0  800.0

    Every measured block can be assigned confidently.

    """

  with_tool(() => {
    write_file("offers", terms)
    write_file("routes", advertised)
    write_file("traffic", "interval,block,bytes\n2026-11-01T03:00:00Z,10.0.0.0/8,30000000000\n")
    expect run_command("{usual} --have ix") == CommandResult { stdout }
  })
}

test "all the lines that explain a report come in order" with scenarios {
  terms = """
    name,monthly_price,capacity_mbps
    video,100,400
    ix,50,1000
    cloud,50,1000
    """

  rows = """
    interval,block,bytes
    2026-11-01T03:10:00Z,2001:DB8::/32,0
    2026-11-01T03:10:00Z,10.1.0.0/16,375000000
    2026-11-01T03:10:00Z,10.1.0.0/16,375000000
    2026-11-01T03:00:00Z,10.1.0.0/16,9375000000
    2026-11-01T03:00:00Z,10.1.0.0/16,9375000000
    2026-11-01T03:00:00Z,2001:db8::/32,0
    2026-11-01T03:00:00Z,2001:db8:0::/32,0
    """

  stdout = """
    2 intervals of 300 s, starting from 2026-11-01T03:00:00Z to 2026-11-01T03:10:00Z
    Warning: the file skips 1 interval, which the estimates leave out. Is --interval-seconds right?
    Warning: no routes are listed for cloud. Is the routes' file complete?
    Warning: traffic rows overlap in 2 intervals, and are added up. See 2001:DB8::/32 at 2026-11-01T03:00:00Z.
    Already connected to ix
    Steering the overflow of video
    Where offers advertise the same block, your routers have to prefer them in this order: video, ix

    Monthly cost in R$, cheapest first, with the upstream billed at percentile 95
    offers          billed Mbps  upstream    fees    total  sure saving  at most  from steering  overfull
    video+ix              100.0    200.00  150.00   350.00      -300.00   700.00           0.00         1
    video+ix+cloud        100.0    200.00  200.00   400.00      -350.00   650.00           0.00         1
    ix                    500.0   1000.00   50.00  1050.00         0.00     0.00           0.00         0
    ix+cloud              500.0   1000.00  100.00  1100.00     -1050.00   950.00           0.00         0
    With unsure traffic, you may pay from 50.00 to 1050.00 today. Sure saving is measured from the first, and at most from the second.
    Overfull counts the intervals in which an offer may get more than its capacity. Routers drop the excess unless you steer it to the upstream.

    Peak traffic in Mbps, averaged over the 1 busiest interval
    offers          video   ix  cloud  upstream  overflow  unsure  total  steered
    video+ix        400.0  0.0    0.0       0.0     100.0     0.0  500.0      0.0
    video+ix+cloud  400.0  0.0    0.0       0.0     100.0     0.0  500.0      0.0
    ix                0.0  0.0    0.0       0.0       0.0   500.0  500.0      0.0
    ix+cloud          0.0  0.0    0.0       0.0       0.0   500.0  500.0      0.0

    Unsure blocks, which at least one combination splits between links
    block        may go to     peak Mbps  own peak Mbps
    10.1.0.0/16  ix, upstream      500.0          500.0

    """

  with_tool(() => {
    write_file("offers", terms)
    write_file("routes", "link,block\nix,10.1.0.0/17\nvideo,10.1.0.0/17\nvideo,10.1.128.0/17\n")
    write_file("traffic", rows)
    expect run_command("{usual} --have ix --steer video") == CommandResult { stdout }
  })
}
