// These tests run the real main, and the real Go code, on a simulated machine.
import server/scenarios { CommandResult, run_command, start_command, write_file }
import ./billing { Reais }
import ./plain_study { Case }

// The rows of the three files, without their headers.
pub data Files { offers: List<Text>, routes: List<Text>, traffic: List<Text> }

pub fn offer(name: Str, reais: Reais, mbps: Int) -> Text {
  "{name},{reais.text().trim_suffix(".00")},{mbps}"
}

// `start` is a time on 2026-11-01, in UTC. In five minutes, 100 Mbps is 3750000000 bytes.
pub fn row(start: Str, block: Str, mbps: Int, extra_bytes: Int = 0, seconds: Int = 300) -> Text {
  "2026-11-01T{start}:00Z,{block},{mbps * 125_000 * seconds + extra_bytes}"
}

// Narrow's block is inside wide's, and wide has only half of the IPv6 block.
pub const usual_files = Files {
  offers: [offer("wide", reais: 30, mbps: 100), offer("narrow", reais: 20.50, mbps: 50)],
  routes: ["wide,10.0.0.0/16", "narrow,10.0.1.0/24", "wide,2001:db8::/33"],
  traffic: [
    row("23:00", "10.0.0.0/24", mbps: 40),
    row("23:00", "10.0.1.0/24", mbps: 80),
    row("23:00", "2001:db8::/32", mbps: 10),
    row("23:00", "192.0.2.0/24", mbps: 5),
  ],
}

// Each file's name and text.
pub fn Files.texts(self) -> List<(Text, Text)> {
  [
    ("offers", "name,monthly_price,capacity_mbps\n{as_lines(@offers)}"),
    ("routes", "link,block\n{as_lines(@routes)}"),
    ("traffic", "interval,block,bytes\n{as_lines(@traffic)}"),
  ]
}

fn as_lines(rows: [Text]) -> Text { rows.map(line => "{line}\n").join("") }

// The upstream's price is R$ 2 for each Mbps, unless the test gives another.
pub fn Files.run(self, options: Str = "", price: Str = "2") -> CommandResult {
  run_with(@texts(), "offers routes traffic --price {price} {options}")
}

pub fn run_with(texts: [(Text, Text)], arguments: Str) -> CommandResult {
  var outcome = CommandResult {}
  with_files(texts, () => { outcome = run_command(arguments) })
  outcome
}

pub fn with_files(texts: [(Text, Text)], scene: fn()) {
  scenarios.run(main, autostart: false, () => {
    for (name, text) in texts { write_file(name, text) }
    scene()
  })
}

// The lines that a run printed, with one space between columns. It has to have succeeded.
pub fn printed_lines(outcome: CommandResult) -> List<Text> {
  expect outcome.exit_code == 0 and outcome.stderr == ""
  outcome.stdout.lines().map(line => line.words().list().join(" "))
}

const offers = "name,monthly_price,capacity_mbps\nwide,30,100\nnarrow,20.50,50\n"
const routes = "link,block\nwide,10.0.0.0/16\nnarrow,10.0.1.0/24\nwide,2001:db8::/33\n"

// These are 40, 80, 10 and 5 Mbps.
const traffic = """
  interval,block,bytes
  2026-11-01T23:00:00Z,10.0.0.0/24,1500000000
  2026-11-01T23:00:00Z,10.0.1.0/24,3000000000
  2026-11-01T23:00:00Z,2001:db8::/32,375000000
  2026-11-01T23:00:00Z,192.0.2.0/24,187500000
  """

const usual = "offers routes traffic --price 2"

fn with_tool(scene: fn()) {
  scenarios.run(
    main,
    autostart: false,
    files: [("offers", offers), ("routes", routes), ("traffic", traffic)],
    scene,
  )
}

// The lines that a run prints, with one space between columns.
fn printed_by(arguments: Str) -> List<Text> {
  outcome = run_command(arguments)
  expect outcome.exit_code == 0 and outcome.stderr == ""
  outcome.stdout.lines().map(line => line.words().list().join(" "))
}

test "every figure of the report agrees with the plain model" (drawn: Case) with scenarios {
  start = each(drawn.unconnected(), drawn)
  case = each(start.unsteered(), start, start.crowded())
  with_tool(() => {
    for (name, text) in case.files() { write_file(name, text) }
    expect printed_by(case.arguments()) == case.summary()
  })
}

test "the ledger accounts for every byte" with scenarios {
  stdout = """
    offers,interval,wide,narrow,upstream,overflow,unsure,total
    none,2026-11-01T22:55:00Z,0,0,7,0,0,7
    none,2026-11-01T23:00:00Z,0,0,5062500000,0,0,5062500000
    wide,2026-11-01T22:55:00Z,7,0,0,0,0,7
    wide,2026-11-01T23:00:00Z,3750000000,0,187500000,750000000,375000000,5062500000
    narrow,2026-11-01T22:55:00Z,0,0,0,0,7,7
    narrow,2026-11-01T23:00:00Z,0,1875000000,2062500000,1125000000,0,5062500000
    wide+narrow,2026-11-01T22:55:00Z,0,0,0,0,7,7
    wide+narrow,2026-11-01T23:00:00Z,1500000000,1875000000,187500000,1125000000,375000000,5062500000

    """

  with_tool(() => {
    write_file("traffic", "{traffic}\n2026-11-01T22:55:00Z,10.0.0.0/23,7")
    expect run_command("{usual} --ledger") == CommandResult { stdout }
  })
}

test "every row of any traffic file reaches the ledger" (drawn: Case) with scenarios {
  start = each(drawn.unconnected(), drawn)
  case = each(start.unsteered(), start, start.crowded())
  with_tool(() => {
    for (name, text) in case.files() { write_file(name, text) }
    stderr = case.warnings().map(line => "{line}\n").join("")
    expect run_command("{case.arguments()} --ledger")
      == CommandResult { stdout: case.ledger(), stderr }
  })
}

test "a block in mixed forms is refused, with its file and line" with scenarios {
  with_tool(() => {
    write_file("traffic", "{traffic}\n2026-11-01T23:00:00Z,::ffff:10.0.0.0/120,1")
    problem = `"::ffff:10.0.0.0/120" mixes IPv4 and IPv6 forms (did you mean 10.0.0.0/24?)`
    expect run_command(usual)
      == CommandResult { exit_code: 1, stderr: "peering: traffic: line 6: {problem}\n" }
  })
}

test "an IPv4 block inside IPv6 is never corrected to an IPv6 block" with scenarios {
  block = each("::ffff:10.0.0.0/24", "::10.0.0.0/120")
  with_tool(() => {
    write_file("routes", "link,block\nwide,{block}")
    problem = "\"{block}\" mixes IPv4 and IPv6 forms (did you mean 10.0.0.0/24?)"
    expect run_command(usual)
      == CommandResult { exit_code: 1, stderr: "peering: routes: line 2: {problem}\n" }
  })
}

test "other failures, and their exit codes" with scenarios {
  with_tool(() => {
    expect run_command("offers routes x --price 2")
      == CommandResult { exit_code: 2, stderr: "peering: \"x\": no such file or folder\n" }
    expect run_command("{usual} --commit {Int.max_value()}")
      == CommandResult { exit_code: 1, stderr: "peering: a monthly cost is too large to count\n" }
    for wrong in [
      "",
      "--price=-1",
      "--price 1,5",
      "--price 1 --percentile 0",
      "--price 1 --interval-seconds 0",
    ] {
      expect run_command("offers routes traffic {wrong}").exit_code == 2
    }
  })
}

test "a damaged file gives a report or a refusal" (position: u16, new_byte: u8?) with scenarios {
  (name, text) = each(("offers", offers), ("routes", routes), ("traffic", traffic))
  var damaged = copy text.bytes
  at = Int(position) % damaged.size
  if new_byte is some(byte) { damaged[at] = byte } else { damaged.truncate(at) }
  with_tool(() => {
    write_file(name, damaged)
    outcome = run_command(usual)
    expect outcome.exit_code == if outcome.stdout.is_empty() { 1 } else { 0 }
  })
}

test "a reader that goes away ends the tool with 141" with scenarios {
  with_tool(() => {
    process = start_command(usual)
    process.close_output()
    expect process.wait_for_exit(1m) == 141
  })
}

test "a name to steer that's empty, repeated or not an offer's is refused" with scenarios {
  (names, problem) = each(
    ("wide+search", `there's no offer named "search"`),
    ("upstream", `there's no offer named "upstream"`),
    ("Wide", `there's no offer named "Wide"`),
    ("wide+narrow+wide", `"wide" is repeated`),
    ("wide+", `name 2 of "wide+" is empty`),
    ("", `name 1 of "" is empty`),
  )

  with_tool(() => {
    expect run_command("{usual} --steer={names} {each("", "--ledger")}")
      == CommandResult { exit_code: 2, stderr: "peering: --steer: {problem}\n" }
  })
}

test "the name steered is only reserved with --steer" with scenarios {
  stderr = "peering: offers: line 4: the name \"steered\" is reserved\n"
  with_tool(() => {
    write_file("offers", "{offers}steered,1,1\n")
    expect run_command(usual).exit_code == 0
    expect run_command("{usual} --steer wide") == CommandResult { exit_code: 1, stderr }
  })
}

// Video's block is also the exchange's, and cloud's is its own.
fn write_exchange_video_and_cloud() {
  terms = """
    name,monthly_price,capacity_mbps
    video,900,3000
    exchange,1200,5000
    cloud,500,1000
    """

  advertised = """
    link,block
    video,10.1.0.0/16
    exchange,10.1.0.0/16
    exchange,10.2.0.0/16
    cloud,10.3.0.0/16
    """

  rows = """
    interval,block,bytes
    2026-11-01T03:00:00Z,10.1.0.0/16,93750000000
    2026-11-01T03:00:00Z,10.2.0.0/16,37500000000
    2026-11-01T03:00:00Z,10.3.0.0/16,22500000000
    2026-11-01T03:00:00Z,192.0.2.0/24,56250000000
    """

  write_file("offers", terms)
  write_file("routes", advertised)
  write_file("traffic", rows)
}

test "a name that I have that's empty, repeated or not an offer's is refused" with scenarios {
  (names, problem) = each(
    ("exchange+search", `there's no offer named "search"`),
    ("none", `there's no offer named "none"`),
    ("cloud+video+cloud", `"cloud" is repeated`),
    ("+video", `name 1 of "+video" is empty`),
    ("", `name 1 of "" is empty`),
  )

  with_tool(() => {
    write_exchange_video_and_cloud()
    expect run_command("{usual} --have={names} {each("", "--ledger")}")
      == CommandResult { exit_code: 2, stderr: "peering: --have: {problem}\n" }
  })
}
