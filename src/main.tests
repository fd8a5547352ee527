// These tests run the real main, and the real Go code, on a simulated machine.
import server/scenarios { CommandResult, run_command, start_command, write_file }
import ./billing { Reais }
import ./plain_study { Case }

// The rows of the three files, without their headers.
pub data Files { offers: List<Text>, routes: List<Text>, traffic: List<Text> }

pub fn offer(name: Str, reais: Reais, mbps: Int) -> Text {
  "{name},{reais.text().trim_suffix(".00")},{mbps}"
}

// `start` is a time on 2026-11-01, in UTC. In five minutes, 100 Mbps is 3750000000 bytes.
pub fn row(start: Str, block: Str, mbps: Int, extra_bytes: Int = 0, seconds: Int = 300) -> Text {
  "2026-11-01T{start}:00Z,{block},{mbps * 125_000 * seconds + extra_bytes}"
}

// Narrow's block is inside wide's, and wide has only half of the IPv6 block.
pub const usual_files = Files {
  offers: [offer("wide", reais: 30, mbps: 100), offer("narrow", reais: 20.50, mbps: 50)],
  routes: ["wide,10.0.0.0/16", "narrow,10.0.1.0/24", "wide,2001:db8::/33"],
  traffic: [
    row("23:00", "10.0.0.0/24", mbps: 40),
    row("23:00", "10.0.1.0/24", mbps: 80),
    row("23:00", "2001:db8::/32", mbps: 10),
    row("23:00", "192.0.2.0/24", mbps: 5),
  ],
}

// Each file's name and text.
pub fn Files.texts(self) -> List<(Text, Text)> {
  [
    ("offers", "name,monthly_price,capacity_mbps\n{as_lines(@offers)}"),
    ("routes", "link,block\n{as_lines(@routes)}"),
    ("traffic", "interval,block,bytes\n{as_lines(@traffic)}"),
  ]
}

fn as_lines(rows: [Text]) -> Text { rows.map(line => "{line}\n").join("") }

// The upstream's price is R$ 2 for each Mbps, unless the test gives another.
pub fn Files.run(self, options: Str = "", price: Str = "2") -> CommandResult {
  run_with(@texts(), "offers routes traffic --price {price} {options}")
}

pub fn run_with(texts: [(Text, Text)], arguments: Str) -> CommandResult {
  var outcome = CommandResult {}
  with_files(texts, () => { outcome = run_command(arguments) })
  outcome
}

pub fn with_files(texts: [(Text, Text)], scene: fn()) {
  scenarios.run(main, autostart: false, () => {
    for (name, text) in texts { write_file(name, text) }
    scene()
  })
}

// The lines that a run printed, with one space between columns. It has to have succeeded.
pub fn printed_lines(outcome: CommandResult) -> List<Text> {
  expect outcome.exit_code == 0 and outcome.stderr == ""
  outcome.stdout.lines().map(line => line.words().list().join(" "))
}

const offers = "name,monthly_price,capacity_mbps\nwide,30,100\nnarrow,20.50,50\n"
const routes = "link,block\nwide,10.0.0.0/16\nnarrow,10.0.1.0/24\nwide,2001:db8::/33\n"

// These are 40, 80, 10 and 5 Mbps.
const traffic = """
  interval,block,bytes
  2026-11-01T23:00:00Z,10.0.0.0/24,1500000000
  2026-11-01T23:00:00Z,10.0.1.0/24,3000000000
  2026-11-01T23:00:00Z,2001:db8::/32,375000000
  2026-11-01T23:00:00Z,192.0.2.0/24,187500000
  """

const usual = "offers routes traffic --price 2"

fn with_tool(scene: fn()) {
  scenarios.run(
    main,
    autostart: false,
    files: [("offers", offers), ("routes", routes), ("traffic", traffic)],
    scene,
  )
}

// The lines that a run prints, with one space between columns.
fn printed_by(arguments: Str) -> List<Text> {
  outcome = run_command(arguments)
  expect outcome.exit_code == 0 and outcome.stderr == ""
  outcome.stdout.lines().map(line => line.words().list().join(" "))
}

test "every figure of the report agrees with the plain model" (drawn: Case) with scenarios {
  start = each(drawn.unconnected(), drawn)
  case = each(start.unsteered(), start, start.crowded())
  with_tool(() => {
    for (name, text) in case.files() { write_file(name, text) }
    expect printed_by(case.arguments()) == case.summary()
  })
}

test "the ledger accounts for every byte" with scenarios {
  stdout = """
    offers,interval,wide,narrow,upstream,overflow,unsure,total
    none,2026-11-01T22:55:00Z,0,0,7,0,0,7
    none,2026-11-01T23:00:00Z,0,0,5062500000,0,0,5062500000
    wide,2026-11-01T22:55:00Z,7,0,0,0,0,7
    wide,2026-11-01T23:00:00Z,3750000000,0,187500000,750000000,375000000,5062500000
    narrow,2026-11-01T22:55:00Z,0,0,0,0,7,7
    narrow,2026-11-01T23:00:00Z,0,1875000000,2062500000,1125000000,0,5062500000
    wide+narrow,2026-11-01T22:55:00Z,0,0,0,0,7,7
    wide+narrow,2026-11-01T23:00:00Z,1500000000,1875000000,187500000,1125000000,375000000,5062500000

    """

  with_tool(() => {
    write_file("traffic", "{traffic}\n2026-11-01T22:55:00Z,10.0.0.0/23,7")
    expect run_command("{usual} --ledger") == CommandResult { stdout }
  })
}

test "every row of any traffic file reaches the ledger" (drawn: Case) with scenarios {
  start = each(drawn.unconnected(), drawn)
  case = each(start.unsteered(), start, start.crowded())
  with_tool(() => {
    for (name, text) in case.files() { write_file(name, text) }
    stderr = case.warnings().map(line => "{line}\n").join("")
    expect run_command("{case.arguments()} --ledger")
      == CommandResult { stdout: case.ledger(), stderr }
  })
}
