// Runs the real main, and the real Go code, on a simulated machine. The tests that use this are in
// command/, with a file for each subject.
import server/scenarios { CommandResult, run_command, write_file }
import ./billing { Reais }

// The rows of the three files, without their headers.
pub data Files { offers: List<Text>, routes: List<Text>, traffic: List<Text> }

pub fn offer(name: Str, reais: Reais, mbps: Int) -> Text {
  "{name},{reais.text().trim_suffix(".00")},{mbps}"
}

// `start` is a time on 2026-11-01. In five minutes, 100 Mbps is 3750000000 bytes.
pub fn row(
  start: Str,
  block: Str,
  mbps: Int,
  extra_bytes: Int = 0,
  seconds: Int = 300,
  zone: Str = "Z",
) -> Text {
  "2026-11-01T{start}:00{zone},{block},{mbps * 125_000 * seconds + extra_bytes}"
}

// Narrow's block is inside wide's, and wide has only half of the IPv6 block.
pub const usual_files = Files {
  offers: [offer("wide", reais: 30, mbps: 100), offer("narrow", reais: 20.50, mbps: 50)],
  routes: ["wide,10.0.0.0/16", "narrow,10.0.1.0/24", "wide,2001:db8::/33"],
  traffic: [
    row("23:00", "10.0.0.0/24", mbps: 40),
    row("23:00", "10.0.1.0/24", mbps: 80),
    row("23:00", "2001:db8::/32", mbps: 10),
    row("23:00", "192.0.2.0/24", mbps: 5),
  ],
}

// Each file's name and text.
pub fn Files.texts(self) -> List<(Text, Text)> {
  [
    ("offers", "name,monthly_price,capacity_mbps\n{as_lines(@offers)}"),
    ("routes", "link,block\n{as_lines(@routes)}"),
    ("traffic", "interval,block,bytes\n{as_lines(@traffic)}"),
  ]
}

fn as_lines(rows: [Text]) -> Text { rows.map(line => "{line}\n").join("") }

// The upstream's price is R$ 2 for each Mbps, unless the test gives another.
pub fn Files.run(self, options: Str = "", price: Str = "2") -> CommandResult {
  run_with(@texts(), "offers routes traffic --price {price} {options}")
}

pub fn run_with(texts: [(Text, Text)], arguments: Str) -> CommandResult {
  var outcome = CommandResult {}
  with_files(texts, () => { outcome = run_command(arguments) })
  outcome
}

pub fn with_files(texts: [(Text, Text)], scene: fn()) {
  scenarios.run(main, autostart: false, () => {
    for (name, text) in texts { write_file(name, text) }
    scene()
  })
}

// The lines that a run printed, with one space between columns. It has to have succeeded.
pub fn printed_lines(outcome: CommandResult) -> List<Text> {
  expect outcome.exit_code == 0 and outcome.stderr == ""
  outcome.stdout.lines().map(line => line.words().list().join(" "))
}
