// Wrong files and options, and the exit codes.
import server/scenarios { CommandResult, run_command, start_command, write_file }
import ../main { Files, offer, printed_lines, row, run_with, usual_files, with_files }

test "a block in mixed forms is refused, with its file and line" with scenarios {
  mixed = row("23:00", "::ffff:10.0.0.0/120", mbps: 0, extra_bytes: 1)
  problem = `"::ffff:10.0.0.0/120" mixes IPv4 and IPv6 forms (did you mean 10.0.0.0/24?)`
  expect Files { ..usual_files, traffic: usual_files.traffic + [mixed] }.run()
    == CommandResult { exit_code: 1, stderr: "peering: traffic: line 6: {problem}\n" }
}

test "a route in mixed forms is refused too" with scenarios {
  problem = `"::ffff:10.0.0.0/104" mixes IPv4 and IPv6 forms (did you mean 10.0.0.0/8?)`
  expect Files { ..usual_files, routes: ["wide,::ffff:10.0.0.0/104"] }.run()
    == CommandResult { exit_code: 1, stderr: "peering: routes: line 2: {problem}\n" }
}

test "an IPv4 block inside IPv6 is never corrected to an IPv6 block" with scenarios {
  block = each("::ffff:10.0.0.0/24", "::10.0.0.0/120")
  problem = "\"{block}\" mixes IPv4 and IPv6 forms (did you mean 10.0.0.0/24?)"
  expect Files { ..usual_files, routes: ["wide,{block}"] }.run()
    == CommandResult { exit_code: 1, stderr: "peering: routes: line 2: {problem}\n" }
}

fn with_offer_named(name: Str) -> Files {
  Files { ..usual_files, offers: usual_files.offers + [offer(name, reais: 1, mbps: 1)] }
}

test "the report's own words are reserved, but not the cost table's other headings" with scenarios {
  name = each("none", "offers", "interval", "upstream", "overflow", "unsure", "total")
  stderr = "peering: offers: line 4: the name \"{name}\" is reserved\n"
  expect with_offer_named(name).run() == CommandResult { exit_code: 1, stderr }
  expect with_offer_named(each("fees", "overfull", "no_offers")).run().exit_code == 0
}

test "no offer can share a heading with another column of the ledger or the peak table"
    with scenarios {
  options = each("", "--steer wide")
  ledger = printed_lines(usual_files.run("{options} --ledger"))[0]
  peak = printed_lines(usual_files.run(options)).first_where(line => line.contains("wide narrow"))
  for heading in "{ledger} {try peak}".replace(",", " ").words() {
    expect with_offer_named(heading).run(options).exit_code == 1
  }
}

test "the name steered is only reserved with --steer" with scenarios {
  files = with_offer_named("steered")
  stderr = "peering: offers: line 4: the name \"steered\" is reserved\n"
  expect files.run().exit_code == 0
  expect files.run("--steer wide") == CommandResult { exit_code: 1, stderr }
  expect files.run("--steer steered") == CommandResult { exit_code: 1, stderr }
}

test "a thirteenth offer is refused" with scenarios {
  offers = List.filled_by(13, at => offer("p{at + 1}", reais: 10, mbps: 100))
  stderr = "peering: offers: line 14: at most 12 offers can be compared\n"
  expect Files { ..usual_files, offers, routes: ["p1,10.0.0.0/8"] }.run()
    == CommandResult { exit_code: 1, stderr }
}

test "intervals that start less than their length apart are refused" with scenarios {
  traffic = [row("03:00", "10.0.0.0/8", mbps: 60), row("03:05", "10.0.0.0/8", mbps: 30)]
  starts = "2026-11-01T03:00:00Z and 2026-11-01T03:05:00Z"
  stderr = "peering: traffic: the intervals at {starts} overlap, so check --interval-seconds\n"
  expect Files { ..usual_files, traffic }.run("--interval-seconds 301")
    == CommandResult { exit_code: 1, stderr }
}

test "a name to steer or that I have is refused if it's empty, repeated or not an offer's"
    with scenarios {
  option = each("--steer", "--have")
  (names, problem) = each(
    ("wide+search", `there's no offer named "search"`),
    ("upstream", `there's no offer named "upstream"`),
    ("none", `there's no offer named "none"`),
    ("Wide", `there's no offer named "Wide"`),
    ("wide+narrow+wide", `"wide" is repeated`),
    ("+wide", `name 1 of "+wide" is empty`),
    ("wide+", `name 2 of "wide+" is empty`),
    ("", `name 1 of "" is empty`),
  )

  expect usual_files.run("{option}={names} {each("", "--ledger")}")
    == CommandResult { exit_code: 2, stderr: "peering: {option}: {problem}\n" }
}

test "other failures, and their exit codes" with scenarios {
  expect run_with(usual_files.texts(), "offers routes x --price 2")
    == CommandResult { exit_code: 2, stderr: "peering: \"x\": no such file or folder\n" }
  expect usual_files.run("--commit {Int.max_value()}")
    == CommandResult { exit_code: 1, stderr: "peering: a monthly cost is too large to count\n" }
  for wrong in [
    "",
    "--price=-1",
    "--price 1,5",
    "--price 1 --percentile 0",
    "--price 1 --interval-seconds 0",
  ] {
    expect run_with(usual_files.texts(), "offers routes traffic {wrong}").exit_code == 2
  }
}

test "a damaged file gives a report or a refusal" (position: u16, new_byte: u8?) with scenarios {
  (name, text) = each(usual_files.texts())
  var damaged = copy text.bytes
  at = Int(position) % damaged.size
  if new_byte is some(byte) { damaged[at] = byte } else { damaged.truncate(at) }
  with_files(usual_files.texts(), () => {
    write_file(name, damaged)
    outcome = run_command("offers routes traffic --price 2")
    expect outcome.exit_code == if outcome.stdout.is_empty() { 1 } else { 0 }
  })
}

test "a reader that goes away ends the tool with 141" with scenarios {
  with_files(usual_files.texts(), () => {
    process = start_command("offers routes traffic --price 2")
    process.close_output()
    expect process.wait_for_exit(1m) == 141
  })
}
