// The CSV that --ledger prints.
import server/scenarios { CommandResult }
import ../main { Files, row, usual_files }

test "the ledger accounts for every byte" with scenarios {
  earlier = row("22:55", "10.0.0.0/23", mbps: 0, extra_bytes: 7)
  files = Files { ..usual_files, traffic: usual_files.traffic + [earlier] }
  stdout = """
    offers,interval,wide,narrow,upstream,overflow,unsure,total
    none,2026-11-01T22:55:00Z,0,0,7,0,0,7
    none,2026-11-01T23:00:00Z,0,0,5062500000,0,0,5062500000
    wide,2026-11-01T22:55:00Z,7,0,0,0,0,7
    wide,2026-11-01T23:00:00Z,3750000000,0,187500000,750000000,375000000,5062500000
    narrow,2026-11-01T22:55:00Z,0,0,0,0,7,7
    narrow,2026-11-01T23:00:00Z,0,1875000000,2062500000,1125000000,0,5062500000
    wide+narrow,2026-11-01T22:55:00Z,0,0,0,0,7,7
    wide+narrow,2026-11-01T23:00:00Z,1500000000,1875000000,187500000,1125000000,375000000,5062500000

    """

  expect files.run("--ledger") == CommandResult { stdout }
}
