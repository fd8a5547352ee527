// The CSV that --ledger prints.
import server/scenarios { CommandResult }
import ../main { Files, row, run_with, usual_files }

test "the ledger accounts for every byte" with scenarios {
  earlier = row("22:55", "10.0.0.0/23", mbps: 0, extra_bytes: 7)
  files = Files { ..usual_files, traffic: usual_files.traffic + [earlier] }
  stdout = """
    offers,interval,wide,narrow,upstream,overflow,unsure,total
    none,2026-11-01T22:55:00Z,0,0,7,0,0,7
    none,2026-11-01T23:00:00Z,0,0,5062500000,0,0,5062500000
    wide,2026-11-01T22:55:00Z,7,0,0,0,0,7
    wide,2026-11-01T23:00:00Z,3750000000,0,187500000,750000000,375000000,5062500000
    narrow,2026-11-01T22:55:00Z,0,0,0,0,7,7
    narrow,2026-11-01T23:00:00Z,0,1875000000,2062500000,1125000000,0,5062500000
    wide+narrow,2026-11-01T22:55:00Z,0,0,0,0,7,7
    wide+narrow,2026-11-01T23:00:00Z,1500000000,1875000000,187500000,1125000000,375000000,5062500000

    """

  expect files.run("--ledger") == CommandResult { stdout }
}

test "files are read however they're laid out, and a name with a comma is quoted" with scenarios {
  offers = "capacity_mbps,note,name,monthly_price\r\n"
    + "100,\"10G, shared\",\"São Paulo, IX\", 690.50\r\n"
  routes = "block , link\r\n 10.0.0.0/8 ,\"São Paulo, IX\"\r\n"

  // The first row is one byte more than the offer's 100 Mbps.
  traffic = "bytes,block,router,interval\r\n"
    + "3750000001,10.1.0.0/16,r1,2026-11-01T03:00:00Z\r\n"
    + "7, 2001:db8::/32 ,r2,2026-11-01T03:00:00Z"

  stdout = """
    offers,interval,"São Paulo, IX",upstream,overflow,unsure,total
    none,2026-11-01T03:00:00Z,0,3750000008,0,0,3750000008
    "São Paulo, IX",2026-11-01T03:00:00Z,3750000000,7,1,0,3750000008

    """

  texts: List<(Text, Text)> = [("offers", offers), ("routes", routes), ("traffic", traffic)]
  expect run_with(texts, "offers routes traffic --price 2 --ledger") == CommandResult { stdout }
}
