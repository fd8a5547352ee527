import system { FakeDisk }

with Fs, Disk, FileInfo, FileControl = FakeDisk.new()

const contract = Contract { price: 1, commit: 0, percentile: 95, interval_seconds: 300 }

fn offers_in(rows: Str) -> List<Offer> {
  io.save("in", "name,monthly_price,capacity_mbps\n{rows}")
  read_offers("in", contract)
}

fn routes_in(file: Str) -> List<Route> {
  offers = offers_in("a,1,1\nb,1,1")
  io.save("in", file)
  read_routes("in", offers)
}

fn traffic_in(rows: Str) -> Traffic {
  io.save("in", "interval,block,bytes\n{rows}")
  read_traffic("in", contract)
}

fn refusal(read: fn() fails InvalidInput | io.Error) -> Text {
  read() catch InvalidInput(e) { return e.message }
  "accepted"
}

test "an offer's capacity becomes bytes in an interval" {
  expect offers_in("\"São Paulo, IX\", 690.50, 8\r\n")
    == [Offer { name: "São Paulo, IX", monthly_price: 690.5, capacity: 300_000_000 }]
}

test "wrong offers are refused" {
  for (rows, message) in [
    ("a,1,1\na,2,2", `line 3: "a" is listed twice`),
    ("upstream,1,1", `line 2: the name "upstream" is reserved`),
    ("a+b,1,1", "line 2: a name can't be empty, or have a + or a control character"),
    ("\"a\nb\",1,1", "line 2: a name can't be empty, or have a + or a control character"),
    ("a,1,999999999999999", "line 2: the capacity is too large to count"),
    ("a,1,1\n\"b,1,1\nc,1,1", "line 3: a quote is never closed"),
  ] {
    expect refusal(() => { _ = offers_in(rows) }) == message
  }

  expect offers_in(
    each("a,-1,1", "a,1,-1", "a,1.005,1", "a,1.500,1", "a,1,10.000", "a,1,50,1", "a,,1")
  ) fails InvalidInput { .. }
}

test "twelve offers are the most" {
  rows = List.filled_by(13, id => "{id},1,1\n")
  expect offers_in(rows[..12].join("")).size == 12
  expect offers_in(rows.join("")) fails InvalidInput { .. }
}

test "a route belongs to an offer or to the upstream" {
  routes = routes_in("block,note,link\n10.0.0.0/8,x,b\n::/0,,upstream\n")
  expect routes.map(route => route.link) == [:offer(1), :upstream]
  expect routes[0].block == Block.parse("10.0.0.0/8")
}

test "a first line may have spaces, or repeat the name of an extra column" {
  file = each("link, block\nb, ::/0", "link,note,block,note\nb,x,::/0,y")
  expect routes_in(file) == [Route { link: :offer(1), block: Block.parse("::/0") }]
}

table Column | cell: Str {
  link       | "b"
  block      | "::/0"
  note       | "x"
}

table Padding | text: Str {
  bare        | ""
  space       | " "
  tab         | "\t"
}

test "a file is read exactly when it has each needed column once, however it's laid out" (
  layout: [(Padding, Column, Padding)?; 5],
) {
  columns = layout.filter_map(column => column)
  names = columns.map(((before, column, after)) => "{before.text}{column.name}{after.text}")
  cells = columns.map(((before, column, after)) => "{before.text}{column.cell}{after.text}")
  rows = each(0, 1)
  file = names.join(",") + "\n{cells.join(",")}".repeat(rows)

  kinds = columns.map(((_, column, _)) => column)
  if kinds.count(kind => kind is :link) == 1 and kinds.count(kind => kind is :block) == 1 {
    expect routes_in(file)
      == List.filled(rows, Route { link: :offer(1), block: Block.parse("::/0") })
  } else {
    expect routes_in(file) fails InvalidInput { .. }
  }
}

test "wrong routes are refused" {
  for (file, message) in [
    ("link,block\nc,::/0", `line 2: there's no offer named "c"`),
    ("a,10.0.0.0/8\n", "the first line has to name the columns link,block once each"),
    ("", "the first line has to name the columns link,block once each"),
  ] {
    expect refusal(() => { _ = routes_in(file) }) == message
  }
}

test "rows add up whatever their order, time zone or spelling" {
  traffic = traffic_in("""
    2026-11-01T23:05:00Z,2001:db8::/32,1
    2026-11-01T23:00:00Z,10.0.0.0/8,20
    2026-11-01T20:05:00-03:00,2001:0DB8::/32,300
    """)

  expect traffic.blocks.values() == ["2001:db8::/32", "10.0.0.0/8"]
  expect traffic.intervals.map(interval => interval.total) == [20, 301]
  expect traffic.intervals[1].samples.map(sample => sample.block) == [0, 0]
}

test "wrong traffic is refused" {
  most = "2026-11-01T23:00:00Z,::/0,{Int.max_value()}\n"
  overlap = "the intervals at 2026-11-01T23:00:00Z and 2026-11-01T23:04:59Z overlap"
  cases: List<(Text, Text)> = [
    ("", "there's no traffic"),
    ("noon,::/0,1", `line 2: "noon" isn't a time such as 2026-11-01T20:05:00-03:00`),
    (most.repeat(2), "line 3: the interval's total is too large to count"),
    ("{most}2026-11-01T23:04:59Z,::/0,1", "{overlap}, so check --interval-seconds"),
  ]

  for (rows, message) in cases {
    expect refusal(() => { _ = traffic_in(rows) }) == message
  }

  expect traffic_in("2026-11-01T23:00:00Z,::/0,{each("-1", "1.5", "")}") fails InvalidInput { .. }
}
