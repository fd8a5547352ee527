// The whole command, worked out slowly from the rows of its files. It calls none of the real code.
import time
import ./routes { Combination, Link }
import ./small_network { Owner, Scale, Small }

// These ranges are small, so that links fill up, and costs and intervals tie.
pub type Rate = Int where 0 <= it <= 20
pub type Slot = Int where 0 <= it < 6
pub type Seconds = Int where 1 <= it <= 3600
pub type Percent = Int where 1 <= it <= 100
pub type OfferCount = Int where 0 <= it <= 3

pub data Terms { centavos: u16, capacity_mbps: Rate }

pub data Row {
  slot: Slot,
  block: Small,
  mbps: Rate,
  extra_bytes: u16?,
  is_local_time: Bool,
  is_padded: Bool,  // An IPv6 block is spelled with a leading zero.
}

pub data Case {
  terms: [Terms; 3],
  left_out: OfferCount,  // how many of those offers aren't listed
  routes: List<(Owner, Small)>,
  first_row: Row,
  more_rows: [Row?; 15],
  scale: Scale,
  price: u32,  // in hundredths of a centavo
  commit: Rate,
  percentile: Percent,
  seconds: Seconds,
}

const all_names: List<Text> = ["west", "east", "north"]

fn Case.names(self) -> List<Text> { all_names[..3 - @left_out] }

fn Case.advertised(self) -> List<(Owner, Small)> {
  @routes.filter(((owner, _)) => owner == 3 or owner < @names().size)
}

fn Case.rows(self) -> List<Row> { [@first_row] + @more_rows.filter_map(row => row) }

fn Case.one_mbps(self) -> Int { @seconds * 1_000_000 / 8 }

fn Case.bytes(self, row: Row) -> Int { row.mbps * @one_mbps() + (row.extra_bytes else 0) }

fn Case.start(self, slot: Int) -> Moment { Moment.from_seconds(1_793_491_200 + slot * @seconds) }

fn Case.traffic_line(self, row: Row) -> Text {
  start = @start(row.slot)
  local = "{time.Timestamp.of(start - 3h)}".replace("Z", "-03:00")
  interval = if row.is_local_time { local } else { "{time.Timestamp.of(start)}" }
  plain = row.block.written(@scale)
  block = if row.is_padded { plain.replace(":0", ":00") } else { plain }
  "{interval},{block},{@bytes(row)}\n"
}

pub fn Case.files(self) -> List<(Text, Text)> {
  var offers = "name,monthly_price,capacity_mbps\n", routes = "link,block\n"
  for id, name in @names() {
    offers.add("{name},{decimal(@terms[id].centavos, 2)},{@terms[id].capacity_mbps}\n")
  }

  for (owner, block) in @advertised() {
    routes.add("{all_names.get(owner) else "upstream"},{block.written(@scale)}\n")
  }

  traffic = "interval,block,bytes\n" + @rows().map(row => @traffic_line(row)).join("")
  [("offers", offers), ("routes", routes), ("traffic", traffic)]
}

pub fn Case.arguments(self) -> Text {
  "offers routes traffic --price {decimal(@price, 4)} --commit {@commit}"
    + " --percentile {@percentile} --interval-seconds {@seconds}"
}

fn decimal(units: Int, places: Int) -> Text {
  (sign, one) = (if units < 0 { "-" } else { "" }, 10.pow(places))
  "{sign}{units.abs() / one}.{(units.abs() % one).zero_pad(places)}"
}

// The rows of each interval that has any, in order of time.
fn Case.intervals(self) -> List<List<Row>> {
  List.filled_by(6, slot => @rows().filter(row => row.slot == slot)).filter(rows => rows.size > 0)
}

fn Case.combinations(self) -> List<Combination> {
  all: List<Combination> = [[], [0], [1], [2], [0, 1], [0, 2], [1, 2], [0, 1, 2]]
  all.filter(bought => bought.all(id => id < @names().size))
}

fn name_of(bought: Combination) -> Text {
  if bought.is_empty() { "none" } else { bought.map(id => all_names[id]).join("+") }
}

fn Case.total(self, rows: [Row]) -> Int { rows.sum(row => @bytes(row)) }

// One interval's bytes for each offer, and then its upstream, overflow, unsure and total bytes.
fn Case.shares(self, rows: [Row], bought: Combination) -> List<Int> {
  var carried = List.filled(@names().size, 0), upstream = 0, overflow = 0, unsure = 0
  for row in rows {
    match row.block.links(@advertised(), bought) {
      [:offer(id)] => {
        fitting = min(@bytes(row), @terms[id].capacity_mbps * @one_mbps() - carried[id])
        carried[id] += fitting
        overflow += @bytes(row) - fitting
      }
      [:upstream] => upstream += @bytes(row)
      else => unsure += @bytes(row)
    }
  }

  carried + [upstream, overflow, unsure, @total(rows)]
}

fn Case.share_names(self) -> List<Text> { @names() + ["upstream", "overflow", "unsure", "total"] }

pub fn Case.ledger(self) -> Text {
  var ledger = "offers,interval,{@share_names().join(",")}\n"
  for bought in @combinations() {
    for rows in @intervals() {
      start = time.Timestamp.of(@start(rows[0].slot))
      shares = @shares(rows, bought).map(bytes => "{bytes}")
      ledger.add("{name_of(bought)},{start},{shares.join(",")}\n")
    }
  }

  ledger
}
