// The whole command, worked out slowly from the rows of its files. It calls none of the real code.
import time
import ./routes { Combination, Link, OfferId }
import ./small_network { Owner, Scale, Small, link_of }

// These ranges are small, so that links fill up, and costs and intervals tie.
pub type Rate = Int where 0 <= it <= 20
pub type Slot = Int where 0 <= it < 6
pub type Seconds = Int where 1 <= it <= 3600
pub type Percent = Int where 1 <= it <= 100
pub type OfferCount = Int where 0 <= it <= 3

pub data Terms { centavos: u16, capacity_mbps: Rate }

pub data Row {
  slot: Slot,
  block: Small,
  mbps: Rate,
  extra_bytes: u16?,
  is_local_time: Bool,
  is_padded: Bool,  // An IPv6 block is spelled with a leading zero.
}

pub data Case {
  terms: [Terms; 3],
  left_out: OfferCount,  // how many of those offers aren't listed
  routes: List<(Owner, Small)>,
  first_row: Row,
  more_rows: [Row?; 15],
  scale: Scale,
  price: u32,  // in hundredths of a centavo
  commit: Rate,
  percentile: Percent,
  seconds: Seconds,
  is_named: [Bool; 3],  // by --steer
  is_had: [Bool; 3],    // by --have
}

const owner_names: List<Text> = ["west", "east", "north", "upstream"]

fn Case.names(self) -> List<Text> { owner_names[..3 - @left_out] }

fn Case.named(self) -> List<OfferId> {
  all: List<OfferId> = [0, 1, 2]
  all.filter(id => id < @names().size and @is_named[id])
}

fn Case.had(self) -> List<OfferId> {
  all: List<OfferId> = [0, 1, 2]
  all.filter(id => id < @names().size and @is_had[id])
}

fn Case.if_connected(self, take text: Text) -> List<Text> {
  if @had().is_empty() { [] } else { [text] }
}

pub fn Case.unconnected(self) -> Case { Case { ..self, is_had: [false; 3] } }

fn Case.if_steering<T: Copy>(self, take item: T) -> List<T> {
  if @named().is_empty() { [] } else { [item] }
}

pub fn Case.unsteered(self) -> Case { Case { ..self, is_named: [false; 3] } }

// Few cases have anything to steer by chance. In this one, a small named offer wins most of the
// rows, and the others often advertise them too.
pub fn Case.crowded(self) -> Case {
  small = Owner(@first_row.slot % 3)
  var case = Case { ..self, left_out: 0 }
  case.is_named[small] = true
  case.terms[small].capacity_mbps /= 4
  for at, row in @rows() {
    if at % 4 != 3 { case.routes.push((small, row.block)) }
    for owner in 0..3 {
      wider = Small { ..row.block, bits: min(row.block.bits + 1, 4) }
      if owner != row.block.host % 8 { case.routes.push((owner, wider)) }
    }
  }

  case
}

fn Case.advertised(self) -> List<(Owner, Small)> {
  @routes.filter(((owner, _)) => owner == 3 or owner < @names().size)
}

fn Case.rows(self) -> List<Row> { [@first_row] + @more_rows.filter_map(row => row) }

fn Case.one_mbps(self) -> Int { @seconds * 1_000_000 / 8 }

fn Case.bytes(self, row: Row) -> Int { row.mbps * @one_mbps() + (row.extra_bytes else 0) }

fn Case.start(self, slot: Int) -> Moment { Moment.from_seconds(1_793_491_200 + slot * @seconds) }

fn Case.spelling(self, row: Row) -> Text {
  plain = row.block.written(@scale)
  if row.is_padded { plain.replace(":0", ":00") } else { plain }
}

fn Case.traffic_line(self, row: Row) -> Text {
  start = @start(row.slot)
  local = "{time.Timestamp.of(start - 3h)}".replace("Z", "-03:00")
  interval = if row.is_local_time { local } else { "{time.Timestamp.of(start)}" }
  "{interval},{@spelling(row)},{@bytes(row)}\n"
}

pub fn Case.files(self) -> List<(Text, Text)> {
  var offers = "name,monthly_price,capacity_mbps\n", routes = "link,block\n"
  for id, name in @names() {
    offers.add("{name},{decimal(@terms[id].centavos, 2)},{@terms[id].capacity_mbps}\n")
  }

  for (owner, block) in @advertised() {
    routes.add("{owner_names[owner]},{block.written(@scale)}\n")
  }

  traffic = "interval,block,bytes\n" + @rows().map(row => @traffic_line(row)).join("")
  [("offers", offers), ("routes", routes), ("traffic", traffic)]
}

pub fn Case.arguments(self) -> Text {
  "offers routes traffic --price {decimal(@price, 4)} --commit {@commit}"
    + " --percentile {@percentile} --interval-seconds {@seconds}"
    + @if_steering(" --steer {name_of(@named().reversed())}").join("")
    + @if_connected(" --have {name_of(@had().reversed())}").join("")
}

fn decimal(units: Int, places: Int) -> Text {
  (sign, one) = (if units < 0 { "-" } else { "" }, 10.pow(places))
  "{sign}{units.abs() / one}.{(units.abs() % one).zero_pad(places)}"
}

// The rows of each interval that has any, in order of time.
fn Case.intervals(self) -> List<List<Row>> {
  List.filled_by(6, slot => @rows().filter(row => row.slot == slot)).filter(rows => rows.size > 0)
}

fn Case.combinations(self) -> List<Combination> {
  all: List<Combination> = [[], [0], [1], [2], [0, 1], [0, 2], [1, 2], [0, 1, 2]]
  all.filter(bought => bought.all(id => id < @names().size))
}

fn Case.listed(self) -> List<Combination> {
  @combinations().filter(bought => @had().all(id => bought.has(id)))
}

fn name_of(bought: Combination) -> Text {
  if bought.is_empty() { "none" } else { bought.map(id => owner_names[id]).join("+") }
}

fn Case.total(self, rows: [Row]) -> Int { rows.sum(row => @bytes(row)) }

fn Case.capacity(self, id: OfferId) -> Int { @terms[id].capacity_mbps * @one_mbps() }

fn Case.is_won_by(self, row: Row, id: OfferId, bought: Combination) -> Bool {
  row.block.links(@advertised(), bought) == [:offer(id)]
}

// The most that can be steered to these offers between them. However they're divided in two, that's
// no more than the room of one part plus all that could be shed to the other, and by the max-flow
// min-cut theorem the least of those limits is reached.
fn Case.most_steered_to(self, offers: [OfferId], rows: [Row], bought: Combination) -> Int {
  sure = List.filled_by(3, id => rows.filter(row => @is_won_by(row, id, bought)))
  room = List.filled_by(3, id => @capacity(id) - @total(sure[id]))
  receivers = offers.filter(id => room[id] > 0)
  limits = @combinations().map(filled => {
    others = receivers.filter(id => not filled.has(id))
    receivers.filter(id => filled.has(id)).sum(id => room[id]) + @named().sum(full => {
      movable = sure[full].filter(row => others.any(id => @is_won_by(row, id, [id])))
      min(@total(movable), max(-room[full], 0))
    })
  })

  limits.min() else panic("buying nothing is a combination")
}

// An offer receives all that it can, once those that are listed before it have.
fn Case.received(self, id: OfferId, rows: [Row], bought: Combination) -> Int {
  @most_steered_to(bought.filter(other => other <= id), rows, bought)
    - @most_steered_to(bought.filter(other => other < id), rows, bought)
}

// One interval's bytes for each offer, and then its upstream, overflow, unsure and total bytes, and
// with --steer those that moved.
fn Case.shares(self, rows: [Row], bought: Combination) -> List<Int> {
  var carried = List.filled(@names().size, 0), upstream = 0, overflow = 0, unsure = 0
  for row in rows {
    match row.block.links(@advertised(), bought) {
      [:offer(id)] => {
        fitting = min(@bytes(row), @capacity(id) - carried[id])
        carried[id] += fitting
        overflow += @bytes(row) - fitting
      }
      [:upstream] => upstream += @bytes(row)
      else => unsure += @bytes(row)
    }
  }

  steered = @most_steered_to(bought, rows, bought)
  for id in bought { carried[id] += @received(id, rows, bought) }
  carried + [upstream, overflow - steered, unsure, @total(rows)] + @if_steering(steered)
}

fn Case.share_names(self) -> List<Text> {
  @names() + ["upstream", "overflow", "unsure", "total"] + @if_steering<Text>("steered")
}

pub fn Case.ledger(self) -> Text {
  var ledger = "offers,interval,{@share_names().join(",")}\n"
  for bought in @listed() {
    for rows in @intervals() {
      start = time.Timestamp.of(@start(rows[0].slot))
      shares = @shares(rows, bought).map(bytes => "{bytes}")
      ledger.add("{name_of(bought)},{start},{shares.join(",")}\n")
    }
  }

  ledger
}

// The least of an interval that's billed, if each offer takes any unsure row that it has a part of.
fn Case.billed_at_best(self, rows: [Row], bought: Combination) -> Int {
  reachable = bought.sum(id => {
    own = rows.filter(row => row.block.links(@advertised(), bought).has(:offer(id)))
    min(@total(own) + @received(id, rows, bought), @capacity(id))
  })

  unsure = rows.filter(row => row.block.links(@advertised(), bought).size > 1)
  max(@total(rows) - reachable, @billed(rows, bought) - @total(unsure))
}

fn Case.billed(self, rows: [Row], bought: Combination) -> Int {
  @total(rows) - @shares(rows, bought)[..@names().size].sum()
}

// Whether overflow is left, or an offer has no room for the unsure rows that it has a part of.
fn Case.is_overfull(self, rows: [Row], bought: Combination) -> Bool {
  shares = @shares(rows, bought)
  overflow = shares[@names().size + 1]
  unsure = rows.filter(row => row.block.links(@advertised(), bought).size > 1)
  overflow > 0 or bought.any(id => {
    own = unsure.filter(row => row.block.links(@advertised(), bought).has(:offer(id)))
    shares[id] + @total(own) > @capacity(id)
  })
}

// Drops the busiest intervals that are free, and takes the busiest of the rest.
fn Case.level(self, levels: [Int]) -> Int {
  levels.sorted().reversed()[levels.size * (100 - @percentile) / 100]
}

// In centavos.
fn Case.charge(self, level: Int) -> Int {
  hundredths = i128(max(level, @commit * @one_mbps())) * @price / @one_mbps()
  Int((hundredths + 50) / 100)
}

fn Case.mbps(self, bytes: Int, intervals: Int) -> Text {
  hundredths = bytes * 100 / (intervals * @one_mbps())
  decimal((hundredths + 5) / 10, 1)
}

data Bill { bought: Combination, level: Int, fees: Int, total: Int, total_at_best: Int }

fn Case.bill(self, bought: Combination) -> Bill {
  level = @level(@intervals().map(rows => @billed(rows, bought)))
  best = @level(@intervals().map(rows => @billed_at_best(rows, bought)))
  fees = bought.sum(id => Int(@terms[id].centavos))
  Bill { bought, level, fees, total: fees + @charge(level), total_at_best: fees + @charge(best) }
}

// The summary's lines, with one space between columns.
pub fn Case.summary(self) -> List<Text> {
  bills = @listed().map(bought => @bill(bought)).sorted_by(bill => bill.total)
  busy = @intervals().filter(rows => @total(rows) >= @bill([]).level)
  @period() + [""] + @costs(bills) + [""] + @peak(bills, busy) + [""] + @unsure_blocks(busy)
}

fn Case.period(self) -> List<Text> {
  slots = @intervals().map(rows => Int(rows[0].slot))
  (first, last) = (slots[0], slots[slots.size - 1])
  starts = "{time.Timestamp.of(@start(first))} to {time.Timestamp.of(@start(last))}"
  heading =
    "{slots.size.with_noun("interval", "intervals")} of {@seconds} s, starting from {starts}"
  [heading]
    + @warnings()
    + @if_connected("Already connected to {name_of(@had())}")
    + @if_steering("Steering the overflow of {name_of(@named())}")
    + @ties()
}

fn Case.ties(self) -> List<Text> {
  offered = @advertised()
    .filter(((owner, _)) => owner != 3)
    .map(((owner, block)) => (owner_names[owner], block.written()))
  tied = @names().filter(name => {
    own = offered.filter(((by, _)) => by == name).map(((_, block)) => block)
    offered.any(((by, block)) => by != name and own.has(block))
  })

  if tied.is_empty() { return [] }
  advice = "your routers have to prefer them in this order"
  ["Where offers advertise the same block, {advice}: {tied.join(", ")}"]
}

// The lines that follow the summary's heading, and that the ledger prints on standard error.
pub fn Case.warnings(self) -> List<Text> { @gap_warning() + @routes_warning() + @overlap_warning() }

fn Case.gap_warning(self) -> List<Text> {
  slots = @intervals().map(rows => Int(rows[0].slot))
  skipped = slots[slots.size - 1] - slots[0] + 1 - slots.size
  if skipped == 0 { return [] }
  warning = "Warning: the file skips {skipped.with_noun("interval", "intervals")}"
  ["{warning}, which the estimates leave out. Is --interval-seconds right?"]
}

fn Case.routes_warning(self) -> List<Text> {
  listed = @advertised().map(((owner, _)) => owner_names[owner])
  missing = @names().filter(name => not listed.has(name))
  if missing.is_empty() { return [] }
  ["Warning: no routes are listed for {missing.join(", ")}. Is the routes' file complete?"]
}

fn Case.overlap_warning(self) -> List<Text> {
  overlapping = @intervals().filter(rows => rows.any(row => covers_another(row.block, rows)))
  earliest = overlapping.first() else return []
  named = @rows().first_where(row => covers_another(row.block, earliest))
    else panic("the interval's rows are in the file")

  count = overlapping.size.with_noun("interval", "intervals")
  example = "{@spelling(named)} at {time.Timestamp.of(@start(earliest[0].slot))}"
  ["Warning: traffic rows overlap in {count}, and are added up. See {example}."]
}

// Whether the block is in the rows, and has every host of a second row too.
fn covers_another(block: Small, rows: [Row]) -> Bool {
  inside =
    rows.filter(row => block.has(row.block.family, row.block.host) and row.block.bits <= block.bits)
  inside.size > 1 and inside.any(row => row.block.bits == block.bits)
}

fn Case.costs(self, bills: [Bill]) -> List<Text> {
  from_steering = @if_steering<Text>(" from steering").join("")
  var lines: List<Text> = [
    "Monthly cost in R$, cheapest first, with the upstream billed at percentile {@percentile}",
    "offers billed Mbps upstream fees total sure saving at most{from_steering} overfull",
  ]

  today = @bill(@had())
  var is_any_overfull = false
  for bill in bills {
    (saving, at_most) = if bill.bought == @had() {
      (0, 0)
    } else {
      (today.total_at_best - bill.total, today.total - bill.total_at_best)
    }

    relied_on = @unsteered().bill(bill.bought).total - bill.total
    amounts =
      [@charge(bill.level), bill.fees, bill.total, saving, at_most] + @if_steering(relied_on)
    money = amounts.map(centavos => decimal(centavos, 2))
    overfull = @intervals().count(rows => @is_overfull(rows, bill.bought))
    if overfull > 0 { is_any_overfull = true }
    rate = if bill.level < @commit * @one_mbps() { "{@commit}.0" } else { @mbps(bill.level, 1) }
    lines.push("{name_of(bill.bought)} {rate} {money.join(" ")} {overfull}")
  }

  if today.total_at_best < today.total {
    range = "from {decimal(today.total_at_best, 2)} to {decimal(today.total, 2)}"
    lines.push(
      "With unsure traffic, you may pay {range} today."
        + " Sure saving is measured from the first, and at most from the second."
    )
  }

  if is_any_overfull {
    lines.push(
      "Overfull counts the intervals in which an offer may get more than its capacity."
        + " Routers drop the excess unless you steer it to the upstream."
    )
  }

  lines
}

fn Case.peak(self, bills: [Bill], busy: [List<Row>]) -> List<Text> {
  count = busy.size.with_noun("busiest interval", "busiest intervals")
  var lines: List<Text> = [
    "Peak traffic in Mbps, averaged over the {count}",
    "offers {@share_names().join(" ")}",
  ]

  for bill in bills {
    shares = busy.map(rows => @shares(rows, bill.bought))
    rates = List.filled_by(@share_names().size, column => {
      @mbps(shares.sum(interval => interval[column]), busy.size)
    })

    lines.push("{name_of(bill.bought)} {rates.join(" ")}")
  }

  lines
}

fn Case.unsure_blocks(self, busy: [List<Row>]) -> List<Text> {
  var listed = List<(Int, Text)>()
  for block, rows in @rows().group_by(row => row.block.written()) {
    splits = @combinations().map(bought => rows[0].block.links(@advertised(), bought))
    links = splits.filter(split => split.size > 1).flat_map(split => split)
    if links.is_empty() { continue }

    owners: List<Owner> = [0, 1, 2, 3]
    names = owners.filter(owner => links.has(link_of(owner))).map(owner => owner_names[owner])
    bytes = busy.sum(interval => @total(interval.filter(row => row.block.written() == block)))
    own = @level(List.filled_by(@intervals().size, at => {
      @total(rows.filter(row => row.slot == @intervals()[at][0].slot))
    }))

    // A sixtieth of a byte is exact, for an average over up to 6 intervals.
    greater = max(bytes * 60 / busy.size, own * 60)
    rates = "{@mbps(bytes, busy.size)} {@mbps(own, 1)}"
    listed.push((greater, "{@spelling(rows[0])} {names.join(", ")} {rates}"))
  }

  if listed.is_empty() { return ["Every measured block can be assigned confidently."] }
  headings: List<Text> = [
    "Unsure blocks, which at least one combination splits between links",
    "block may go to peak Mbps own peak Mbps",
  ]

  headings + listed.sorted_by(((greater, _)) => -greater).map(((_, line)) => line)
}
