// Reads the three CSV files. A row that's wrong stops the run, since skipping it would change the
// estimates.
import csv
import io
import time
import ./billing { Contract, Mbps, Money, Reais }
import ./blocks { Block }
import ./loads { ByteCount, Interval, Sample }
import ./offer_set { max_offers }
import ./routes { Link, OfferId, Route }
import ./study { Offer }
import ./words { is_reserved, upstream_name }

pub data InvalidInput { message: Text }

fn invalid(take message: Text) -> InvalidInput { InvalidInput { message } }

fn each_row<T: csv.Csv + Owned>(path: Path, handle: fn(T) fails InvalidInput) {
  // Extra columns may share a name. The ones that are used are checked below.
  header_rules = csv.HeaderRules { duplicate_names: :first }
  var rows = csv.named_line_reader_with(csv.Options { header_rules })
  io.reader(path).each_line(line => {
    if not is_row(rows.add_line(line), rows) { return }
    row = rows.decode<T>(csv.RecordOptions { trim_cells: true }) catch e { fail invalid("{e}") }
    handle(row) catch e { fail invalid("line {rows.line}: {e.message}") }
  })

  if rows.is_mid_row() { fail invalid("line {rows.line}: a quote is never closed") }
  columns = csv.column_names<T>()
  if not columns.all(column => rows.names.count(name => name.trim() == column) == 1) {
    fail invalid("the first line has to name the columns {columns.join(",")} once each")
  }
}

fn is_row(result: csv.LineResult, rows: csv.LineReader) -> Bool {
  match result {
    :row => true
    :need_input => false
    :invalid(kind) => fail invalid("line {rows.error_line()}: {kind.message()}")
  }
}

fn parse_block(text: Str) -> Block {
  Block.parse(text) catch e { fail invalid("\"{text}\" {e}") }
}

data OfferRow { name: Text, monthly_price: Text, capacity_mbps: Mbps }
OfferRow is csv.Csv

pub fn read_offers(path: Path, contract: Contract, is_steering: Bool = false) -> List<Offer> {
  var offers = List<Offer>()
  each_row<OfferRow>(path, row => {
    check_name(row.name, is_steering)
    if offers.any(offer => offer.name == row.name) {
      fail invalid("\"{row.name}\" is listed twice")
    }

    if offers.size == max_offers { fail invalid("at most {max_offers} offers can be compared") }
    capacity = row.capacity_mbps.checked_mul(contract.bytes_per_mbps())
      else fail invalid("the capacity is too large to count")
    offers.push(Offer { name: row.name, monthly_price: parse_price(row.monthly_price), capacity })
  })

  offers
}

// A third decimal is refused even if it's 0, since in Brazil 1.500 means fifteen hundred.
fn parse_price(text: Str) -> Money {
  decimals = text.cut('.').1 else ""
  if decimals.size <= 2 and Reais.read(text) is some(price) and price >= 0 { return price }
  fail invalid("\"{text}\" isn't a price such as 1500 or 1500.90")
}

// The reports join names with a +, and put them beside words of their own.
fn check_name(name: Str, is_steering: Bool) {
  if name.is_empty() or name.char_list().any(char => char == '+' or char.is_unsafe_to_print()) {
    fail invalid("a name can't be empty, or have a + or a control character")
  }

  if is_reserved(name, is_steering) { fail invalid("the name \"{name}\" is reserved") }
}

data RouteRow { link: Text, block: Text }
RouteRow is csv.Csv

pub fn read_routes(path: Path, offers: [Offer]) -> List<Route> {
  var routes = List<Route>()
  each_row<RouteRow>(path, row => {
    routes.push(Route { link: link_named(row.link, offers), block: parse_block(row.block) })
  })

  routes
}

fn link_named(name: Str, offers: [Offer]) -> Link {
  if name == upstream_name { :upstream } else { :offer(offer_named(name, offers)) }
}

fn offer_named(name: Str, offers: [Offer]) -> OfferId {
  offers.find_where(offer => offer.name == name)
    else fail invalid("there's no offer named \"{name}\"")
}

// Reads names that are joined by a +, and returns their offers in the file's order.
pub fn offers_named(option: Text?, offers: [Offer]) -> List<OfferId> {
  names = option else return []
  var named = List<OfferId>()
  for name in names.split('+') {
    if name.is_empty() {
      fail invalid("name {named.size + 1} of \"{names}\" is empty")
    }

    id = offer_named(name, offers)
    if named.has(id) { fail invalid("\"{name}\" is repeated") }
    named.push(id)
  }

  named.sorted()
}

data TrafficRow { interval: Text, block: Text, bytes: ByteCount }
TrafficRow is csv.Csv

pub data Traffic {
  blocks: Map<Block, Text>,   // each block, with its first spelling
  intervals: List<Interval>,  // in order of time
}

pub fn read_traffic(path: Path, contract: Contract) -> Traffic {
  var blocks = Map<Block, Text>(), by_start = Map<Moment, Interval>()
  var positions = Map<Text, Size>()  // Blocks repeat in every interval, but Go parses each once.
  each_row<TrafficRow>(path, row => {
    start = time.parse(row.interval)
      else fail invalid("\"{row.interval}\" isn't a time such as 2026-11-01T20:05:00-03:00")

    block = positions.get_or_insert_by(row.block, () => position_of(row.block, edit blocks))
    edit interval = by_start.get_or_insert(start, Interval(start))
    interval.add(Sample { block, bytes: row.bytes }) catch _ {
      fail invalid("the interval's total is too large to count")
    }
  })

  if by_start.is_empty() { fail invalid("there's no traffic") }
  var intervals = List<Interval>()
  for _, interval in take by_start { intervals.push(interval) }
  intervals.sort_by(interval => interval.start)
  check_spacing(intervals, Duration.from_seconds(contract.interval_seconds))
  Traffic { blocks, intervals }
}

fn position_of(spelling: Str, edit blocks: Map<Block, Text>) -> Size {
  block = parse_block(spelling)
  if blocks.position(block) is some(position) { return position }
  blocks[block] = spelling
  blocks.size - 1
}

// Refuses an interval that starts before the one before it has ended.
fn check_spacing(intervals: [Interval], length: Duration) {
  for at in 1..intervals.size {
    (earlier, later) = (intervals[at - 1].start, intervals[at].start)
    if later - earlier < length {
      starts = "{time.Timestamp.of(earlier)} and {time.Timestamp.of(later)}"
      fail invalid("the intervals at {starts} overlap, so check --interval-seconds")
    }
  }
}
