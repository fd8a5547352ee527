// Writes up a study.
import cores
import csv
import parallel
import time { Timestamp }
import ./billing { Contract }
import ./pitfalls
import ./routes { Combination, Link, OfferId }
import ./study { Estimate, Study }
import ./text_table { TextTable }
import ./words { Label, TrafficColumn, upstream_name }

// `have` is the offers that are already bought, in the file's order. `spellings` has the text of
// each measured block.
pub fn summary(study: Study, have: Combination, spellings: [Text], most_unsure: Size) -> Text {
  estimates = study.estimates(have)

  // Each of these goes through every traffic row.
  (opening, unsure) = parallel.both_complete(
    () => opening_lines(study, have, spellings),
    () => unsure_blocks(study, spellings, most_unsure),
  )

  [opening, costs(study, have, estimates), peak_traffic(study, estimates), unsure].join("\n")
}

// Prints CSV with the exact bytes on each link, for every interval of every combination that
// includes `have`.
pub fn ledger<E>(study: Study, have: Combination, print: fn([u8]) fails E) {
  columns = TrafficColumn.shown(study.is_steering())
  var headings: List<Text> = [Label.offers.text, Label.interval.text]
  for offer in study.offers { headings.push(offer.name) }
  for column in columns { headings.push(column.name) }
  var writer = ledger_writer()
  writer.write_row(headings)
  print(writer.take_text())

  // Steering a month is too slow for one core, and the whole ledger is too large to hold.
  combinations = study.combinations(have)
  for batch in combinations.chunks(cores.count()) {
    for rows in cores.map(batch, bought => ledger_rows(study, bought, columns)) { print(rows) }
  }
}

fn ledger_writer() -> csv.Writer { csv.Writer.for_people(',', line_ending: :lf) }

fn ledger_rows(study: Study, bought: Combination, columns: [TrafficColumn]) -> Text {
  var writer = ledger_writer()
  name = name_of(bought, study)
  for at, loads in study.reroute(bought) {
    (interval, parts) = (study.intervals[at], loads.parts())
    var row: List<Text> = [name, "{Timestamp.of(interval.start)}"]
    for bytes in loads.carried { row.push("{bytes}") }
    for column in columns {
      row.push("{bytes_under(column, parts, interval.total, loads.steered)}")
    }

    writer.write_row(row)
  }

  writer.take_text()
}

fn opening_lines(study: Study, have: Combination, spellings: [Text]) -> Text {
  notes = present([have_note(study, have), steering_note(study), ties_note(study)])
  as_lines([period(study)] + warnings(study, spellings) + notes)
}

fn period(study: Study) -> Text {
  (count, seconds) = (study.intervals.size, study.contract.interval_seconds)
  (first, last) = (study.intervals[0].start, study.intervals[count - 1].start)
  starts = "starting from {Timestamp.of(first)} to {Timestamp.of(last)}"
  "{count.with_noun("interval", "intervals")} of {seconds} s, {starts}"
}

// A line for each sign that the files may be wrong.
pub fn warnings(study: Study, spellings: [Text]) -> List<Text> {
  present([gap_warning(study), routes_warning(study), row_overlap_warning(study, spellings)])
}

fn gap_warning(study: Study) -> Text? {
  missing = pitfalls.skipped_intervals(study.intervals, study.contract.interval_seconds)
  if missing <= 0 { return none }
  skips = "the file skips {missing.with_noun("interval", "intervals")}"
  "Warning: {skips}, which the estimates leave out. Is --interval-seconds right?"
}

fn routes_warning(study: Study) -> Text? {
  missing = pitfalls.offers_without_routes(study.coverage.routes, study.offers.size)
  if missing.is_empty() { return none }
  "Warning: no routes are listed for {offer_names(missing, study)}. Is the routes' file complete?"
}

fn row_overlap_warning(study: Study, spellings: [Text]) -> Text? {
  overlap = try pitfalls.find_row_overlap(study.intervals, study.coverage.blocks)
  count = overlap.intervals.with_noun("interval", "intervals")
  example = "{spellings[overlap.block]} at {Timestamp.of(study.intervals[overlap.earliest].start)}"
  "Warning: traffic rows overlap in {count}, and are added up. See {example}."
}

fn have_note(study: Study, have: Combination) -> Text? {
  if have.is_empty() { none } else { "Already connected to {name_of(have, study)}" }
}

fn steering_note(study: Study) -> Text? {
  if not study.is_steering() { return none }
  "Steering the overflow of {name_of(study.steerable, study)}"
}

fn ties_note(study: Study) -> Text? {
  tied = pitfalls.tied_offers(study.coverage.routes, study.offers.size)
  if tied.is_empty() { return none }
  advice = "your routers have to prefer them in this order"
  "Where offers advertise the same block, {advice}: {offer_names(tied, study)}"
}

fn costs(study: Study, have: Combination, estimates: [Estimate]) -> Text {
  today = todays_estimate(have, estimates)
  notes = present([range_note(today), overfull_note(estimates)])
  cost_table(study, today, estimates) + as_lines(notes)
}

fn todays_estimate(have: Combination, estimates: [Estimate]) -> read Estimate {
  estimates.first_where(estimate => estimate.bought == have)
    else panic("buying nothing more is one of the combinations")
}

fn cost_table(study: Study, today: Estimate, estimates: [Estimate]) -> Text {
  contract = study.contract
  var sheet = TextTable(estimates)
  sheet.add_labels(Label.offers.text, row => name_of(row.bought, study))
  sheet.add_numbers(
    "billed Mbps",
    row => mbps(contract.invoiced_bytes(row.billed_level), 1, contract),
  )
  sheet.add_numbers("upstream", row => "{row.cost - row.fees}")
  sheet.add_numbers("fees", row => "{row.fees}")
  sheet.add_numbers("total", row => "{row.cost}")
  sheet.add_numbers("sure saving", row => "{row.saving_over(today).sure}")
  sheet.add_numbers("at most", row => "{row.saving_over(today).at_most}")
  if study.is_steering() {
    sheet.add_numbers("from steering", row => "{row.steering_saving}")
  }

  sheet.add_numbers("overfull", row => "{row.overfull_intervals}")

  billed = "with the upstream billed at percentile {contract.percentile}"
  sheet.titled("Monthly cost in R$, cheapest first, {billed}")
}

fn range_note(today: Estimate) -> Text? {
  if today.cost_at_best >= today.cost { return none }
  "With unsure traffic, you may pay from {today.cost_at_best} to {today.cost} today. "
    + "Sure saving is measured from the first, and at most from the second."
}

fn overfull_note(estimates: [Estimate]) -> Text? {
  if estimates.all(estimate => estimate.overfull_intervals == 0) { return none }
  "Overfull counts the intervals in which an offer may get more than its capacity. "
    + "Routers drop the excess unless you steer it to the upstream."
}

fn peak_traffic(study: Study, estimates: [Estimate]) -> Text {
  count = study.busy_intervals().size
  var sheet = TextTable(estimates)
  sheet.add_labels(Label.offers.text, row => name_of(row.bought, study))
  for id, offer in study.offers {
    sheet.add_numbers(offer.name, row => mbps(row.peak_parts[id], count, study.contract))
  }

  for column in TrafficColumn.shown(study.is_steering()) {
    sheet.add_numbers(column.name, row => {
      bytes = bytes_under(column, row.peak_parts, row.peak_parts.sum(), row.peak_steered)
      mbps(bytes, count, study.contract)
    })
  }

  busiest = count.with_noun("busiest interval", "busiest intervals")
  sheet.titled("Peak traffic in Mbps, averaged over the {busiest}")
}

// A cell of the peak table or the ledger. `parts` are in the order of `Loads.parts`.
fn bytes_under<N: Plain>(column: TrafficColumn, parts: [N], total: N, steered: N) -> N {
  [.., upstream, overflow, unsure] = parts else panic("three parts follow the offers'")
  match column {
    :upstream => upstream
    :overflow => overflow
    :unsure => unsure
    :total => total
    :steered => steered
  }
}

fn unsure_blocks(study: Study, spellings: [Text], most: Size) -> Text {
  unsure = study.unsure_blocks()
  if unsure.is_empty() { return "Every measured block can be assigned confidently.\n" }

  count = study.busy_intervals().size
  var sheet = TextTable(unsure.first_items(most))
  sheet.add_labels("block", row => spellings[row.block])
  sheet.add_labels("may go to", row => link_names(row.links, study))
  sheet.add_numbers("peak Mbps", row => mbps(row.peak_bytes, count, study.contract))
  sheet.add_numbers("own peak Mbps", row => mbps(row.own_peak, 1, study.contract))

  var text = sheet.titled("Unsure blocks, which at least one combination splits between links")
  if unsure.size > most {
    text.add("and {unsure.size - most} more, which --unsure {unsure.size} lists too\n")
  }

  text
}

fn name_of(bought: Combination, study: Study) -> Text {
  if bought.is_empty() { return Label.no_offers.text }
  bought.map(id => study.offers[id].name).join("+")
}

fn offer_names(ids: [OfferId], study: Study) -> Text {
  ids.map(id => study.offers[id].name).join(", ")
}

fn link_names(links: [Link], study: Study) -> Text {
  links.sorted_by(link => link.rank()).map(link => link_name(link, study)).join(", ")
}

fn link_name(link: Link, study: Study) -> Text {
  match link {
    :offer(id) => study.offers[id].name
    :upstream => upstream_name
  }
}

// The average rate of `bytes` over that many intervals, to the nearest tenth.
fn mbps(bytes: i128, intervals: Size, contract: Contract) -> Text {
  tenths = bytes.mul_div(10, i128(intervals) * contract.bytes_per_mbps(), :half_up)
    else panic("a rate is over at least one interval")
  "{tenths / 10}.{tenths % 10}"
}

fn present(lines: [Text?]) -> List<Text> { lines.filter_map(line => line) }

fn as_lines(lines: [Text]) -> Text { lines.map(line => "{line}\n").join("") }
