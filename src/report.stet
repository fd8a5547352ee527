// Writes up a study.
import cores
import csv
import parallel
import time { Timestamp }
import unicode { Align }
import ./billing { Contract }
import ./loads { other_parts }
import ./pitfalls
import ./routes { Combination, Link, OfferId }
import ./study { Estimate, Study }

// `have` is the offers that are already bought, in the file's order. `spellings` has the text of
// each measured block.
pub fn summary(study: Study, have: Combination, spellings: [Text], most_unsure: Size) -> Text {
  estimates = study.estimates(have)

  // Each of these goes through every traffic row.
  (opening, unsure) = parallel.both_complete(
    () => opening_lines(study, have, spellings),
    () => unsure_blocks(study, spellings, most_unsure),
  )

  [opening, costs(study, have, estimates), peak_traffic(study, estimates), unsure].join("\n")
}

// Prints CSV with the exact bytes on each link, for every interval of every combination that
// includes `have`.
pub fn ledger<E>(study: Study, have: Combination, print: fn([u8]) fails E) {
  var writer = ledger_writer()
  writer.write_row(["offers", "interval"] + traffic_columns(study))
  print(writer.take_text())

  // Steering a month is too slow for one core, and the whole ledger is too large to hold.
  combinations = study.combinations(have)
  for batch in combinations.chunks(cores.count()) {
    for rows in cores.map(batch, bought => ledger_rows(study, bought)) { print(rows) }
  }
}

fn ledger_writer() -> csv.Writer { csv.Writer.for_people(',', line_ending: :lf) }

fn ledger_rows(study: Study, bought: Combination) -> Text {
  var writer = ledger_writer()
  name = study.name_of(bought)
  for at, loads in study.reroute(bought) {
    interval = study.intervals[at]
    parts = loads.parts().map(bytes => "{bytes}")
    var row = [name, "{Timestamp.of(interval.start)}"] + parts + ["{interval.total}"]
    if study.is_steering() { row.push("{loads.steered}") }
    writer.write_row(row)
  }

  writer.take_text()
}

fn opening_lines(study: Study, have: Combination, spellings: [Text]) -> Text {
  notes = present([have_note(study, have), steering_note(study), ties_note(study)])
  as_lines([period(study)] + warnings(study, spellings) + notes)
}

fn period(study: Study) -> Text {
  (count, seconds) = (study.intervals.size, study.contract.interval_seconds)
  (first, last) = (study.intervals[0].start, study.intervals[count - 1].start)
  starts = "starting from {Timestamp.of(first)} to {Timestamp.of(last)}"
  "{count.with_noun("interval", "intervals")} of {seconds} s, {starts}"
}

// A line for each sign that the files may be wrong.
pub fn warnings(study: Study, spellings: [Text]) -> List<Text> {
  present([gap_warning(study), routes_warning(study), row_overlap_warning(study, spellings)])
}

fn gap_warning(study: Study) -> Text? {
  missing = pitfalls.skipped_intervals(study.intervals, study.contract.interval_seconds)
  if missing <= 0 { return none }
  skips = "the file skips {missing.with_noun("interval", "intervals")}"
  "Warning: {skips}, which the estimates leave out. Is --interval-seconds right?"
}

fn routes_warning(study: Study) -> Text? {
  missing = pitfalls.offers_without_routes(study.coverage.routes, study.offers.size)
  if missing.is_empty() { return none }
  "Warning: no routes are listed for {offer_names(missing, study)}. Is the routes' file complete?"
}

fn row_overlap_warning(study: Study, spellings: [Text]) -> Text? {
  overlap = try pitfalls.find_row_overlap(study.intervals, study.coverage.blocks)
  count = overlap.intervals.with_noun("interval", "intervals")
  example = "{spellings[overlap.block]} at {Timestamp.of(study.intervals[overlap.earliest].start)}"
  "Warning: traffic rows overlap in {count}, and are added up. See {example}."
}

fn have_note(study: Study, have: Combination) -> Text? {
  if have.is_empty() { none } else { "Already connected to {study.name_of(have)}" }
}

fn steering_note(study: Study) -> Text? {
  if not study.is_steering() { return none }
  "Steering the overflow of {study.name_of(study.steerable)}"
}

fn ties_note(study: Study) -> Text? {
  tied = pitfalls.tied_offers(study.coverage.routes, study.offers.size)
  if tied.is_empty() { return none }
  advice = "your routers have to prefer them in this order"
  "Where offers advertise the same block, {advice}: {offer_names(tied, study)}"
}

fn offer_names(ids: [OfferId], study: Study) -> Text {
  ids.map(id => study.offers[id].name).join(", ")
}

fn costs(study: Study, have: Combination, estimates: [Estimate]) -> Text {
  today = todays_estimate(have, estimates)
  notes = present([range_note(today), overfull_note(estimates)])
  cost_table(study, today, estimates) + as_lines(notes)
}

fn todays_estimate(have: Combination, estimates: [Estimate]) -> read Estimate {
  estimates.first_where(estimate => estimate.bought == have)
    else panic("buying nothing more is one of the combinations")
}

fn cost_table(study: Study, today: Estimate, estimates: [Estimate]) -> Text {
  var headings: List<Text> = [
    "offers", "billed Mbps", "upstream", "fees", "total", "sure saving", "at most",
  ]
  if study.is_steering() { headings.push("from steering") }

  var rows: List<List<Text>> = [headings + ["overfull"]]
  for estimate in estimates {
    saving = estimate.saving_over(today)
    var row: List<Text> = [
      study.name_of(estimate.bought),
      mbps(study.contract.invoiced_bytes(estimate.billed_level), 1, study.contract),
      "{estimate.cost - estimate.fees}",
      "{estimate.fees}",
      "{estimate.cost}",
      "{saving.sure}",
      "{saving.at_most}",
    ]

    if study.is_steering() { row.push("{estimate.steering_saving}") }
    rows.push(row + ["{estimate.overfull_intervals}"])
  }

  billed = "with the upstream billed at percentile {study.contract.percentile}"
  section("Monthly cost in R$, cheapest first, {billed}", rows)
}

fn range_note(today: Estimate) -> Text? {
  if today.cost_at_best >= today.cost { return none }
  "With unsure traffic, you may pay from {today.cost_at_best} to {today.cost} today. "
    + "Sure saving is measured from the first, and at most from the second."
}

fn overfull_note(estimates: [Estimate]) -> Text? {
  if estimates.all(estimate => estimate.overfull_intervals == 0) { return none }
  "Overfull counts the intervals in which an offer may get more than its capacity. "
    + "Routers drop the excess unless you steer it to the upstream."
}

fn peak_traffic(study: Study, estimates: [Estimate]) -> Text {
  count = study.busy_intervals().size
  var rows: List<List<Text>> = [["offers"] + traffic_columns(study)]
  for estimate in estimates {
    var amounts = estimate.peak_parts + [estimate.peak_parts.sum()]
    if study.is_steering() { amounts.push(estimate.peak_steered) }
    rates = amounts.map(bytes => mbps(bytes, count, study.contract))
    rows.push([study.name_of(estimate.bought)] + rates)
  }

  section(
    "Peak traffic in Mbps, averaged over the {count.with_noun("busiest interval", "busiest intervals")}",
    rows,
  )
}

fn traffic_columns(study: Study) -> List<Text> {
  var names = study.offers.map(offer => offer.name) + other_parts + ["total"]
  if study.is_steering() { names.push("steered") }
  names
}

fn unsure_blocks(study: Study, spellings: [Text], most: Size) -> Text {
  unsure = study.unsure_blocks()
  if unsure.is_empty() { return "Every measured block can be assigned confidently.\n" }

  count = study.busy_intervals().size
  var rows: List<List<Text>> = [["block", "may go to", "peak Mbps", "own peak Mbps"]]
  for entry in unsure.first_items(most) {
    names = entry.links.sorted_by(link => link.rank()).map(link => link_name(link, study))
    rows.push([
      spellings[entry.block],
      names.join(", "),
      mbps(entry.peak_bytes, count, study.contract),
      mbps(entry.own_peak, 1, study.contract),
    ])
  }

  var text =
    section("Unsure blocks, which at least one combination splits between links", rows, labels: 2)
  if unsure.size > most {
    text.add("and {unsure.size - most} more, which --unsure {unsure.size} lists too\n")
  }

  text
}

fn link_name(link: Link, study: Study) -> Text {
  match link {
    :offer(id) => study.offers[id].name
    :upstream => "upstream"
  }
}

// The first row has the headings. The first `labels` columns are words, and the rest are numbers.
fn section(title: Str, rows: [List<Text>], labels: Int = 1) -> Text {
  alignments = List.filled_by(rows[0].size, at => if at < labels { Align.left } else { :right })
  "{title}\n{unicode.format_table(rows, alignments)}"
}

// The average rate of `bytes` over that many intervals, to the nearest tenth.
fn mbps(bytes: i128, intervals: Size, contract: Contract) -> Text {
  tenths = bytes.mul_div(10, i128(intervals) * contract.bytes_per_mbps(), :half_up)
    else panic("a rate is over at least one interval")
  "{tenths / 10}.{tenths % 10}"
}

fn present(lines: [Text?]) -> List<Text> { lines.filter_map(line => line) }

fn as_lines(lines: [Text]) -> Text { lines.map(line => "{line}\n").join("") }
