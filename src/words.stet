// The report's own words that stand beside offers' names. Adding a row to either table reserves
// its word, so that no offer can be mistaken for it. The other tables' headings needn't be here,
// since no offer has a column in them.

pub table Label | text: Str {
  no_offers     | "none"
  offers        | "offers"
  interval      | "interval"
}

// The columns that follow the offers' in the peak table and the ledger, in order. A case's name is
// its heading.
pub table TrafficColumn | needs_steering: Bool {
  upstream              | false
  overflow              | false
  unsure                | false
  total                 | false
  steered               | true
}

pub fn TrafficColumn.shown(is_steering: Bool) -> List<TrafficColumn> {
  TrafficColumn.all.filter(column => is_steering or not column.needs_steering)
}

// The routes' file and the list of unsure blocks name the upstream as its column does.
pub const upstream_name: Str = TrafficColumn.upstream.name

pub fn is_reserved(name: Str, is_steering: Bool) -> Bool {
  Label.all.any(label => label.text == name)
    or TrafficColumn.shown(is_steering).any(column => column.name == name)
}
