// Builds small studies for the tests in study/.
import ./blocks { Block }
import ./loads { Sample }
import ./routes { Route }
import ./small_network { Host, Owner, Small, link_of }

// A byte in the billed interval costs one centavo. Of four intervals, the busiest is free.
const by_the_byte = Contract { price: 1250, commit: 0, percentile: 75, interval_seconds: 1 }

// The traffic is really at `block.host`, but the study is only told the block.
type Slot = Int where 0 <= it < 4
data Flow { slot: Slot, block: Small, bytes: u8 }

// Each of the three offers costs ten centavos. Flows and capacities are in units of `unit` bytes.
fn study_of(
  advertised: [(Owner, Small)],
  flows: [Flow],
  capacities: [u8; 3],
  contract: Contract = by_the_byte,
  unit: Size = 1,
) -> Study {
  var intervals = List.filled_by(4, slot => Interval(Moment.from_seconds(slot)))
  for block, flow in flows {
    intervals[flow.slot].add(Sample { block, bytes: flow.bytes * unit })
  }

  routes = advertised.map(((owner, block)) => {
    Route { link: link_of(owner), block: Block.parse(block.written()) }
  })

  Study {
    contract,
    offers: capacities.map(capacity => Offer {
      name: "",
      monthly_price: 0.1,
      capacity: capacity * unit,
    }),
    coverage: Coverage.new(routes, flows.map(flow => Block.parse(flow.block.written()))),
    intervals,
  }
}

fn single(host: Host) -> Small { Small { family: :ipv4, host, bits: 0 } }
