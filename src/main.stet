// peering OFFERS ROUTES TRAFFIC --price REAIS
import cli
import io
import system
import ./billing { Contract, IntervalSeconds, Mbps, Percentile, TooMuchMoney, UnitPrice }
import ./coverage { Coverage }
import ./inputs { InvalidInput }
import ./report
import ./study { Offer, Study }

// Estimates the monthly cost of each combination of peering offers.
data Options {
  offers: cli.File,                         // CSV with the columns name,monthly_price,capacity_mbps
  routes: cli.File,                         // CSV with the columns link,block
  traffic: cli.File,                        // CSV with the columns interval,block,bytes
  price: UnitPrice,                         // the upstream's monthly price for each Mbps
  commit: Mbps = 0,                         // the least rate that the upstream bills
  percentile: Percentile = 95,              // the percentile of the intervals that it bills
  interval_seconds: IntervalSeconds = 300,  // the length of each interval of traffic
  unsure: Size = 20,                        // how many of the unsure blocks to list
  have: Text?,                              // the offers that are already bought, joined by +
  steer: Text?,                             // the offers whose overflow can be moved, joined by +
  ledger: Bool,                             // print the bytes on each link in each interval instead
}

Options is cli.Cli {
  offers as "OFFERS",
  routes as "ROUTES",
  traffic as "TRAFFIC",
  price as "--price REAIS",
  commit as "--commit MBPS",
  have as "--have NAMES",
  steer as "--steer NAMES"
}

type Failure { exit_code: u8, message: Text }

fn load<T: Owned>(file: cli.File, read: fn(Path) -> T fails InvalidInput | io.Error) -> T {
  read(file.path()) catch e {
    fail match e {
      InvalidInput(problem) => Failure { exit_code: 1, message: "{file}: {problem.message}" }
      io.Error(problem) => Failure { exit_code: 2, message: "{problem}" }
    }
  }
}

fn named_by(option: Str, names: Text?, offers: [Offer]) -> List<Size> {
  inputs.offers_named(names, offers) catch e {
    fail Failure { exit_code: 2, message: "{option}: {e.message}" }
  }
}

fn run(options: Options) {
  contract = Contract {
    price: options.price,
    commit: options.commit,
    percentile: options.percentile,
    interval_seconds: options.interval_seconds,
  }

  is_steering = options.steer is not none
  offers = load(options.offers, path => inputs.read_offers(path, contract, is_steering))
  have = named_by("--have", options.have, offers)
  steerable = named_by("--steer", options.steer, offers)

  routes = load(options.routes, path => inputs.read_routes(path, offers))
  traffic = load(options.traffic, path => inputs.read_traffic(path, contract))
  coverage = Coverage(routes, traffic.blocks.keys())
  drop(routes)  // The coverage has its own copy, and the report needs the room.
  study = Study { contract, offers, coverage, intervals: take traffic.intervals, steerable }

  spellings = traffic.blocks.values()

  io.with_stdout(print => {
    if options.ledger {
      for warning in report.warnings(study, spellings) { io.print_error(warning) }
      report.ledger(study, have, print)
    } else {
      print(report.summary(study, have, spellings, options.unsure))
    }
  }) catch e {
    fail match e {
      TooMuchMoney(_) => Failure { exit_code: 1, message: "a monthly cost is too large to count" }
      io.Error(problem) => Failure { exit_code: 3, message: "the output is incomplete: {problem}" }
    }
  }
}

fn main() -> u8 {
  options = cli.read<Options>("peering") catch e { return cli.report(e) }
  run(options) catch failure {
    return io.report(failure.exit_code, "peering: {system.unquoted_line(failure.message)}")
  }

  0
}
