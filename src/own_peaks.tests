import ./billing { Percentile }
import ./loads { Sample }

type Position = Int where 0 <= it < 3

test "a block's own peak is what it would be billed for alone" (
  rows: [List<(Position, u8)>; 60],
  percentile: Percentile,
) {
  contract = Contract { price: 1, commit: 0, percentile, interval_seconds: 1 }
  var intervals = List.filled_by(rows.size, at => Interval(Moment.from_seconds(at)))
  var alone = List.filled(3, List.filled(rows.size, 0))
  for at, samples in rows {
    for (block, bytes) in samples {
      intervals[at].add(Sample { block, bytes })
      alone[block][at] += bytes
    }
  }

  expect own_peaks(contract, intervals, 3) == alone.map(levels => contract.busy_level(levels))
}
