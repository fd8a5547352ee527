// What the upstream charges for a month.

pub type Reais = Decimal(2)
pub type Money = Reais where it >= 0

pub type FineReais = Decimal(4)
pub type UnitPrice = FineReais where it >= 0

pub type Mbps = Int where it >= 0
pub type Percentile = Int where 1 <= it <= 100

// An interval has to fit in the month that's billed.
pub type IntervalSeconds = Int where 1 <= it <= 31 * 24 * 3600

const bytes_per_megabit = 125_000

pub data Contract {
  price: UnitPrice,  // for each Mbps
  commit: Mbps,      // is paid for even if it isn't used
  percentile: Percentile,
  interval_seconds: IntervalSeconds,
}

pub data TooMuchMoney {}

// The bytes that one Mbps carries in one interval.
pub fn Contract.bytes_per_mbps(self) -> Int { @interval_seconds * bytes_per_megabit }

// Whether it's the lowest level that the contract's share of the intervals stays within.
pub spec fn Contract.bills_at(self, billed: Int, levels: [Int]) -> Bool {
  levels.count(level => level <= billed) * 100 >= levels.size * @percentile
    and levels.count(level => level < billed) * 100 < levels.size * @percentile
}

// The price of that level's rate, or of the commit if that's more, rounded half up.
pub spec fn Contract.centavos_for(self, level: Int) -> Int {
  opaque

  bits_per_mbps = @interval_seconds * 1_000_000
  bits = max(level * 8, @commit * bits_per_mbps)
  (bits * @price.units + 50 * bits_per_mbps) / (100 * bits_per_mbps)
}

// **Less traffic in every interval never costs more.**
pub proof fn less_never_costs_more(
  contract: Contract,
  less: [Int],
  low: Int,
  more: [Int],
  high: Int,
) {
  require less.size == more.size, every at, level in less { level <= more[at] }
  require contract.bills_at(low, less), contract.bills_at(high, more)
  claim contract.centavos_for(low) <= contract.centavos_for(high)

  prove every size in 0..=less.size {
    more[..size].count(level => level <= high) <= less[..size].count(level => level <= high)
  }
}

// Returns the bytes of the interval that sets the bill.
pub fn Contract.busy_level(self, levels: [Int]) -> Int {
  require levels.size > 0
  claim @bills_at(result, levels)

  rising = levels.sorted()
  rank = (levels.size * @percentile).ceil_div(100)
  rising[rank - 1]
}

// The bytes in one interval at the rate that's paid for. A commit's may not fit in an Int.
pub fn Contract.invoiced_bytes(self, busy_level: Int) -> i128 {
  claim result * 8 == max(busy_level * 8, @commit * @interval_seconds * 1_000_000)

  max(i128(busy_level), i128(@commit) * @bytes_per_mbps())
}

// Rounds once, to the nearest centavo.
pub fn Contract.charge(self, busy_level: Int) -> Money {
  claim fails == (@centavos_for(busy_level) > Int.max_value())
  claim if succeeds { result.units == @centavos_for(busy_level) }

  billed = @invoiced_bytes(busy_level)
  prove @centavos_for(busy_level)
    == (billed * @price.units + 50 * @bytes_per_mbps()) / (100 * @bytes_per_mbps())
  centavos = billed.mul_div(@price.units, @bytes_per_mbps() * 100, :half_up)
    else fail TooMuchMoney {}
  Reais.units(Int.of(centavos) else fail TooMuchMoney {})
}

pub fn total(amounts: [Money]) -> Money {
  claim fails == (amounts.sum(amount => amount.units) > Int.max_value())
  claim if succeeds { result.units == amounts.sum(amount => amount.units) }

  var sum: Reais = 0
  for amount in amounts { sum = sum.checked_add(amount) else fail TooMuchMoney {} }
  sum
}
