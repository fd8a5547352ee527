// What the upstream charges for a month.

pub type Reais = Decimal(2)
pub type Money = Reais where it >= 0

pub type FineReais = Decimal(4)
pub type UnitPrice = FineReais where it >= 0

pub type Mbps = Int where it >= 0
pub type Percentile = Int where 1 <= it <= 100

// An interval has to fit in the month that's billed.
pub type IntervalSeconds = Int where 1 <= it <= 31 * 24 * 3600

const bytes_per_megabit = 125_000

pub data Contract {
  price: UnitPrice,  // for each Mbps
  commit: Mbps,      // is paid for even if it isn't used
  percentile: Percentile,
  interval_seconds: IntervalSeconds,
}

pub data TooMuchMoney {}

// The bytes that one Mbps carries in one interval.
pub fn Contract.bytes_per_mbps(self) -> Int { @interval_seconds * bytes_per_megabit }

// Returns the bytes of the interval that sets the bill.
pub fn Contract.busy_level(self, levels: [Int]) -> Int {
  require levels.size > 0

  // It's the lowest level that the contract's share of the intervals stays within.
  claim levels.count(level => level <= result) * 100 >= levels.size * @percentile
  claim levels.count(level => level < result) * 100 < levels.size * @percentile

  rising = levels.sorted()
  rank = (levels.size * @percentile).ceil_div(100)
  rising[rank - 1]
}

// Rounds once, to the nearest centavo.
pub fn Contract.charge(self, busy_level: Int) -> Money {
  committed = i128(@commit) * @bytes_per_mbps()
  billed = max(i128(busy_level), committed)
  centavos = billed.mul_div(@price.units, @bytes_per_mbps() * 100, :half_up)
    else fail TooMuchMoney {}
  Reais.units(Int.of(centavos) else fail TooMuchMoney {})
}

pub fn total(amounts: [Money]) -> Money {
  var sum: Reais = 0
  for amount in amounts { sum = sum.checked_add(amount) else fail TooMuchMoney {} }
  sum
}
