// Turns a billable peak into money.
import json { Json }
import ./peak { Rate }

pub type Centavos = i128

// Reais for one Mbps for the month.
pub type Price = Decimal(4) where 0 <= it <= 1_000_000

pub type Mbps = Int where 0 <= it <= 1_000_000_000
pub type Step = Int where 1 <= it <= 1_000_000_000

// The commitment is paid for whether it's used or not. What's above it costs `burst_per_mbps`, or
// else the same.
pub data Tariff {
  per_mbps: Price,
  commit_mbps: Mbps = 0,
  burst_per_mbps: Price?,
  round_up_to_mbps: Step?,
}

pub Tariff is Json

const bits_per_megabit = 1_000_000

// Bits a second times a Price's units make this many for each centavo.
const units_per_centavo = 100_000_000

fn Tariff.rounded(self, peak: Rate) -> Rate {
  claim if @round_up_to_mbps is some(mbps) {
    peak <= result < peak + mbps * 1_000_000 and result % (mbps * 1_000_000) == 0
  } else {
    result == peak
  }

  step = (@round_up_to_mbps else return peak) * bits_per_megabit
  (peak + step - 1).floor_div(step) * step
}

// What a rate costs, in hundred millionths of a centavo.
spec fn exact_cost(tariff: Tariff, rate: Int) -> Int {
  committed = tariff.commit_mbps * 1_000_000
  if rate <= committed { return committed * tariff.per_mbps.units }
  burst_price = tariff.burst_per_mbps else return rate * tariff.per_mbps.units
  committed * tariff.per_mbps.units + (rate - committed) * burst_price.units
}

// The amount is rounded once, to the nearest centavo, and a half goes up.
pub fn Tariff.charge(self, peak: Rate) -> Centavos {
  claim -50_000_000 <= exact_cost(self, @rounded(peak)) - result * 100_000_000 < 50_000_000

  committed = i128(@commit_mbps) * bits_per_megabit
  burst = max(@rounded(peak) - committed, 0)
  exact = committed * @per_mbps.units + burst * (@burst_per_mbps else @per_mbps).units
  (exact + units_per_centavo / 2) / units_per_centavo
}

pub proof fn higher_peak_never_costs_less(tariff: Tariff, lower: Rate, higher: Rate) {
  require lower <= higher

  claim 0 <= tariff.charge(lower) <= tariff.charge(higher)
}
