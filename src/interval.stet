// Clopper–Pearson confidence intervals for the share of one type.
//
// The usual p ± 1.96·√(p(1−p)/n) has no width at all for twenty identical grains, and even Wilson's
// interval holds a rare type's share as little as 84% of the time. This one inverts the binomial
// distribution itself, so it holds the true share at least 95% of the time, whatever that share and
// the total are.

pub const method = "95% Clopper–Pearson exact intervals"

// The chance that's allowed for a miss on each side.
const miss_chance = 0.025

// Tenths of a percent.
pub type Permille = Int where 0 <= it <= 1000

// The ends are rounded outward, so the advice rests on the very numbers that are shown.
pub data Interval { low: Permille, high: Permille }

pub fn clopper_pearson(count: Size, total: Size) -> Interval {
  require count <= total <= Size.max_items()
  claim never panics
  claim terminates

  // The interval holds the share that was seen.
  claim result.low * total <= 1000 * count <= result.high * total

  Interval { low: lower_end(count, total), high: 1000 - lower_end(total - count, total) }
}

// The highest share at which it would be a surprise to see `count` or more.
fn lower_end(count: Size, total: Size) -> Permille {
  require count <= total
  claim result * total <= 1000 * count

  if count == 0 { return 0 }
  var surprising: Permille = 0, plausible: Permille = (1000 * count).ceil_div(total)
  while plausible - surprising > 1 {
    invariant surprising * total <= 1000 * count and (plausible - 1) * total <= 1000 * count

    middle = (surprising + plausible) / 2
    if chance_of_at_least(count, total, F64(middle) / 1000.0) <= miss_chance {
      surprising = middle
    } else {
      plausible = middle
    }
  }

  surprising
}

// The upper tail of the binomial distribution, for a share between 0 and count / total. There each
// term is smaller than the last, so the sum can stop once they no longer matter.
fn chance_of_at_least(count: Size, total: Size, share: F64) -> F64 {
  (hits, misses) = (F64(count), F64(total - count))
  ln_ways = ln_factorial(hits + misses) - ln_factorial(hits) - ln_factorial(misses)
  var term = (ln_ways + hits * share.ln() + misses * (-share).log1p()).exp(), sum = term
  for seen in count..total {
    term *= F64(total - seen) / F64(seen + 1) * share / (1.0 - share)
    if term <= sum * F64.epsilon() { break }
    sum += term
  }

  sum
}

fn ln_factorial(n: F64) -> F64 { (n + 1.0).ln_gamma() }

// How far the interval reaches from the share that was seen, on its longer side, rounded up.
pub fn Interval.margin(self, count: Size, total: Size) -> Int {
  require total > 0
  claim 1000 * count - @low * total <= result * total
  claim @high * total - 1000 * count <= result * total

  max(1000 * count - @low * total, @high * total - 1000 * count).ceil_div(total)
}

// As in "12.5".
pub fn percent_text(permille: Int) -> Text { "{permille / 10}.{permille % 10}" }

// Rounding mustn't make a type look absent, or look like the only one.
pub fn share_text(count: Size, total: Size) -> Text {
  permille = (2000 * count + total) / (2 * total)
  if permille == 0 { return "<0.1" }
  if permille == 1000 and count < total { return ">99.9" }
  percent_text(permille)
}
