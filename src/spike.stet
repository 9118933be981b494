// The marker spores that were added to a sample, and the concentrations that they give.
import ./interval { clopper_pearson }

pub type Added = Int where 1 <= it <= 100_000_000

pub type CubicCentimeters = Decimal(3)
pub type Volume = CubicCentimeters where 0.001 <= it <= 1000

pub data Spike { added: Added, volume: Volume }

pub fn parse_added(text: Str) -> Added? { Added.of(try text.to_int()) }

pub fn parse_volume(text: Str) -> Volume? { Volume.of(try CubicCentimeters.read(text)) }

pub fn Spike.heading(self) -> Text {
  "Marker: {@added} added to {@volume.text().without_trailing_zeros()} cm³"
}

// In grains per cm³. `high` is none if the interval has no upper end.
pub data Concentration { estimate: i128, low: i128, high: i128? }

// The interval allows for the chance in both counts, but not for any error in the spike.
pub fn Spike.concentration(self, count: Size, marker_count: Size) -> Concentration? {
  require count + marker_count <= Size.max_items()
  claim (result is none) == (marker_count == 0)

  // The estimate is C ÷ M × N ÷ V, to the nearest whole number, with halves going up.
  claim if result is some(found) { is_nearest(found.estimate, self, count, marker_count) }

  // Each end of the interval for C out of C + M, P percent, becomes P ÷ (100 − P) × N ÷ V, rounded
  // outward.
  claim if result is some(found) {
    share = clopper_pearson(count, count + marker_count)
    is_floor(found.low, self, share.low, 1000 - share.low)
      and if found.high is some(high) {
        is_ceiling(high, self, share.high, 1000 - share.high)
      } else {
        share.high == 1000
      }
  }

  // No rounding puts the estimate outside its own interval.
  claim if result is some(found) {
    0 <= found.low <= found.estimate and if found.high is some(high) { found.estimate <= high }
  }

  share = clopper_pearson(count, count + marker_count)
  estimate = try @scaled(count, marker_count, :half_up)
  low = try @scaled(share.low, 1000 - share.low, :floor)
  high = @scaled(share.high, 1000 - share.high, :ceiling)
  proof rounding_keeps_order(self, low, share.low, 1000 - share.low, estimate, count, marker_count)
  prove if high is some(end) { estimate <= end } by {
    if high is some(end) {
      rounding_keeps_order(self, estimate, count, marker_count, end, share.high, 1000 - share.high)
    }
  }

  Concentration { estimate, low, high }
}

// If one ratio is no more than another, rounding can only swap them by taking the first up and the
// second down.
proof fn rounding_keeps_order(spike: Spike, x: Int, a: Int, b: Int, y: Int, c: Int, d: Int) {
  require b > 0, d > 0, a * d <= c * b
  claim if is_floor(x, spike, a, b) and is_nearest(y, spike, c, d) { x <= y }
  claim if is_nearest(x, spike, a, b) and is_ceiling(y, spike, c, d) { x <= y }
}

// The grains per cm³, if there are this many for so many markers. It's none for no markers.
fn Spike.scaled(self, grains: Size, markers: Size, rounding: Round) -> i128? {
  (i128(grains) * @added * 1000).div_round(i128(markers) * @volume.units, rounding)
}

// These three compare a whole number with grains ÷ markers × N ÷ V. V's units are thousandths.
spec fn is_nearest(whole: Int, spike: Spike, grains: Int, markers: Int) -> Bool {
  divisor = markers * spike.volume.units
  (2 * whole - 1) * divisor <= 2000 * grains * spike.added < (2 * whole + 1) * divisor
}

spec fn is_floor(whole: Int, spike: Spike, grains: Int, markers: Int) -> Bool {
  divisor = markers * spike.volume.units
  whole * divisor <= 1000 * grains * spike.added < (whole + 1) * divisor
}

spec fn is_ceiling(whole: Int, spike: Spike, grains: Int, markers: Int) -> Bool {
  divisor = markers * spike.volume.units
  (whole - 1) * divisor < 1000 * grains * spike.added <= whole * divisor
}
