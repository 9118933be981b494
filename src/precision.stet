// The precision that the analyst is counting toward.

// How far an interval may reach to either side of its percentage, in tenths of a point. Intervals
// are rounded outward to a tenth, which would be much of anything under half a point.
pub type Precision = Int where 5 <= it <= 500

pub const default_precision: Precision = 50

// What one press of an arrow changes.
const step = 5

type Points = Decimal(1)

// Reads percentage points, such as "2.5".
pub fn parse_precision(text: Str) -> Precision? { Precision.of((try Points.read(text)).units) }

// These two stay put at the ends of the range.
pub fn tighter(from: Precision) -> Precision { Precision.of((from - 1) / step * step) else from }

pub fn looser(from: Precision) -> Precision { Precision.of((from / step + 1) * step) else from }

test parse_precision {
  "5"    => 50
  "2.5"  => 25
  "0.5"  => 5
  "50"   => 500
  "0.4"  => none
  "50.1" => none
  "2.55" => none
  "-5"   => none
  "five" => none
}

expect (tighter(50), tighter(23), tighter(5)) == (45, 20, 5)
expect (looser(50), looser(23), looser(500)) == (55, 25, 500)
