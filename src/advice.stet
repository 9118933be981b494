// Whether the sample has been counted far enough. The advice is worked out afresh from the grains
// each time, so there's nothing to go stale when later grains undermine it.
import ./interval { Interval, clopper_pearson }
import ./precision { Precision }
import ./tally { TypeKey }

// New types are rare once this many grains in a row have brought none. A run this long is unlikely
// (under 5%) while new types still make up 3% of the grains.
pub const quiet_run_needed = 100

// `found_at` is how many grains came before the first of this type.
pub data TypeRow { key: TypeKey, found_at: Size, count: Size, interval: Interval, margin: Int }

pub data Summary {
  total: Size,
  // In the order in which they were found.
  types: List<TypeRow>,
  // How many grains have come since the latest new type.
  quiet_run: Size,
  is_precise: Bool,
}

pub fn Summary.are_new_types_rare(self) -> Bool { @quiet_run >= quiet_run_needed }

pub fn Summary.can_stop(self) -> Bool { @is_precise and @are_new_types_rare() }

// The commonest first.
pub fn Summary.ranked(self) -> List<TypeRow> { @types.sorted_by(row => -row.count) }

spec fn is_new_at(grains: [TypeKey], at: Int) -> Bool {
  0 <= at < grains.size and not grains[..at].has(grains[at])
}

spec fn is_within(row: TypeRow, total: Int, precision: Int) -> Bool {
  1000 * row.count - row.interval.low * total <= precision * total
    and row.interval.high * total - 1000 * row.count <= precision * total
}

pub fn summarize(grains: [TypeKey], precision: Precision) -> Summary {
  claim result.total == grains.size

  // Each type has one row, with the right count and first grain, and there are no other rows.
  claim every key in grains { result.types.any(row => row.key == key) }
  claim every i in 0..result.types.size {
    every j in i + 1..result.types.size { result.types[i].key != result.types[j].key }
  }

  claim every row in result.types {
    is_new_at(grains, row.found_at) and grains[row.found_at] == row.key
  }

  claim every row in result.types { row.count == grains.count(key => key == row.key) }
  claim every row in result.types { row.interval == clopper_pearson(row.count, grains.size) }

  // The advice is to stop just when every interval is within the precision, and none of the last
  // 100 grains was the first of its type.
  claim result.can_stop()
    == (grains.size > 100
      and (every at in grains.size - 100..grains.size { not is_new_at(grains, at) })
      and every row in result.types { is_within(row, grains.size, precision) })

  // A small sample never looks finished, however loose the precision is.
  claim if grains.size <= 100 { not result.can_stop() }

  found = first_sightings(grains)
  types = found.map(at => row_for(grains, at))
  Summary {
    total: grains.size,
    types,
    quiet_run: quiet_run(grains, found),
    is_precise: not types.is_empty() and types.all(row => row.margin <= precision),
  }
}

// The position of the first grain of each type.
fn first_sightings(grains: [TypeKey]) -> List<Size> {
  claim every at in result { is_new_at(grains, at) }
  claim every at in 0..grains.size {
    if is_new_at(grains, at) { result.has(at) }
  }

  claim every key in grains { result.any(at => grains[at] == key) }
  claim every i in 0..result.size {
    every j in i + 1..result.size { result[i] < result[j] }
  }

  var seen = Set<TypeKey>(), found = List<Size>()
  for at, key in grains {
    invariant every other: TypeKey { seen.has(other) == grains[..at].has(other) }

    if not seen.has(key) {
      seen.add(key)
      found.push(at)
    }
  }

  found
}

fn quiet_run(grains: [TypeKey], found: [Size]) -> Size {
  proved require every at in found { is_new_at(grains, at) }
  proved require every at in 0..grains.size {
    if is_new_at(grains, at) { found.has(at) }
  }

  claim if grains.is_empty() { result == 0 } else { is_new_at(grains, grains.size - 1 - result) }
  claim every at in grains.size - result..grains.size { not is_new_at(grains, at) }

  latest = found.max() else return 0
  grains.size - 1 - latest
}

fn row_for(grains: [TypeKey], found_at: Size) -> TypeRow {
  require found_at < grains.size
  claim result.key == grains[found_at] and result.found_at == found_at
  claim result.count == grains.count(grain => grain == result.key)
  claim result.interval == clopper_pearson(result.count, grains.size)
  claim every limit: Precision {
    (result.margin <= limit) == is_within(result, grains.size, limit)
  }

  key = grains[found_at]
  count = grains.count(grain => grain == key)
  interval = clopper_pearson(count, grains.size)
  TypeRow { key, found_at, count, interval, margin: interval.margin(count, grains.size) }
}
