fn ends(count: Size, total: Size) -> (Int, Int) {
  interval = clopper_pearson(count, total)
  (interval.low, interval.high)
}

// These were worked out separately, in exact whole-number arithmetic.
test ends {
  0, 0        => (0, 1000)
  0, 10       => (0, 309)
  1, 2        => (12, 988)
  5, 10       => (187, 813)
  20, 20      => (831, 1000)
  1, 20       => (1, 249)
  1, 100      => (0, 55)
  3, 300      => (2, 29)
  200, 400    => (449, 551)
  81, 263     => (252, 368)
  1, 5000     => (0, 2)
  2500, 10000 => (241, 259)
}

// The chance of each count from 0 to `total`, built up a grain at a time.
fn chances(total: Size, share: F64) -> List<F64> {
  var row = List.filled(total + 1, 0.0)
  row[0] = 1.0
  for counted in 0..total {
    for count in reverse 1..counted + 2 {
      row[count] = row[count] * (1.0 - share) + row[count - 1] * share
    }

    row[0] *= 1.0 - share
  }

  row
}

test "an interval misses on each side at most 2.5% of the time, for any share" {
  total = each(1, 2, 3, 5, 10, 20, 50, 101, 300)
  intervals = List.filled_by(total + 1, count => clopper_pearson(count, total))

  // A miss is likeliest for a share that's just outside one of the intervals.
  for edge in intervals.flat_map(interval => [
    F64(interval.low) - 1e-6,
    F64(interval.high) + 1e-6,
  ]) {
    if not 0.0 < edge < 1000.0 { continue }
    var too_high = 0.0, too_low = 0.0
    for count, chance in chances(total, edge / 1000.0) {
      if F64(intervals[count].low) > edge { too_high += chance }
      if F64(intervals[count].high) < edge { too_low += chance }
    }

    expect too_high <= 0.025 and too_low <= 0.025
  }
}

test "an interval is no wider than it has to be" {
  total = each(2, 7, 20, 120)
  for count in 1..=total {
    narrower = F64(clopper_pearson(count, total).low + 1) / 1000.0
    expect chances(total, narrower)[count..].sum() > 0.025
  }
}

// The chance of `count` or more. It weighs each count against the likeliest one, so it shares no
// factorial or logarithm with the code.
fn upper_tail(count: Size, total: Size, permille: Int) -> F64 {
  odds = F64(permille) / F64(1000 - permille)
  likeliest = total * permille / 1000
  var weights = List.filled(total + 1, 0.0)
  weights[likeliest] = 1.0
  for seen in likeliest..total {
    weights[seen + 1] = weights[seen] * F64(total - seen) / F64(seen + 1) * odds
  }

  for seen in reverse 0..likeliest {
    weights[seen] = weights[seen + 1] * F64(seen + 1) / F64(total - seen) / odds
  }

  weights[count..].sum() / weights.sum()
}

// The advice comes at about 400 grains for ±5 points, and at up to about 40,000 for ±0.5.
test "the ends are exact at the totals where the advice is given" {
  set_time_limit(120s)
  (total, step) = each((402, 1), (1000, 7), (9999, 313), (40_000, 3999))
  for count in 1..=total {
    if count % step != 0 and 5 < count < total - 5 { continue }
    low = clopper_pearson(count, total).low
    expect upper_tail(count, total, low) <= 0.025
    expect low == 999 or upper_tail(count, total, low + 1) > 0.025
    expect clopper_pearson(total - count, total).high == 1000 - low
  }
}

test "a very large count still has an interval of some width" {
  expect ends(5_000_000, 10_000_000) == (499, 501)
  expect ends(10_000_000, 10_000_000) == (999, 1000)
}

test "the margin is the longer side" {
  expect clopper_pearson(20, 20).margin(20, 20) == 169
  expect clopper_pearson(1, 20).margin(1, 20) == 199
  expect clopper_pearson(1, 3).margin(1, 3) == 573
}

test share_text {
  1, 3       => "33.3"
  2, 3       => "66.7"
  20, 20     => "100.0"
  1, 5000    => "<0.1"
  4999, 5000 => ">99.9"
}
