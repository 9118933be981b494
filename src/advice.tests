import random
import ./helpers { tally_of }

fn can_stop(keys: Str, precision: Precision = 50) -> Bool {
  summarize(tally_of(keys).grains(), precision).can_stop()
}

test "twenty identical grains are never enough" {
  expect not can_stop("p".repeat(each(0, 1, 20, 100)), each(5, 50, 200, 500))
}

test "an even mix of two types needs just over 400 grains for 5 points" {
  expect not can_stop("pa".repeat(200))
  expect can_stop("pa".repeat(201))
}

test "a new type withdraws the advice for the next 100 grains" {
  expect can_stop("p".repeat(101))
  expect not can_stop("p".repeat(300) + "z" + "p".repeat(each(0, 99)))
  expect can_stop("p".repeat(300) + "z" + "p".repeat(100))
}

test "grains of a known type withdraw the advice if they widen an interval" {
  start = "a" + "p".repeat(120)
  expect can_stop(start)
  expect not can_stop(start + "a".repeat(10))
}

test "the rows are in the order in which the types were found" {
  summary = summarize(tally_of("ppapbap").grains(), 50)
  expect summary.types.map(row => ("{row.key}", row.found_at, row.count))
    == [("p", 0, 4), ("a", 2, 2), ("b", 4, 1)]
  expect summary.quiet_run == 2
}

// The intervals are made for a total that's fixed in advance. This checks that stopping when
// they say to doesn't spoil them.
test "the intervals still hold the truth 95% of the time when the advice is followed" {
  set_time_limit(120s)
  slide = tally_of("p".repeat(60) + "a".repeat(30) + "b".repeat(9) + "z").grains()
  truth: [(TypeKey, Int); 4] = [('p', 600), ('a', 300), ('b', 90), ('z', 10)]
  var rng = random.new(1), held = 0
  for _ in 0..100 {
    var grains = List<TypeKey>()
    while grains.size <= 100 or not summarize(grains, 80).can_stop() {
      grains.push(slide[rng.below(slide.size)])
    }

    for (key, share) in truth {
      interval = clopper_pearson(grains.count(grain => grain == key), grains.size)
      if interval.low <= share <= interval.high { held += 1 }
    }
  }

  expect held >= 380
}
