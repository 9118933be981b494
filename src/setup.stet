// What one count can pass on to another. It has no place for a grain or a marker.
import ./precision { Precision }
import ./tally { Name, Tally, TypeKey }

// `keys` are those that have grains, have a name or are outside the sum.
pub data Setup {
  keys: Set<TypeKey>,
  names: Map<TypeKey, Name>,
  outside: Set<TypeKey>,
  precision: Precision,
}

// Each sample has its own spike, so the marker's key is passed on as a type outside the sum.
pub fn setup_of(tally: Tally) -> Setup {
  claim result.names == tally.names and result.precision == tally.precision
  claim every key: TypeKey { result.outside.has(key) == (tally.group_of(key) is not :sum) }
  claim every key: TypeKey {
    result.keys.has(key)
      == (tally.grains().has(key) or tally.names.has(key) or result.outside.has(key))
  }

  var outside = tally.moved_out
  if tally.marker is some(marker) { outside.add(marker.key) }
  keys = Set.of(tally.grains() + tally.names.keys() + outside.keys())
  Setup { keys, names: tally.names, outside, precision: tally.precision }
}

// Whether each of these keys has the same name and place in the count. It may have other keys too.
pub fn Setup.has_same_keys(self, tally: Tally) -> Bool {
  @keys.all(key => {
    tally.names.get(key) == @names.get(key)
      and (tally.group_of(key) is not :sum) == @outside.has(key)
  })
}

// A key is compared if the other count has grains of it, has named it or keeps it out of the sum.
pub proof fn compared_keys_match(other: Tally, own: Tally) {
  claim setup_of(other).has_same_keys(own) == every key: TypeKey {
    if other.grains().has(key) or other.names.has(key) or other.group_of(key) is not :sum {
      own.names.get(key) == other.names.get(key)
        and (own.group_of(key) is :sum) == (other.group_of(key) is :sum)
    }
  }
}
