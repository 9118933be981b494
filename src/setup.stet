// The rules of --like: what one count passes on, and how another takes it up.
import ./app { App, Notice }
import ./precision { Precision }
import ./tally { Name, Tally, TypeKey }

// It has no place for a grain or a marker. `compared_keys` are those that have grains, have a name
// or aren't in the sum.
pub data Setup {
  compared_keys: Set<TypeKey>,
  names: Map<TypeKey, Name>,
  not_in_sum: Set<TypeKey>,
  precision: Precision,
}

// Each sample has its own spike, so the marker's key is passed on as a type outside the sum.
pub fn setup_of(tally: Tally) -> Setup {
  claim result.names == tally.names and result.precision == tally.precision
  claim every key: TypeKey {
    result.not_in_sum.has(key) == (tally.group_of(key) is not :sum)
  }

  claim every key: TypeKey {
    result.compared_keys.has(key)
      == (tally.grains().has(key) or tally.names.has(key) or result.not_in_sum.has(key))
  }

  var not_in_sum = tally.moved_out
  if tally.marker is some(marker) { not_in_sum.add(marker.key) }
  compared_keys = Set.of(tally.grains() + tally.names.keys() + not_in_sum.keys())
  Setup { compared_keys, names: tally.names, not_in_sum, precision: tally.precision }
}

// Whether each compared key has the same name and place in the count. It may have other keys too.
pub fn Setup.has_same_keys(self, tally: Tally) -> Bool {
  @compared_keys.all(key => {
    tally.names.get(key) == @names.get(key)
      and (tally.group_of(key) is not :sum) == @not_in_sum.has(key)
  })
}

// A key is compared if the other count has grains of it, has named it or keeps it out of the sum.
pub proof fn compared_keys_match(other: Tally, own: Tally) {
  claim setup_of(other).has_same_keys(own) == every key: TypeKey {
    if other.grains().has(key) or other.names.has(key) or other.group_of(key) is not :sum {
      own.names.get(key) == other.names.get(key)
        and (own.group_of(key) is :sum) == (other.group_of(key) is :sum)
    }
  }
}

// Fills in what this count hasn't used or set. The same setup is given each time that the count is
// resumed, so it mustn't overrule what the analyst has done since.
pub fn adopt(edit app: App, setup: Setup) {
  // No grain or marker comes along, and the sum keeps just the grains that it had.
  claim app.tally.taps == old app.tally.taps and app.tally.marker == old app.tally.marker
  claim app.tally.grains_in(:sum) == (old app.tally).grains_in(:sum)

  // A key that's in use keeps its name and its place, and any other gets the setup's.
  claim every key: TypeKey {
    if (old app.tally).used_keys().has(key) {
      app.tally.names.get(key) == (old app.tally.names).get(key)
        and app.tally.moved_out.has(key) == (old app.tally.moved_out).has(key)
    } else {
      app.tally.names.get(key) == setup.names.get(key)
        and app.tally.moved_out.has(key)
          == (setup.not_in_sum.has(key) or (old app.tally.moved_out).has(key))
    }
  }

  claim app.tally.precision
    == if old app.tally.is_precision_set or not app.tally.taps.is_empty() {
      old app.tally.precision
    } else {
      setup.precision
    }

  // It says so just when a key still differs, whatever else there is to say.
  claim app.notices
    == if setup.has_same_keys(app.tally) {
      old app.notices
    } else {
      old app.notices + [Notice.keys_differ]
    }

  // A name puts its key in use, so the moves go first. Then if a crash cuts the save short, the
  // next session fills in the rest.
  used = app.tally.used_keys()
  move_out_all(edit app, setup.not_in_sum, except: used)
  name_all(edit app, setup.names, except: used)
  if app.tally.taps.is_empty() and not app.tally.is_precision_set {
    app.set_precision(setup.precision)
  }

  proof only_tapped_keys_affect_the_sum(old app.tally, app.tally)

  if not setup.has_same_keys(app.tally) { app.notices.push(:keys_differ) }
}

fn move_out_all(edit app: App, keys: Set<TypeKey>, except: Set<TypeKey>) {
  claim differs_only_in_keys(old app.tally, app.tally)
    and identical(app.tally.names, old app.tally.names)
  claim every key: TypeKey {
    app.tally.moved_out.has(key)
      == ((old app.tally.moved_out).has(key) or (keys.has(key) and not except.has(key)))
  }

  for key in keys {
    invariant differs_only_in_keys(old app.tally, app.tally)
      and identical(app.tally.names, old app.tally.names)
    invariant every other: TypeKey {
      app.tally.moved_out.has(other)
        == ((old app.tally.moved_out).has(other)
          or (keys.has(other) and not _rest.has(other) and not except.has(other)))
    }

    if not except.has(key) and not app.tally.moved_out.has(key) { app.move_out(key) }
  }
}

fn name_all(edit app: App, names: Map<TypeKey, Name>, except: Set<TypeKey>) {
  claim differs_only_in_keys(old app.tally, app.tally)
    and identical(app.tally.moved_out, old app.tally.moved_out)
  claim every key: TypeKey {
    if names.has(key) and not except.has(key) {
      app.tally.names.get(key) == names.get(key)
    } else {
      app.tally.names.get(key) == (old app.tally.names).get(key)
    }
  }

  for key, name in names {
    invariant every other: TypeKey {
      if names.has(other) and not _rest.has(other) and not except.has(other) {
        app.tally.names.get(other) == names.get(other)
      } else {
        app.tally.names.get(other) == (old app.tally.names).get(other)
      }
    }

    if not except.has(key) { app.set_name(key, name) }
  }
}

proof fn only_tapped_keys_affect_the_sum(before: Tally, after: Tally) {
  require after.taps == before.taps and after.marker == before.marker
  require every tap in before.taps {
    after.moved_out.has(tap.key) == before.moved_out.has(tap.key)
  }

  claim after.grains_in(:sum) == before.grains_in(:sum)

  prove every key in before.grains() { after.group_of(key) == before.group_of(key) }
}

spec fn differs_only_in_keys(before: Tally, after: Tally) -> Bool {
  after.taps == before.taps
    and after.marker == before.marker
    and after.precision == before.precision
    and after.is_precision_set == before.is_precision_set
}
