import ./breakdown { break_down }
import ./helpers { tally_of }
import ./spike { Spike }
import ./tally { Change, Marker }

const one_tablet = Spike { added: 20848, volume: 1 }

fn after(take tally: Tally, changes: [Change]) -> Tally {
  for change in changes { tally.apply(change) }
  tally
}

fn adopting(tally: Tally, other: Tally) -> App {
  var app = App.new(tally)
  adopt(edit app, setup_of(other))
  app
}

fn first_sample() -> Tally {
  after(tally_of("plfq", moved_out: "f"), [
    :set_precision(100),
    :set_marker(Marker { key: 'l', spike: one_tablet }),
    :name('p', "Pinus"),
    :name('l', "Lycopodium"),
    :name('q', "Quercus"),
    :undo,
  ])
}

test "a new count gets the names, the outside types and the precision, and no grain or marker" {
  expect adopting(Tally.new(), first_sample()).unsaved == [
    :move_out('f'),
    :move_out('l'),
    :name('p', "Pinus"),
    :name('l', "Lycopodium"),
    :name('q', "Quercus"),
    :set_precision(100),
  ]
}

test "a count that has begun gets only the keys that it hasn't tapped or named" {
  begun = after(tally_of("fq"), [:undo, :name('l', "Larix")])
  expect adopting(begun, first_sample()).unsaved == [:name('p', "Pinus")]
}

test "a precision that was set before the first tap is kept, even if it's the default" {
  wanted: Precision = each(25, 50)
  own = after(Tally.new(), [:set_precision(wanted)])
  expect adopting(own, first_sample()).tally.precision == wanted
}

// These use only four keys, so that two random counts have some in common.
type Step = tap | undo | name(Name) | move_out | move_in | mark | aim(Precision)
type Steps = List<(Step, u8)>

fn count_from(steps: Steps) -> Tally {
  keys: [TypeKey; 4] = ['p', 'b', 'f', 'l']
  var tally = Tally.new()
  for (step, choice) in steps {
    key = keys[choice % 4]
    tally.apply(match step {
      :tap => :grain(key)
      :undo => :undo
      :name(name) => :name(key, name)
      :move_out => :move_out(key)
      :move_in => :move_in(key)
      :mark => :set_marker(Marker { key, spike: one_tablet })
      :aim(wanted) => :set_precision(wanted)
    })
  }

  tally
}

test "no setup changes a count's figures, or the label of any tap" (own: Steps, other: Steps) {
  saved = count_from(own)
  resumed = adopting(saved, count_from(other)).tally
  expect break_down(resumed) == break_down(saved)
  expect saved.taps.all(tap => resumed.label(tap.key) == saved.label(tap.key))
}

test "however little of a setup was saved, the next session adds just the rest" (
  own: Steps,
  other: Steps,
) {
  changes = adopting(count_from(own), count_from(other)).unsaved
  for saved_count in 0..=changes.size {
    saved = after(count_from(own), changes[..saved_count])
    expect adopting(saved, count_from(other)).unsaved == changes[saved_count..]
  }
}
