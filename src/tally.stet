// The count itself: every grain that was tapped, in order.
import unicode
import ./precision { Precision, default_precision }
import ./spike { Spike }

// The key that stands for a type of pollen. No tap makes a capital, but saved counts may hold those
// beyond A to Z, as types of their own.
pub type TypeKey = Char where is_type_key(it)

fn is_type_key(char: Char) -> Bool { is_visible(char) and char is not 'A'..='Z' }

fn is_visible(char: Char) -> Bool { not (char.is_space() or char.is_unsafe_to_print()) }

// Returns the type that a typed character counts as, if it counts.
pub fn key_for(char: Char) -> TypeKey? {
  // Every visible ASCII character counts, as itself or as its small letter.
  claim if char is '!'..='~' { result is some(key) and key == char.lower_ascii() }

  // Space and the control characters don't, and whatever counts does so as its small letter.
  claim if char <= ' ' or char == '\x7f' { result is none }
  claim if result is some(key) { is_visible(char) and key == unicode.lower_char(char) }

  if not is_visible(char) { return none }
  TypeKey.of(unicode.lower_char(char))
}

// A grain that's undone stays in the list, so that no key can erase it. `undone_at` is how many
// taps there had been by then, which is the same for a whole run of undos.
pub data Tap { key: TypeKey, undone_at: Size? = none }

pub fn Tap.counts(self) -> Bool { @undone_at is none }

// The tap once this run has been put back.
pub spec fn restored(tap: Tap, run: Size) -> Tap {
  if tap.undone_at == run { Tap { key: tap.key } } else { tap }
}

// What a type is called. It fits on one line.
pub type Name = Text where not it.is_empty() and is_one_line(it)

pub fn is_one_line(text: Str) -> Bool {
  not text.chars.any(char => char.is_unsafe_to_print() or char is '\n' | '\r' | '\t')
}

// The key that counts marker spores, and how many were added to the sample.
pub data Marker { key: TypeKey, spike: Spike }

pub type Change =
  | grain(TypeKey)
  | undo
  | set_precision(Precision)
  | put_back(run: Size)
  | name(TypeKey, Name)
  | move_out(TypeKey)
  | move_in(TypeKey)
  | set_marker(Marker)
  | remove_marker

// Where a type's grains are counted. In the code's names, `outside` never includes the marker, and
// `not_in_sum` means both.
pub type Group = sum | outside | marker

pub type Tally {
  pub readonly taps: List<Tap> = [],
  pub readonly precision: Precision = default_precision,
  // This tells a precision that was set to the default from one that was never set.
  pub readonly is_precision_set: Bool = false,
  pub readonly names: Map<TypeKey, Name> = Map(),
  // The types that have been moved out of the sum, whether or not they have grains. Being the
  // marker doesn't change this, so a former marker goes back to where it was.
  pub readonly moved_out: Set<TypeKey> = Set(),
  pub readonly marker: Marker? = none,
}

pub fn Tally.new() -> Tally { Tally {} }

// The grains that count, from the first to the latest.
pub fn Tally.grains(self) -> List<TypeKey> { @taps.filter(tap => tap.counts()).map(tap => tap.key) }

pub fn Tally.group_of(self, key: TypeKey) -> Group {
  // The marker is never in the sum, and any other type is in it until it's moved out.
  claim (result is :marker) == (@marker is some(marker) and marker.key == key)
  claim (result is :sum) == (result is not :marker and not @moved_out.has(key))

  if @marker?.key == key { :marker } else if @moved_out.has(key) { :outside } else { :sum }
}

pub fn Tally.leaves_types_out(self) -> Bool { not @moved_out.is_empty() or @marker is not none }

pub fn Tally.grains_in(self, group: Group) -> List<TypeKey> {
  claim result == @grains().filter(key => @group_of(key) == group)

  // Each tap redraws the screen, so a count with nothing left out skips this pass.
  if not @leaves_types_out() {
    return if group is :sum { @grains() } else { [] }
  }

  @grains().filter(key => @group_of(key) == group)
}

// As in "p Pinus", or "p" until the type has a name.
pub fn Tally.label(self, key: TypeKey) -> Text {
  if @names.get(key) is some(name) { "{key} {name}" } else { "{key}" }
}

pub fn Tally.has_found(self, key: TypeKey) -> Bool {
  @taps.any(tap => tap.counts() and tap.key == key)
}

// The keys that have a name or a tap, even an undone one.
pub fn Tally.used_keys(self) -> Set<TypeKey> {
  claim every key: TypeKey {
    result.has(key) == (@names.has(key) or @taps.any(tap => tap.key == key))
  }

  Set.of(@names.keys() + @taps.map(tap => tap.key))
}

// Each run of undos that can be put back, the earliest first.
pub fn Tally.undone_runs(self) -> List<Size> {
  claim result.is_sorted()
  claim every run in result {
    any tap in @taps { tap.undone_at == run }
  }

  claim every tap in @taps {
    if tap.undone_at is some(run) { result.has(run) }
  }

  Set.of(@taps.filter_map(tap => tap.undone_at)).keys().sorted()
}

// Every change goes through here, so replaying the saved changes gives the same count.
pub fn Tally.apply(edit self, change: Change) {
  // Moving a type or changing the marker loses no grain.
  claim if change is :move_out(_) | :move_in(_) | :set_marker(_) | :remove_marker {
    @taps == old @taps
  }

  // A former marker goes back to where it was before.
  claim if change is :set_marker(_) | :remove_marker { @moved_out == old @moved_out }

  match change {
    :grain(key) => @add_grain(key)
    :undo => @undo()
    :set_precision(wanted) => (@precision, @is_precision_set) = (wanted, true)
    :put_back(run) => @put_back(run)
    :name(key, name) => @names[key] = name
    :move_out(key) => @moved_out.add(key)
    :move_in(key) => @moved_out.swap_remove(key)
    :set_marker(marker) => @marker = marker
    :remove_marker => @marker = none
  }
}

fn Tally.applied(self, change: Change) -> Tally {
  var tally = self
  tally.apply(change)
  tally
}

// The count after each of these changes in turn.
pub spec fn replayed(start: Tally, changes: [Change]) -> Tally {
  last = changes.last() else return start
  replayed(start, changes[..changes.size - 1]).applied(last)
}

// So it makes no difference how the changes were split among saves and sessions.
pub proof fn replays_join(start: Tally, earlier: [Change], later: [Change]) {
  claim identical(replayed(replayed(start, earlier), later), replayed(start, earlier + later))

  if not later.is_empty() { replays_join(start, earlier, later[..later.size - 1]) }
}

fn Tally.add_grain(edit self, key: TypeKey) {
  claim @grains() == (old self).grains() + [key]

  // To the sum, a marker or an outside grain is as if it had never been tapped.
  claim if @moved_out.has(key) or @marker?.key == key {
    @grains_in(:sum) == (old self).grains_in(:sum)
  }

  @taps.push(Tap { key })
}

fn Tally.undo(edit self) {
  // Only the latest grain stops counting, and its tap is still on record.
  claim @grains() == (old self).grains().first_items(max((old self).grains().size - 1, 0))
  claim @taps.map(tap => tap.key) == (old @taps).map(tap => tap.key)

  latest = @taps.find_last_where(tap => tap.counts()) else return
  @taps[latest].undone_at = @taps.size
}

fn Tally.put_back(edit self, run: Size) {
  // The grains of that run count again, in their old places, and nothing else changes.
  claim @taps == (old @taps).map(tap => restored(tap, run))

  for edit tap in @taps {
    if tap.undone_at == run { tap.undone_at = none }
  }
}
