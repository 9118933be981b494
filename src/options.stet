// Reads the command line, and refuses the first mistake in it.
import cli
import ./precision { Precision, parse_precision }
import ./spike { Spike, parse_added, parse_volume }
import ./tally { Marker, TypeKey, key_for }

const program = "pollen-tally"

// Counts pollen grains by touch. Each tap is saved in FILE, and a FILE that exists is resumed.
data Options {
  file: cli.File,
  like: cli.File?,   // take OTHER's names, outside types and precision, where FILE lacks its own
  precision: Text?,  // how far an interval may reach each way, from 0.5 to 50 points (5 at first)
  marker: Text?,     // the key that counts marker spores, given with --added and --volume
  added: Text?,      // how many marker spores were added, from 1 to 100000000
  volume: Text?,     // the volume of sample that they were added to, from 0.001 to 1000 cm³
  no_marker: Bool,   // remove the marker that was saved
}

Options is cli.Cli {
  file as "FILE",
  like as "--like OTHER",
  precision as "-p --precision POINTS",
  marker as "--marker KEY",
  added as "--added N",
  volume as "--volume V"
}

table BadOption | message: LogLine {
  precision     | "--precision takes 0.5 to 50 points, with at most one decimal"
  key           | "--marker takes one key that counts, such as a letter"
  added         | "--added takes a whole number from 1 to 100000000"
  volume        | "--volume takes 0.001 to 1000 cm³, with at most three decimals"
  incomplete    | "--marker, --added and --volume have to be given together"
  also_removed  | "--no-marker can't be given with --marker, --added or --volume"
}

pub type MarkerChoice = keep | replace(Marker) | remove

// What the command line asks for, once it has been checked.
pub data Request { path: Path, like: Path?, precision: Precision?, marker: MarkerChoice }

pub fn read() -> Request {
  cli.read<Options>(program).checked() catch BadOption(bad) {
    fail cli.invalid(program, bad.message)
  }
}

fn Options.checked(self) -> Request {
  Request {
    path: @file.path(),
    like: @like?.path(),
    precision: @precision_choice(),
    marker: @marker_choice(),
  }
}

fn Options.precision_choice(self) -> Precision? {
  parse_precision(try @precision) else fail BadOption.precision
}

fn Options.marker_choice(self) -> MarkerChoice {
  if @marker is none and @added is none and @volume is none {
    return if @no_marker { :remove } else { :keep }
  }

  if @no_marker { fail BadOption.also_removed }
  (some(key), some(added), some(volume)) = (@marker, @added, @volume) else fail BadOption.incomplete
  :replace(Marker {
    key: key_named(key) else fail BadOption.key,
    spike: Spike {
      added: parse_added(added) else fail BadOption.added,
      volume: parse_volume(volume) else fail BadOption.volume,
    },
  })
}

fn key_named(argument: Str) -> TypeKey? {
  [char] = argument.char_list() else return none
  key_for(char)
}
