// The marker spores that were added to a sample.

pub type Added = Int where 1 <= it <= 100_000_000

pub type CubicCentimeters = Decimal(3)
pub type Volume = CubicCentimeters where 0.001 <= it <= 1000

pub data Spike { added: Added, volume: Volume }

pub fn parse_added(text: Str) -> Added? { Added.of(try text.to_int()) }

pub fn parse_volume(text: Str) -> Volume? { Volume.of(try CubicCentimeters.read(text)) }
