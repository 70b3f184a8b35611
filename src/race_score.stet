// What a boat scores in one race.

pub type Tenths = Decimal(1)

// What a place or a code scores grows with the fleet, whose size is limited before it's scored.
pub type RacePoints = Tenths where 0 <= it

// This range is far beyond any real event's, and keeps a series total from overflowing.
pub type WrittenPoints = Tenths where 0 <= it <= 100_000

// A boat's result in one race, before the race's weight is applied.
pub data Score { points: RacePoints, is_discardable: Bool = true }

// A later place's tenths of a point wouldn't fit in an Int.
pub const max_scored_place = Int.max_value() / 10

pub fn Score.for_place(place: Int) -> Score { Score { points: Tenths.units(place * 10) } }

pub fn parse_points(word: Str) -> WrittenPoints? { WrittenPoints.of(try Tenths.read(word)) }
