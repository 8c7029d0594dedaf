// The quantities that the program works in. They're exact decimals, so that "exactly the stated
// depth" and "exactly at the horizon" don't depend on how a float was rounded.

pub type Degrees = Decimal(6)
pub type Decibels = Decimal(6)
pub type Meters = Decimal(3)
pub type Number = Decimal(6)

pub const half_turn: Degrees = 180
pub const full_turn: Degrees = 360

pub type Direction = Degrees where 0 <= it < 360

// Reads a number in any usual notation, and rounds it to the places that D has.
pub fn read_number<D: Decimal>(text: Str) -> D? {
  D.from_float(try text.trim().to_float(), :half_even)
}

pub fn to_tenths<D: Decimal>(value: D) -> D { rounded_to(value, 1) }

pub fn rounded_to<D: Decimal>(value: D, places: Int) -> D {
  value.round(places, :half_even) else panic("no quantity is near the largest decimal")
}

pub fn direction(angle: Degrees) -> Direction {
  Degrees.units(angle.units.floor_mod(full_turn.units))
}

// The same direction, as an angle above -180 and up to 180.
pub fn signed(angle: Degrees) -> Degrees {
  forward = direction(angle)
  if forward > half_turn { forward - full_turn } else { forward }
}

expect read_number<Degrees>("-1.5e1") == -15
expect read_number<Degrees>("0.30000000000000004") == 0.3
expect read_number<Degrees>(each("", "nan", "-inf", "1e300", "3 dB")) is none
expect direction(each(-370, -10, 350, 710)) == 350
expect direction(360) == 0
expect signed(350) == -10 and signed(-180) == 180
